# The Fox and His Escort

A logic puzzle after the old Chinese fable, in which a fox walks ahead of a tiger and takes the credit when everybody runs. The forest's animals say how many foxes they saw and whether they ran. Work out where each pair stands and which way it's heading, and then watch the procession.

There's a tale of fifteen chapters, a daily forest, and wild forests in four sizes. The address names the puzzle, so a link shares it. Progress is kept in the browser.

Pick the fox's square and then an arrow, or drag from it the way he walks. Press a pair to remove it, and point at a witness to see what it sees. Hint asks you a question first, and then gives the answer with its reasons. How to play lists the keys.

    stet run --watch    # serves the page
    stet test           # runs the tests, which need Node 22.15 or later, and Chromium
    stet prove          # proves the claims
    stet release        # writes the site to site/dist

It's written in Stet, whose pages are experimental. It has only been tried in Chromium.

## The rules

- Every fox has exactly one tiger directly behind him, and no creature belongs to two pairs.
- A witness looks four ways, as far as the first tree or creature, and counts the foxes among those first things. Other witnesses block its view too.
- It runs if, and only if, one of those foxes is heading straight for it. So a calm witness says nothing about a pair that it can't see.

The brief leaves these open, and this is what the page does.

- A puzzle says how many pairs it has, and no more can be placed.
- Pairs may touch, and a fox may face a tree or the edge.
- Every puzzle has one solution, which can be reached without a guess.
- In the procession, those who said that they ran go first. The pairs then wander, and a calm animal runs too once it sees one coming.
- A solved puzzle keeps its seal, even if it was solved by hints or is cleared afterward.

## What's proved

These hold of every call that returns. That the code never panics, and always ends, is only tested.

- A tiger is one square behind his fox. On every board, including the procession's and one that's loaded from a save, no two pairs share a square, every pair is on grass, and there are no more pairs than the puzzle has.
- A board refuses a new pair only if it would break one of those rules. A refused move changes nothing, and removing a pair leaves the others.
- A witness sees a fox exactly when he's in line with it and there's only empty grass between them. Its count is the number of directions in which it sees one, and it runs exactly when one that it sees is heading for it.
- A puzzle counts as solved exactly when all its pairs are out and every report is true.
- Recording a move never takes a puzzle off the list of solved ones.

## What's only tested

- **One solution.** An exhaustive search confirms it for every chapter, and for a sample of grown forests of each size. Any other forest is offered only once the solver has finished it by forced steps. That those steps are sound is tested on random boards.
- **Hints** lead to the solution from random positions, with mistakes or without.
- **The procession** keeps each tiger with his own fox, and the right animals run first.
- **The page:** what it draws and says, the mouse, touch and keys, interrupted gestures, Undo, links, saving, two tabs at once, and fitting a phone.

Nothing checks how the music sounds, or how smooth the animation is.

## The code

| In site/src | |
|-|-|
| rules/ | The forest, the board, sight and the procession, with their claims |
| solver/ | Deduction, hints, and growing a puzzle from a seed |
| puzzles/ | The chapters, the puzzles' ids, and saved progress |
| words/ | The sentences that describe a board or explain a hint |
| state/ | The page's vars, and what changes them |
| views/, art/ | The markup and the SVG drawings |

Links and saved games name a grown forest by its seed. A change to the solver or the grower can change what a seed gives, so a test pins two of them.

Of Stet's parts, it uses the look, icons, dialog, toasts, shortcuts and extra/undo. It leaves tooltips, since a press hides one and a witness has to speak when it's tapped. It leaves list_keys, since on the board an arrow key is also a heading.
