# The Fox and His Escort

This page is a logic puzzle after the old Chinese fable, in which a fox walks ahead of a tiger and takes the credit when everybody runs. The forest's animals say how many foxes they saw and whether they ran. You work out where each pair stands and which way it's heading, and then watch the procession.

It has a tale of fifteen chapters, a daily forest and wild forests in four sizes, and you can make a forest of your own.

## Playing

You need Stet, whose pages are experimental, and Node 22.15 or later. The page has only been tried in Chromium. Start it from this folder:

    stet run --watch

Then open <http://127.0.0.1:8080/?forest=made-4-1-ggggaggtggggg1gg>. This small forest hides one pair, and has two witnesses and a tree.

       A  B  C  D
    1  .  .  .  .
    2  W  .  .  #     The witness at A2 saw 1 fox and ran.
    3  .  .  .  .
    4  .  W  .  .     The witness at B4 saw 1 fox and stayed calm.

Every fox has exactly one tiger directly behind him, and no creature belongs to two pairs. A witness looks four ways, as far as the first tree or creature, and counts the foxes among those first things. It runs if, and only if, one of those foxes is heading straight for it.

Here both witnesses saw the only fox, so he's where their lines cross, at B2 or A4. At A4 he would have to head north to frighten A2, which leaves no room for his tiger. So **the fox is at B2, heading west**, with his tiger at C2. Press B2 and then the arrow that points west, and the page says “Every report is true!”

You can also drag from the fox's square the way he walks. Press a pair to remove it, and point at a witness to see what it sees. Hint asks you a question first, and then gives the answer with its reasons. Forests has the other puzzles, starting with the tale.

## Making and sharing a forest

These steps make the forest that you've just solved.

1. Press Forests, and then “Make a forest”, which opens your draft. Choose “4 × 4”.
2. Place a pair at B2, heading west. The page says “More than one solution”.
3. Use the Witness tool on A2 and B4, and the Tree tool on D2. The page now says “Ready”. For a forest of your own, “Add witnesses” can often do this step.
4. Type `Dusk` under Name, and press “Copy link”.

The link is <http://127.0.0.1:8080/?forest=made-4-1-n4475736b-ggggaggtggggg1gg>. For friends to open your links, the page has to be somewhere that they can reach. `stet release` writes the site to site/dist, for you to put there.

## What's proved

`stet prove` proves these for every input. They're about the game's rules, which are given in full further down.

- **The forest.** A square holds what was last put on it, setting one changes no other, and there's no grass beyond the edge.
- **Pairs.** A tiger is one square behind his fox. On every board, even the procession's or a saved one, no two pairs share a square, every pair is on grass, and there are no more pairs than the puzzle has.
- **Moves.** Placing or turning a pair is refused, and its arrow is dimmed, exactly when it would break one of those rules. A refused move changes nothing, and nor does placing a pair where it already stands. A move of a pair leaves the other pairs and the notes alone, a note leaves the pairs alone, and no move changes the puzzle.
- **Witnesses.** Each one sees, counts, runs, waits, doubts and objects just as the rules say. None objects while every pair that's out is right, and on a full board that's wrong, at least one does. A puzzle is solved exactly when all its pairs are out and every report is true.
- **One solution.** A forest that the solver finishes has exactly one solution. The solver checks each daily or wild forest as it's grown, and the grower tries again if that fails.
- **Hints.** What a hint calls a mistake is one. It gives a step only when there's no mistake, and that step is true of the solution. Following a hint never removes a right pair or adds a wrong one. A solved board gets none, and an unsolved one always gets one, though in a chapter that rests on the solver finishing it.
- **The procession.** Nobody walks on the first beat. On each beat, the witnesses who run are exactly those who then see a pair coming, and none comes back. As a pair takes a step, the place that's chosen for its speech is inside the forest, and clear of both creatures.
- **Seals and boards.** A move seals its puzzle if it solves it. It gives no other seal, takes none away, and leaves the other puzzles' saves alone. No two puzzles share a link or a save, and no puzzle has two saves. That a move is saved under the puzzle that it was made on is checked on every move.
- **Merging saves.** Of several names in an older save, any seal is kept, and so is a fullest board, with its name. Moves that found no room never replace a board that another tab has saved since. They're dropped only from such a puzzle, and each one that's dropped is listed for the notice.
- **Unfinished forests.** The list has exactly the forests, the names and the order that the rules give.
- **The draft.** It keeps to its limits, its puzzle asks for just the pairs that it has, and every report is true of them. A tree or a witness is refused exactly when something else has its square, and a pair is refused as it is in play. A refusal changes nothing, a change moves nothing else, and a new size keeps exactly what fits.
- **The draft's appraisal.** A Ready draft's pairs are its only solution. What's shown as another solution is one, and differs from the maker's. If the search ends without finding one, there's none, and up to 5 by 5 it never gives up. A draft never gets an earlier draft's appraisal.
- **Adding witnesses.** It succeeds exactly when the rules say. The result is Ready, differs only by witnesses on empty grass, and isn't Ready without any one of those.
- **Made links.** Two drafts have the same link exactly when they have the same puzzle and the same name, or none. A link is checked each time, and opens only if its puzzle is Ready. A Ready draft's link is never refused, and gives back exactly its puzzle and its name.
- **Names.** Each name is checked for its length and for spaces at its ends, whether it's typed or read from a link or a save.

## What's only tested

`stet test --scripts` runs the tests, which need Chromium.

- **The page.** It's only tested that the page uses the proved rules and draws their answers, and that it never crashes or hangs. The tests cover its words, the mouse, touch, keys, the focus, Undo, links and phones of many sizes. They also interrupt gestures, growing forests and work on the draft.
- **The solver** finishes all fifteen chapters. An exhaustive search that shares no reasoning with it finds the same single solution for each, and for a sample of grown forests of each size.
- **The grower** finds a forest. One seed of each size, and one day, still give the same trees and reports, in the browser too.
- **The hints reach the end,** and don't go round in circles. That's tried from random positions in every chapter, a grown forest of each size and some made ones, and with mistakes in the first eleven chapters. Following a hint does what it said.
- **A hint's reasons and rings** are checked against every way of finishing the board, on random boards and through the chapters. Above 4 by 4, with more than two pairs left, a random sample of those ways is used, in the chapters and five grown forests. The fallback hint is checked on the random boards.
- **Notes** are written as they should be by a stroke or a right click.
- **The procession** moves every pair on each later beat, keeps each tiger with his own fox, and has an animal run away from the pair that it sees. A speech is drawn in its place, and fits it.
- **Saves** give back the pairs, notes and seals, and the draft with its name. Two tabs are tried at once, with room to save and without, so it's only tested that a tab looks before it saves and that the draft gives way.
- **Damage** is tried with each quote and bracket at every position of four saves, with junk at every position of three boards, and at random through the page. A damaged draft isn't read.
- **Making.** It's only tested that the hints which judge a draft are those that Hint gives, that the right pairs are ringed, and that a link which is cut short is refused. One draft's save and four links are pinned.
- **The Name field** turns what's typed into the name, cuts it in the right place, and passes it to the link and the heading. test/input_method.mjs tries typing as for Chinese, with Chromium's stand-in for an input method and not a real one.

The tests' browser only pretends to have a worker, so no test has the real one or does without it. Nothing checks how long making takes, how the music sounds, or how smooth the animation is.

## The rules

### The board

- A puzzle says how many pairs it has, and no more can be placed. It has one solution, which can be reached without a guess.
- Pairs may touch, and a fox may face a tree or the edge.
- Other witnesses block a witness's view too. A calm witness says nothing about a pair that it can't see.
- Until every pair is out, a witness objects (“!”) only if the foxes right beside it are already more than it reported, or one of them would make it run when it didn't. If it sees too much from further off, it doubts (“?”), since a later pair may hide that. If it has seen too little, it waits.
- If Hint finds no step from the board as it stands, it gives the *fallback hint*. That's the first step that the solver takes from an empty board and this one lacks.
- In the procession, those who said that they ran go first. The pairs then wander, and a calm animal runs too once it sees one coming. The squares can't be changed until it ends or is stopped, though Undo and Clear still work.
- How to play lists the keys. Only the arrows, Undo and Redo repeat when they're held.

### Forests and seals

- The address names the puzzle, so a link shares it.
- A solved puzzle keeps its seal, even if it was solved by hints or is cleared afterward.
- Forests lists as “Unfinished” each daily, wild or made forest that has a pair or a note on it, and no seal. Dailies come first, latest first, then wild forests by size and number, and then made ones by size and number of pairs.
- While a wild or daily forest grows, or a made one's link is checked, the page says so and takes no move, but the rest of it works. Going to another puzzle or to the draft drops that forest.
- That work runs in a worker, and so do checking a draft and adding witnesses. If the worker can't be loaded, as when the page has gone offline, the page stands still meanwhile.

### The draft

- You have one draft, at `?forest=draft`. It's 4 by 4 to 8 by 8, with up to seven pairs, and its witnesses always say what they truly see. Making earns no seal and starts no procession.
- Nothing can go on a taken square, and a refusal says why. A change of size keeps whatever still fits, and drops whole a pair that loses either square.
- **A draft is Ready when the hints solve it from an empty board, without the fallback hint.**
- After each change the page says “Checking…” until it has an appraisal. That's “Place a pair”, “Ready”, “More than one solution” if it finds another, or else “The hints can't finish it”, with rings on the pairs that they don't reach.
- Above 5 by 5, the search for another solution gives up after 50,000 positions, and the page says that it did. That's about three seconds in Chromium on a desktop, and longer on a slower device.
- “Show another” draws the other solution's own pairs in blue, and fades those of yours that it lacks. Any change, or Escape, puts it away.
- “Add witnesses” succeeds when the draft is Ready already, or would be with a witness on every empty square. Otherwise it says that it failed, even where witnesses that you place by hand would do. It's dropped if the draft is changed or left meanwhile, but not if a change is refused, a dialog is opened or the name is changed.

### Made links

- Only a Ready draft has a link, which holds the puzzle and its name, and not its pairs.
- A link gives the size, the number of pairs, any name, and the squares in reading order. The name is “n” and then its UTF-8 bytes in hex. Among the squares, “g” is grass, “t” a tree, “0” to “4” a calm witness that saw that many foxes, and “a” to “d” one that saw 1 to 4 and ran.
- A link is refused if it's cut short or can't be read, or if its name is empty, too long, not UTF-8, or has a space at either end.

### Names

- Only a made forest can have a name, which is optional and changes no appraisal. Undo, Redo, Clear and the sizes leave it alone.
- A name has up to 40 characters, counted as Unicode code points. So “W”, “狐” and “🦊” are one each, while a flag, or a letter with a separate accent, is two. Spaces at either end, of any script, are dropped and don't count. Nothing else is changed.
- The field takes as much of what's typed or pasted as fits, and never drops what was there to make room. A word that an input method is composing may run over until it's done, and then it's that word's end that's cut, wherever the caret is. Keys that are pressed in the field, Escape and Undo's included, do nothing to the board or the tools.
- The name is the forest's heading in place of its size, and “Unfinished” shows it above the size. It's plain text. A long one wraps, and ends in “…” where there's no room.
- A made puzzle is its size, trees, witnesses, reports and number of pairs. It has one board, one seal and at most one entry in “Unfinished”, under any name or none. The heading follows the link that was opened, while “Unfinished”, and the page opened without a link, use the name under which the last move was made.
- An older save may hold one puzzle under several names, which isn't damage. It's sealed if any of them is. It keeps the board with the most pairs, then the most notes, then the one that was begun first, and is listed under that board's name.

### Saves and tabs

- Progress is kept in the browser, and nothing ever removes a save. The draft is saved apart from the puzzles, so making changes none of their saves. Its name is saved with it, at each key.
- Tabs share each puzzle, and the draft. A tab that has missed another's save of a board, as a frozen tab does, drops its next change to that board and shows the newer one. The same goes for the draft's name.
- If a save finds no room, the page says so and play goes on. The next move that finds room saves every board and seal that's waiting, and the draft's next change saves the draft. Erasing the save to make room drops nothing that's waiting.
- But if another tab has saved one of those puzzles meanwhile, its save wins. The first tab then shows that, drops its own unsaved moves and any unsaved seal of that puzzle, and says so until that's dismissed. The draft gives way too, with its board and its name counted as one.

### Damaged saves

- Seals are taken on trust, so a save that's edited by hand can award them. A saved pair that breaks a rule is dropped alone, without a word.
- Quotes and brackets that have strayed into the saved progress, or gone missing from it, cost no board and no seal, wherever they are and however many.
- Any other damage inside a board or a seal costs that one, and that puzzle starts empty. A word that the page doesn't know, such as “sheets” misspelled, costs what's under it. Everything can be lost if the save is cut off, or if the damage is to “solved”, to “last_played” or to its end, and it's no longer JSON.
- The page says that progress was damaged, or that nothing of it could be kept, until that's dismissed.
- A draft that can't be read, or that breaks a rule, starts as an empty 5 by 5, and the page says so when the draft is opened.
- The latest damaged text is kept under "progress.unread" or "draft.unread", if there's room.

### Phones

- On a phone that's held sideways, the whole board shows beside its tools.
- A name has one line, and as many more as leave the board and its three tools on the screen, even if Undo and Hint then have to be scrolled to.
- The draft shows just the start of its link, and a press on that selects all of it.

## The code

| In site/src | |
|-|-|
| rules/ | The forest, the board, sight and the procession, with their claims |
| solver/ | Deduction, hints, the search for a second solution, and growing a puzzle from a seed. Its lemmas are in solver/proofs/ |
| making/ | The draft, its name, its save, its appraisal, and adding witnesses |
| puzzles/ | The chapters, the puzzles' ids, the player's progress, and reading its save |
| words/ | The sentences that name a puzzle, describe a board or explain a hint |
| state/ | The page's vars, and what changes them. shared_save.stet has how tabs share a save, and saves.stet has where the draft differs |
| views/, art/ | The markup and the SVG drawings, and where a speech goes |
| player.tests | What the page tests do and read, in a player's terms |

Links and saved games name a grown forest by its seed. A change to the solver or the grower can change what a seed gives, so puzzles/published.tests pins five of them. A change that weakens the hints could also refuse a made forest's link that works today.

Of Stet's parts, the page uses the look, icons, dialog, toasts, shortcuts and extra/undo. It leaves tooltips, since a press hides one and a witness has to speak when it's tapped. It leaves list_keys, since on the board an arrow key is also a heading.
