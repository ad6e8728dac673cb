# The Fox and His Escort

A logic puzzle after the old Chinese fable, in which a fox walks ahead of a tiger and takes the credit when everybody runs. The forest's animals say how many foxes they saw and whether they ran. Work out where each pair stands and which way it's heading, and then watch the procession.

There's a tale of fifteen chapters, a daily forest, and wild forests in four sizes, and you can make a forest of your own. The address names the puzzle, so a link shares it. Progress is kept in the browser.

Pick the fox's square and then an arrow, or drag from it the way he walks. Press a pair to remove it, and point at a witness to see what it sees. Hint asks you a question first, and then gives the answer with its reasons. How to play lists the keys, of which only the arrows, Undo and Redo repeat when held.

    stet run --watch    # serves the page
    stet test --scripts # runs the tests, which need Node 22.15 or later, and Chromium
    stet prove          # proves the claims
    stet release        # writes the site to site/dist

It's written in Stet, whose pages are experimental. It has only been tried in Chromium.

## The rules

- Every fox has exactly one tiger directly behind him, and no creature belongs to two pairs.
- A witness looks four ways, as far as the first tree or creature, and counts the foxes among those first things. Other witnesses block its view too.
- It runs if, and only if, one of those foxes is heading straight for it. So a calm witness says nothing about a pair that it can't see.

The brief leaves these open, and this is what the page does.

- A puzzle says how many pairs it has, and no more can be placed.
- Pairs may touch, and a fox may face a tree or the edge.
- Every puzzle has one solution, which can be reached without a guess.
- Until a puzzle is solved, Hint always gives a hint. If it finds no step from the board as it stands, it falls back on the first that the solver takes from an empty board and this one lacks. A draft has to be solved without that to be Ready.
- Until every pair is out, a witness objects (“!”) only if the foxes right beside it are already more than it reported, or one of them would make it run when it didn't. If it sees too much from further off, it doubts (“?”), since a later pair may hide that. If it has seen too little, it waits.
- In the procession, those who said that they ran go first. The pairs then wander, and a calm animal runs too once it sees one coming. The squares can't be changed until it ends or is stopped, though Undo and Clear still work.
- A solved puzzle keeps its seal, even if it was solved by hints or is cleared afterward. Seals are taken on trust, so a save that's edited by hand can award them.
- Quotes and brackets that have strayed into the saved progress, or gone missing from it, cost no board and no seal, wherever they are and however many.
- Heavier damage is any other kind. Inside a board or a seal it costs that one, and that puzzle starts empty. A name that the page doesn't know, such as “sheets” misspelled, costs what's under it. Everything can be lost if the save is cut off, or if the damage is to “solved”, to “last_played” or to its end, and it's no longer JSON.
- The page says that a save was damaged, or that nothing of it could be kept, until that's dismissed. It keeps the latest damaged text under "progress.unread" if there's room. A pair that can be read but breaks a rule is dropped alone, without a word.
- Forests lists as “Unfinished” each daily, wild or made forest that has a pair or a note on it, and no seal. Dailies come first, latest first, then wild forests by size and number, and then made ones by size and number of pairs. Nothing ever removes a save.
- While a wild or daily forest grows, or a made one's link is checked, the page says so and takes no move, but the rest of it works. Going to another puzzle or to the draft drops the one that was growing. If the worker that grows it can't be loaded, as when the page has gone offline, the page stands still meanwhile.
- A move is saved only under the puzzle that it was made on, and can seal no other.
- A speech in the procession covers neither of the speaker's pair, and stays inside the forest.
- On a phone that's held sideways, the whole board shows beside its tools.
- Tabs share each puzzle. One that has missed another's save, as a frozen tab does, drops its next move and shows the newer board.
- If a save finds no room, the page says so and play goes on. The next move that finds room saves every board and seal that's waiting. But if another tab has saved one of those puzzles meanwhile, its save wins. The first tab then shows that, drops its own unsaved moves and any unsaved seal of that puzzle, and says so until that's dismissed. The same goes for the draft, whose board and name count as one. Erasing the save to make room drops nothing that's waiting.

### Making a forest

Forests offers “Make a forest”, which opens your one draft, at `?forest=draft`. It's 4 by 4 to 8 by 8, with up to seven pairs, and its witnesses always say what they truly see.

- Nothing can go on a taken square, and a refusal says why. A change of size keeps whatever still fits, and drops whole a pair that loses either square.
- The draft is saved apart from the puzzles, and tabs share it as they do a puzzle. One that can't be read, or that breaks a rule, starts as an empty 5 by 5. The page says so when the draft is opened, and keeps the text under "draft.unread" if there's room. Making earns no seal, starts no procession and changes no puzzle's save.
- After each change the page says “Place a pair”, “Ready” if the hints solve the puzzle from an empty board, “More than one solution” if it finds another, or else “The hints can't finish it”. Until it knows, it says “Checking…”, and never an earlier draft's verdict.
- Up to 5 by 5, another solution is always found if there is one. Above that, the search gives up after 50,000 positions, and the page says that it did. That's about three seconds in Chromium on a desktop, and longer on a slower device.
- “Show another” draws the other solution's own pairs in blue, and fades those of yours that it lacks. Any change, or Escape, puts it away.
- “Add witnesses” makes the draft Ready with none to spare, or else says that it failed. It succeeds whenever a witness on every empty square would do, and tries nothing else. It's dropped if the draft is changed or left meanwhile, but not if a change is refused or a dialog is opened.
- Checking and adding witnesses run in a worker. If that can't be loaded, the page stands still meanwhile.
- Only a Ready draft has a link, which holds the puzzle and its name, and not its pairs. One puzzle under one name has one link. A link that's cut short, can't be read or wouldn't be Ready is refused.
- A link such as `?forest=made-4-1-ggggaggtggggg1gg` gives the size, the number of pairs, and the squares in reading order. There “g” is grass, “t” a tree, “0” to “4” a calm witness that saw that many foxes, and “a” to “d” one that saw 1 to 4 and ran.

### Naming a forest

The draft has a field called “Name”. A name is optional and changes no verdict, and only a made forest can have one.

- A name has up to 40 characters, counted as Unicode code points. So “W”, “狐” and “🦊” are one each, while a flag, or a letter with a separate accent, is two. Spaces at either end, of any script, are dropped and don't count. Nothing else is changed.
- The field takes as much of what's typed or pasted as fits, and never drops what was there to make room. A word that an input method is composing may run over until it's done, and then it's that word's end that's cut, wherever the caret is. Keys that are pressed in the field, Escape and Undo's included, do nothing to the board or the tools.
- The name is saved with the draft, at each key. Undo, Redo, Clear and the sizes leave it alone, and naming doesn't stop “Add witnesses”. A tab that has missed another's change of name drops its own next one, and shows the newer name.
- In a link, the name comes before the squares, as “n” and then its UTF-8 bytes in hex. So “Dusk” gives `?forest=made-4-1-n4475736b-ggggaggtggggg1gg`, and a link that's cut short can't pass for a shorter name, or for none. A link is refused if its name is empty, too long, not UTF-8, or has a space at either end.
- The name is the forest's heading in place of its size, and “Unfinished” shows it above the size. It's plain text. A long one wraps, and ends in “…” where there's no room. On a phone it has one line, and as many more as leave the board and its three tools on the screen, even if Undo and Hint then have to be scrolled to.
- On a phone, the draft shows just the start of its link, and a press on that selects all of it.
- A made puzzle is its size, trees, witnesses, reports and number of pairs. It has one board, one seal and at most one entry in “Unfinished”, under any name or none. The heading follows the link that was opened, while “Unfinished”, and the page opened without a link, use the name under which the last move was made.
- An older save may hold one puzzle under several names, which isn't damage. It's sealed if any of them is. It keeps the board with the most pairs, then the most notes, then the one that was begun first, and is listed under that board's name.

## What's proved

The proofs are about the game's rules. It's only tested that the page uses those rules and draws their answers, and that the code never crashes or hangs.

- **The forest.** A square holds what was last put on it, setting one changes no other, and there's no grass beyond the edge.
- **Pairs.** A tiger is one square behind his fox. On every board, including the procession's and one that's loaded from a save, no two pairs share a square, every pair is on grass, and there are no more pairs than the puzzle has.
- **Moves.** Placing or turning a pair is refused exactly when it would break one of those rules, and an arrow is dimmed in just the same cases. A refused move changes nothing, and nor does placing a pair where it already stands. Placing or removing a pair leaves the other pairs and the notes alone, a note leaves the pairs alone, and no move changes the puzzle.
- **Sight.** A witness sees a fox exactly when he's in line with it and there's only empty grass between them. Its count is the number of directions in which it sees one, and it runs exactly when one that it sees is heading for it.
- **Winning.** A puzzle counts as solved exactly when all its pairs are out and every report is true. A witness waits, doubts or objects just as “The rules” says. None objects while every pair that's out is right, and on a full board that's wrong, at least one does.
- **One solution.** A forest that the solver finishes has exactly one solution, whatever its size. Every daily or wild forest has just one, since the solver checks it each time that it's grown, and the grower tries again if that fails. That the solver finishes the chapters is only tested.
- **Hints.** What a hint calls a mistake is one. It gives a step only when there's no mistake, and that step is true of the solution. Following a hint never removes a right pair or adds a wrong one, and a solved board gets none. An unsolved board always gets one, whatever is on it, in every daily, wild or made forest, and in a chapter so long as the solver finishes it.
- **The procession.** Nobody walks on the first beat. On each beat, the witnesses who run are exactly those who then see a pair coming, and none comes back.
- **Speeches.** As a pair takes a step, the place that's chosen for its speech is clear of both creatures, and inside the forest. That the speech is drawn there, and fits that place, is only tested.
- **Seals and saves.** A move seals its puzzle if it solves it. It gives no other seal, takes none away, and leaves the other puzzles' saves alone. No two puzzles share a link or a save, and a made puzzle has the same board and seal under every name. Of several names in an older save, any seal is kept, and so is a fullest board, with its name. That a move is saved under the puzzle that it was made on is checked on every move. Moves that found no room never replace a board that another tab has saved since. They're dropped only from such a puzzle, and each one that's dropped is listed for the notice. It's only tested that your pairs, notes and seals come back from a save, that a tab looks at the save before it writes, and that the draft gives way too.
- **Unfinished forests.** The list has exactly the daily, wild and made forests whose save has a pair or a note and no seal, each under just the name that its board is saved with, in the order that “The rules” gives.
- **The draft.** It's 4 by 4 to 8 by 8 with at most seven pairs, its puzzle asks for just that many, and every report is true of them. A tree or a witness is refused exactly when something else has its square, and a pair is refused as it is in play. A refusal changes nothing, and a change moves nothing else. A new size keeps exactly what fits.
- **The verdict.** A Ready draft's pairs are its only solution. What's shown as another solution is one, and differs from the maker's. If the search ends without finding one, there's none, and up to 5 by 5 it never gives up. A draft never gets an earlier draft's verdict.
- **Adding witnesses.** It succeeds exactly when the draft is Ready already, or would be with a witness on every empty square. The result is Ready, differs only by witnesses on empty grass, and isn't Ready without any one of those.
- **Made links.** Two drafts have the same link exactly when they have the same puzzle and the same name, or none. A link opens only if its puzzle is Ready, which is checked each time, so it has one solution. A Ready draft's link is never refused, and gives back exactly its puzzle and its name.
- **Names.** Each name is checked for 1 to 40 characters and no space at either end, whether it's typed or read from a link or a save. That the draft's name is what you typed is only tested.

In those rules, “Ready” is the page's own verdict. It's only tested that a draft is Ready just when pressing Hint again and again solves it from an empty board, and that the pairs which are ringed otherwise are the right ones.

## What's only tested

- **The chapters.** The solver finishes all fifteen. An exhaustive search that shares no reasoning with it finds the same single solution for each, and for a sample of grown forests of each size.
- **The grower** finds a forest. One seed of each size, and one day, still give the same trees and reports, in the browser too.
- **The hints reach the end,** and don't go round in circles. That's tried from random positions in every chapter, a grown forest of each size and some made ones, and with mistakes in the first eleven chapters.
- **A hint's words and rings.** Each reason is checked against every way of finishing the sheet, on random boards and through the chapters. On a board larger than 4 by 4 with more than two pairs left, it's checked against a random sample of them, in the chapters and the five pinned forests. The steps that a hint falls back on are checked on the random boards.
- **What a move writes:** which note a stroke or a right click leaves, and that following a hint does what it said.
- **The procession** moves every pair on each later beat, keeps each tiger with his own fox, and an animal runs away from the pair that it sees.
- **A save** gives back the pairs, the notes and the seal. Its pairs are checked each time that it's loaded, but its seals are taken on trust.
- **A damaged save** keeps its seals and its other boards. That's tried with each quote and bracket at every position of four saves, with junk at every position of three boards, and at random through the page.
- **A draft's save** gives the draft and its name back, and a damaged one isn't read. A made link that's cut short is refused. One save and four links are pinned, two of them with no name.
- **The Name field:** how it turns what's typed into a name, where it cuts what doesn't fit, and that the link and the heading get that name. Typing by an input method, as for Chinese, is tried by test/input_method.mjs, with Chromium's stand-in for one and not a real one.
- **The page:** what it draws and says, the mouse, touch and keys, the focus, interrupted gestures, Undo, links, saving, two tabs at once with room to save or without, leaving a forest while it grows, changing or leaving the draft while it's checked or gets witnesses, and fitting a phone either way up, with long names on screens of many sizes. The tests' browser only pretends to have a worker, so the real one, and doing without it, were tried by hand. So was the time that making takes. So were the page's words for a search that gives up, with the draft that REVIEWS.md describes.

Nothing checks how the music sounds, or how smooth the animation is.

## The code

| In site/src | |
|-|-|
| rules/ | The forest, the board, sight and the procession, with their claims |
| solver/ | Deduction, hints, the search for a second solution, and growing a puzzle from a seed. Its lemmas are in solver/proofs/ |
| making/ | The draft, its name, its save, its verdict, and adding witnesses |
| puzzles/ | The chapters, the puzzles' ids and links, the player's progress, and reading its save |
| words/ | The sentences that name a puzzle, describe a board or explain a hint |
| state/ | The page's vars, and what changes them |
| views/, art/ | The markup and the SVG drawings, and where a speech goes |

Links and saved games name a grown forest by its seed. A change to the solver or the grower can change what a seed gives, so puzzles/published.tests pins five of them. A change that weakens the hints could also refuse a made forest's link that works today.

Of Stet's parts, it uses the look, icons, dialog, toasts, shortcuts and extra/undo. It leaves tooltips, since a press hides one and a witness has to speak when it's tapped. It leaves list_keys, since on the board an arrow key is also a heading.
