# Reviews

## 2027-01-08, of 005ef8e

There are two bugs. Both were seen in the built site, in Chromium, and neither is fixed.

### 1. Hint stops working partway through a made forest, though the player has made no mistake

- **Input.** Open `?forest=made-6-4-0gbggttbggggggg0gg0gtt10gg0tggg1gg0t`. Place E2 west, which is right. Then press Hint, Tell me and Do it for me, six times over. That notes foxes at D1, C2 and B3, and no fox at C3, B4 and B5. Press Hint again.
- **Right answer.** Another hint. README.md says “There's always a hint, until the puzzle is solved”. The solution is B3, C2, D1 and E2, all west, and from an empty board the hints reach it in 17 steps.
- **What it did.** Nothing at all, at “1 of 4 pairs”. The button is enabled, but no hint or message comes, by mouse or by H, or after a reload. Placing the other three pairs by hand solves it.
- **Another.** In `?forest=made-6-7-g0gg1ggg1gggg0ggggg0ggcg2ggbggg0gg0a`, whose witnesses came from Add witnesses, place D2 south, which is right. The hints stop after 14 more steps, at 3 of 7 pairs.
- **How often.** It's rare. I followed the hints from every subset of the right pairs, and six of about 90,000 made forests got stuck. They were all chosen to have a pair that heads for a witness who ran, from behind another pair. None got stuck among the chapters, 3,000 days from 2027-01-01, 1,500 glades, 20,000 groves, 5,000 thickets and 40 wildwoods.

### 2. A word from an input method can cut off the end of the name that was there

- **Input.** Name a draft `The fox who walked before the tiger 12`, which is 38 characters, and press Home. Compose `きつねとら`, and move the caret back to just after `き` while it's still being composed. Then press Copy link, or Tab. I used Chromium's stand-in for an input method (`Input.imeSetComposition`, with the selection at 1), and not a real one.
- **Right answer.** `きつThe fox who walked before the tiger 12`, as it is when the word is confirmed first, or when the caret is left at its end. README.md says that the field “never drops what was there to make room”.
- **What it did.** The field and the saved name became `きつねとらThe fox who walked before the tiger`. The “ 12” was lost, with no warning.

### For the owner to decide

These look deliberate, but could hurt a user.

- **Clear can cost the only draft for good.** After Clear and a reload, Undo is disabled. A link can be played, but can't be opened as a draft again.
- **A damaged name costs the whole draft.** With `"name":" x"` in its save, the draft started empty, though its pairs were sound. The text is kept under "draft.unread", but the page has no way to get it back. The same goes for a progress save that has lost just its last few bytes, which starts afresh.
- **The cut at 40 can split a character as people see it.** 39 letters and “🇯🇵” give a name that ends in “🇯”. A paste that's cut also can't be taken back by Ctrl+Z, so if it replaced a name, that name is gone.
- **A name can be invisible.** A zero-width space alone counts as a name, so the friend's heading is blank, in place of the size.

### What else I tried, and found right

- **Names.** Twenty odd ones went through the field, a reload and a link, among them right-to-left text, joined emoji, a byte order mark, a tab and JSON. I also typed, pasted and dropped text at the limit, and named the draft from two tabs.
- **Links** with an empty or unreadable name, impossible dates and the years 0 and 9999. Outside the page, 100,000 made links with false reports were checked with no panic or hang.
- **The proved rules, in the page.** For 150 random drafts of 4 by 4 and 5 by 5, with up to three pairs, every report and verdict agreed with a brute force that I wrote apart. Twenty of the Ready ones were solved from their links.
- **The search.** None of about 69,000 drafts, of up to 8 by 8, made it give up, so the words for that are still untried. Add witnesses took half a second on the ticket's 8 by 8.
- **Saves.** Two tabs on different puzzles, Clear and Undo, Back and Forward, and full storage, which the page reports.
- **Phones.** With a name of 40 Ws, the board and its tools fit at six sizes from 320 by 568 to 800 by 380, and nothing scrolled sideways.

## 2027-01-08, a second review, of fda1ec4

The code is the same as above, and this review looked where that one didn't. There are three more bugs. All were seen in the built site, in Chromium, and none is fixed.

### 3. After one failed save, a tab saves over another tab's draft and name

- **Input.** Open `?forest=draft` in two tabs. In the first, place A1 west. Fill the site's storage (I wrote other keys to `localStorage` until it refused), and place A2 west. The page rightly says that it couldn't save. Free the storage again. In the second tab, place A3 west and D3 west, and type the name `Dusk`, all of which is saved. Back in the first, place A4 west.
- **Right answer.** The second tab's work is kept. README.md says that tabs share the draft as they do a puzzle, and that one which has missed another's save “drops its next move and shows the newer board”.
- **What it did.** The first tab never showed the second's changes, and saved over them. Both tabs and the save then had A1, A2 and A4, with no name. Neither tab said anything. Undo was disabled in the second, and in the first it only took away A4, so A3, D3 and “Dusk” were gone for good.
- **In a puzzle,** the same steps cost the first tab's work instead. I used notes in chapter 4. Once the second tab had saved, even in another chapter, the first saved no more moves, though there was room. It went on saying that it couldn't save, and a reload lost them. With one tab alone, saving resumes as it should.

### 4. A long name pushes the tools off a short phone's screen

- **Input.** Place the ticket's seven pairs on 8 by 8, press Add witnesses, and name it `Grandmother's Wednesday Morning Woods`. Open its link in a window of 375 by 548, which is about what a small phone has left between its browser's bars. I used Chromium's phone emulation, and not a real phone.
- **Right answer.** The three tools are in view, as they are with no name, from 476 to 524 pixels down. The ticket says that a long name “never pushes the board or the tools off a phone's screen”.
- **What it did.** The name took three lines, and the tools went to 535 to 583. Only the top 13 pixels of the buttons showed, with none of their labels, so the player has to scroll for them.
- **Another.** At 360 by 560, with no name, the tools and the row of Undo, Redo, Clear and Hint all fit. With `The fox who walked before the tiger`, the tools are cut by 8 pixels, and that row is wholly off the screen.

### 5. One stray bracket at the end of a save costs every seal and every board

- **Input.** Solve chapter 1, and put a note at A1 in chapter 4. Add one `}` to the end of the text that's saved under "progress", and reload.
- **Right answer.** The seal and the note are kept, since every byte of the save is still there. README.md says that every other board, and every seal that can be read, is kept “even if the damage is a stray quote or bracket”.
- **What it did.** The board was empty, and Forests said “0 of 15 solved”, while the page said “Whatever could be read is still here.” The next move saved over it. The old text is left under "progress.unread", but the page has no way to get it back.
- **Where else.** I put a `"`, a `]` and a `}` at each of that save's 184 positions. Of those 552, 30 lost everything. They were at the very end, or in or beside the names `"solved"` and `"last_played"`. It takes damage from outside the page, so it should be rare.

### For the owner to decide

README.md names both of these gaps.

- **Add witnesses can fail where witnesses alone would do.** On 5 by 5, put trees at B3, E3 and E5, witnesses at A1, A2, A3, B4 and C5, and the pairs D2 north, C1 north, D4 west and B2 south. It fails, and says “Try moving a pair or a tree”. Yet adding witnesses by hand at E1, E2, C3, A4, C4 and A5 makes it Ready. A random search found such a set for 5 of 2,191 drafts on which it failed.
- **The search can give up on a draft that has two solutions.** On 8 by 8, put trees at F1, D3, H4, B5, A6, F6, B8, C8, D8, E8, F8 and H8, witnesses at E1, G2, D4, F4, A5, C5, H5, C6, A7, E7, A8 and G8, and the pairs F7 west, F3 east, B6 north, C2 south, D6 west, G6 south and E5 east. After about two seconds the page says “The hints can't finish it” and “The search for another solution gave up”, as README.md says it should. So the maker isn't shown that C7 east, F5 west, H2 north, E3 south, C2 south, D6 west and E5 east fit too. Add witnesses makes it Ready. I had to hunt for this draft. README.md still says that none has been found, and a test could now use it.

### What else I tried, and found right

- **Random play in two tabs,** one by mouse and one by touch, and both by keys. There were about 3,800 steps, with hints, Undo, naming, Add witnesses, Back, Forward and reloads, and with the real worker loading normally, slowly or not at all. Nothing panicked, and whenever I compared them, each tab showed just what was saved.
- **Time.** Among 324 random drafts of up to 8 by 8, no verdict took a second, and Add witnesses took at most 1.4 s. The slowest of 131 wildwoods grew in 3 s.
- **Places.** The daily forest in four time zones from UTC−11 to UTC+14, and with Arabic, Hebrew, Persian and Thai as the browser's language. The site in a folder whose name has a space, and links with other parameters or a `#`.
- **Doing it twice.** A held Enter on a square and on Hint, a double click on an arrow and in Forests, and keys while a dialog is open. Also Back to a page whose puzzle or draft had changed meanwhile.
- **Looks.** Dark mode, forced colors, and long names at fifteen phone sizes. Nothing scrolled sideways, and the tools stayed in view on every phone that was held sideways.
