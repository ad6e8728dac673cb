# Reviews

## 2027-01-08, of 005ef8e

There are two bugs. Both were seen in the built site, in Chromium, and neither is fixed.

### 1. Hint stops working partway through a made forest, though the player has made no mistake

- **Input.** Open `?forest=made-6-4-0gbggttbggggggg0gg0gtt10gg0tggg1gg0t`. Place E2 west, which is right. Then press Hint, Tell me and Do it for me, six times over. That notes foxes at D1, C2 and B3, and no fox at C3, B4 and B5. Press Hint again.
- **Right answer.** Another hint. README.md says “There's always a hint, until the puzzle is solved”. The solution is B3, C2, D1 and E2, all west, and from an empty board the hints reach it in 17 steps.
- **What it did.** Nothing at all, at “1 of 4 pairs”. The button is enabled, but no hint or message comes, by mouse or by H, or after a reload. Placing the other three pairs by hand solves it.
- **Another.** In `?forest=made-6-7-g0gg1ggg1gggg0ggggg0ggcg2ggbggg0gg0a`, whose witnesses came from Add witnesses, place D2 south, which is right. The hints stop after 14 more steps, at 3 of 7 pairs.
- **How often.** It's rare. I followed the hints from every subset of the right pairs, and six of about 90,000 made forests got stuck. They were all chosen to have a pair that heads for a witness who ran, from behind another pair. None got stuck among the chapters, 3,000 days from 2027-01-01, 1,500 glades, 20,000 groves, 5,000 thickets and 40 wildwoods.

### 2. A word from an input method can cut off the end of the name that was there

- **Input.** Name a draft `The fox who walked before the tiger 12`, which is 38 characters, and press Home. Compose `きつねとら`, and move the caret back to just after `き` while it's still being composed. Then press Copy link, or Tab. I used Chromium's stand-in for an input method (`Input.imeSetComposition`, with the selection at 1), and not a real one.
- **Right answer.** `きつThe fox who walked before the tiger 12`, as it is when the word is confirmed first, or when the caret is left at its end. README.md says that the field “never drops what was there to make room”.
- **What it did.** The field and the saved name became `きつねとらThe fox who walked before the tiger`. The “ 12” was lost, with no warning.

### For the owner to decide

These look deliberate, but could hurt a user.

- **Clear can cost the only draft for good.** After Clear and a reload, Undo is disabled. A link can be played, but can't be opened as a draft again.
- **A damaged name costs the whole draft.** With `"name":" x"` in its save, the draft started empty, though its pairs were sound. The text is kept under "draft.unread", but the page has no way to get it back. The same goes for a progress save that has lost just its last few bytes, which starts afresh.
- **The cut at 40 can split a character as people see it.** 39 letters and “🇯🇵” give a name that ends in “🇯”. A paste that's cut also can't be taken back by Ctrl+Z, so if it replaced a name, that name is gone.
- **A name can be invisible.** A zero-width space alone counts as a name, so the friend's heading is blank, in place of the size.

### What else I tried, and found right

- **Names.** Twenty odd ones went through the field, a reload and a link, among them right-to-left text, joined emoji, a byte order mark, a tab and JSON. I also typed, pasted and dropped text at the limit, and named the draft from two tabs.
- **Links** with an empty or unreadable name, impossible dates and the years 0 and 9999. Outside the page, 100,000 made links with false reports were checked with no panic or hang.
- **The proved rules, in the page.** For 150 random drafts of 4 by 4 and 5 by 5, with up to three pairs, every report and verdict agreed with a brute force that I wrote apart. Twenty of the Ready ones were solved from their links.
- **The search.** None of about 69,000 drafts, of up to 8 by 8, made it give up, so the words for that are still untried. Add witnesses took half a second on the ticket's 8 by 8.
- **Saves.** Two tabs on different puzzles, Clear and Undo, Back and Forward, and full storage, which the page reports.
- **Phones.** With a name of 40 Ws, the board and its tools fit at six sizes from 320 by 568 to 800 by 380, and nothing scrolled sideways.
