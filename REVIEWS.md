# Reviews

## 2027-01-08, at 470c382 (renaming a dinner)

Two small bugs were seen. Neither loses a ranking or miscounts a vote. "Friday" is the untouched
example "Friday night".

### Bugs

**1. The pick jumps to a different dinner when one party replaces another.**

- *Input, with one tab.* On Friday, rename Pizza to "Steak" and Curry to "Pizza". Open the example
  "The banquet", pick Pizza, and press Undo.
- *Input, with a link.* A friend starts from Friday, renames Pizza to "Steak" and Curry to
  "Lasagne", and shares that. In your own browser, on Friday, rename Pizza to "Lasagne" and pick it.
  Open the link in a second tab, press "Open it", and go back to the first tab.
- *The right answer.* The pick is Pizza in the first case and Lasagne in the second, or at worst
  there's no pick. Nobody renamed the picked dinner, and README.md says "If the pick has left the
  menu, only a newcomer of the very same name stands in for it".
- *What the page did.* Both times it said "An agenda that crowns Steak", with no notice, while the
  dinner that had been picked was on the menu. Making a party by renaming the first screen's dinners
  is an ordinary thing to do.

**2. A name with no dish in it takes the dinner's picture away.**

- *Input.* On Friday, rename Pizza to "Pietro's".
- *The right answer.* It keeps 🍕, as "Luigi's" does. By the ticket and README.md, the picture only
  changes if the new name has a known dish or starts with a symbol.
- *What the page did.* It showed 🥧. Likewise "Phoebe's" got 🍜, "Stewart's" 🍲 and "Friends' choice"
  🍟. New dinners of those names have always had these pictures, but a rename now puts one in place of
  a picture that was right.

### Known gaps, for the owner to decide

- **A tab that missed a removal and an addition** can move its pick too. Rename Salad to "Greens",
  pick it, and leave the page. In another tab, remove Greens and add Salad. After Back, the first tab
  has Salad picked.
- **A party that has been through the older page loses its kept pictures.** A link with Luigi's, in
  the older page's form, opens with L in place of 🍕.
- **Two tabs that save at the same instant** lost one change in six tries of six, and neither said
  so. It took a script to press both buttons, and an earlier ticket allows it.
- **A rename can make two names read alike.** Curry can become "Pizza" with a zero-width space in it,
  or a blank Braille cell, which shows no name at all. The marks still differ, and an earlier ticket
  allows the first.

### What was tried, and found right

All but the last were in Chromium.

- 786 random renames, additions, removals, picks, steps out, agenda moves, Undos, Redos and reloads,
  with odd names, against a separate model that tries every agenda. After each, the cards, marks,
  colors, arrows, table, heading and agenda all matched.
- 85 random walls, against a search of every room, tie order and agenda. Each way was the best one
  and crowned the pick, and the 11 with no way had none.
- The name's field with Enter, Escape, Tab, Ctrl+Z, an input method, a reload, a frozen tab, a press
  on another button, and another window that renames or removes the same dinner. A drag that starts
  on the very dinner that's being renamed only accepts the name, and has to be made again.
- Double clicks on the crosses, storage that's full or forbidden (the page says so), and links that
  were cut short, altered or in an older form.
- 7 dinners and 12 friends with the widest names, at 320, 390 and 1280 wide. A wall whose way moves
  ten friends took 0.14 s. No real phone or other browser was tried.
- 412,090 names made from a sweep of Unicode. Each that's accepted stays valid, and so does the
  picture that it leaves behind.
