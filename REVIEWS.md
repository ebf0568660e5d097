# Reviews

The four bugs below have since been mended. So have Ctrl+Z in another field, and the pick of a tab
that missed a removal and an addition.

## 2027-01-08, at bc1a326 (meetings, touch, links and older pages)

This looked where the review below didn't. Two more small bugs were seen, both in what's shown, and
neither loses a ranking or miscounts a vote. The code hasn't changed, so the two below are still open.

### Bugs

**1. A link that's pasted into an open tab plays its meeting out of sight.**

- *Input.* On the example "Friday night", pick Salad and press Share. Load the page afresh in a
  window of 390 by 800, and then paste the link into that tab's address bar.
- *The right answer.* "An agenda that crowns Salad" and its votes come into view, as they do when the
  same link is opened in a new tab. A link is to show what its sender saw, and the meeting starts by
  itself.
- *What the page did.* It didn't scroll. The heading stayed 837 pixels down, below the window, while
  all four votes and the crowning were played unseen. A link to a wall stays out of sight too. So
  does the meeting at 1280 by 800, if the page was scrolled down to the menu.

**2. On a phone, friends' names are printed over each other in a vote.**

- *Input.* The menu is Pizza and Curry. Alexandra and Mohammed rank Pizza first, and Ada ranks Curry
  first. Pick Pizza in a window of 390 by 800.
- *The right answer.* Each name can be read, whole or shortened, as at 1280 wide. They're ordinary
  names, well within the limit of 24 characters, and README.md says that voters keep apart.
- *What the page did.* The M of Mohammed covered the end of Alexandra, on a rug that was mostly
  empty. With twelve such names, as in Emmanuel, Guillermo and Rosemary, whole rows ran together.

### For the owner to decide

- **Ctrl+Z in one field can undo a name in another.** Rename Ada to Zoe and press Enter. Add the
  dinner Goulash by Enter, and press Ctrl+Z three times. Goulash stays, but Zoe's field goes back to
  "Ada", and the next click elsewhere saves that. It's the browser's own undo for typing.
- **"Add a friend" doesn't select the name that it makes up,** so typing Zoe straight away gives
  "HanaZoe".
- **Escape doesn't give up a friend's new name,** as it does a dinner's. The name is saved when the
  field is left.

### What was tried, and found right

All of it was on the release build in Chromium. Touch and phones were only emulated.

- 1,500 random steps of Play, Pause, Next, Previous, the minutes and waiting, in 60 random parties
  with ties and friends out. Each voter's side and sign, the counts, the minutes, the lit arrow, the
  cards and the chair's last words matched a separate count. The timers were sped up and the walking
  was turned off, so one meeting was also followed at its real speed, with and without reduced motion.
- Saves and links that were made by builds of four earlier pages (7e0e9d8, de12472, 6888f0e and
  0b9a68a), with odd names. Each opened with the same party and colors, and each link with its pick.
- By touch: dragging, swiping, a cancelled drag, moving by two taps, renaming, and links in a new tab.
- Drags while a meeting plays, while Undo takes the dinner away, and while another tab removes a
  dinner and an earlier friend. Another tab that sends home the friend whose name is being typed.
- A held Enter on the crosses, double clicks on the wall's three buttons, and the keys for Undo and
  Redo after the focused button has gone or been disabled.
- A save that's cleared or cut short while the page is open, and names such as `__proto__`, `<b>` and
  one with a NUL, through a reload and a link. Sorting the table, dark mode and forced colors.

## 2027-01-08, at 470c382 (renaming a dinner)

Two small bugs were seen. Neither loses a ranking or miscounts a vote. "Friday" is the untouched
example "Friday night".

### Bugs

**1. The pick jumps to a different dinner when one party replaces another.**

- *Input, with one tab.* On Friday, rename Pizza to "Steak" and Curry to "Pizza". Open the example
  "The banquet", pick Pizza, and press Undo.
- *Input, with a link.* A friend starts from Friday, renames Pizza to "Steak" and Curry to
  "Lasagne", and shares that. In your own browser, on Friday, rename Pizza to "Lasagne" and pick it.
  Open the link in a second tab, press "Open it", and go back to the first tab.
- *The right answer.* The pick is Pizza in the first case and Lasagne in the second, or at worst
  there's no pick. Nobody renamed the picked dinner, and README.md says "If the pick has left the
  menu, only a newcomer of the very same name stands in for it".
- *What the page did.* Both times it said "An agenda that crowns Steak", with no notice, while the
  dinner that had been picked was on the menu. Making a party by renaming the first screen's dinners
  is an ordinary thing to do.

**2. A name with no dish in it takes the dinner's picture away.**

- *Input.* On Friday, rename Pizza to "Pietro's".
- *The right answer.* It keeps 🍕, as "Luigi's" does. By the ticket and README.md, the picture only
  changes if the new name has a known dish or starts with a symbol.
- *What the page did.* It showed 🥧. Likewise "Phoebe's" got 🍜, "Stewart's" 🍲 and "Friends' choice"
  🍟. New dinners of those names have always had these pictures, but a rename now puts one in place of
  a picture that was right.

### Known gaps, for the owner to decide

- **A tab that missed a removal and an addition** can move its pick too. Rename Salad to "Greens",
  pick it, and leave the page. In another tab, remove Greens and add Salad. After Back, the first tab
  has Salad picked.
- **A party that has been through the older page loses its kept pictures.** A link with Luigi's, in
  the older page's form, opens with L in place of 🍕.
- **Two tabs that save at the same instant** lost one change in six tries of six, and neither said
  so. It took a script to press both buttons, and an earlier ticket allows it.
- **A rename can make two names read alike.** Curry can become "Pizza" with a zero-width space in it,
  or a blank Braille cell, which shows no name at all. The marks still differ, and an earlier ticket
  allows the first.

### What was tried, and found right

All but the last were in Chromium.

- 786 random renames, additions, removals, picks, steps out, agenda moves, Undos, Redos and reloads,
  with odd names, against a separate model that tries every agenda. After each, the cards, marks,
  colors, arrows, table, heading and agenda all matched.
- 85 random walls, against a search of every room, tie order and agenda. Each way was the best one
  and crowned the pick, and the 11 with no way had none.
- The name's field with Enter, Escape, Tab, Ctrl+Z, an input method, a reload, a frozen tab, a press
  on another button, and another window that renames or removes the same dinner. A drag that starts
  on the very dinner that's being renamed only accepts the name, and has to be made again.
- Double clicks on the crosses, storage that's full or forbidden (the page says so), and links that
  were cut short, altered or in an older form.
- 7 dinners and 12 friends with the widest names, at 320, 390 and 1280 wide. A wall whose way moves
  ten friends took 0.14 s. No real phone or other browser was tried.
- 412,090 names made from a sweep of Unicode. Each that's accepted stays valid, and so does the
  picture that it leaves behind.
