# Any Dinner Can Win

This web page shows that whoever sets the order of the votes can often choose the dinner, though
nobody lies or changes their mind. Friends rank some dinners, and the page draws an arrow for every
majority. You pick a dinner, and the page looks for an *agenda*, an order of votes, that crowns it.

## Crown a dinner

The page is written in Stet. With Stet and Node 22.15 or later, run this in the project's folder:

    stet run --watch

Open http://127.0.0.1:8080. A first visit shows the example "Friday night", which is also under
Examples. Click the Salad plate. The page says "An agenda that crowns Salad", and little voters
cross the floor for four votes:

1. Pizza beats Tacos 4–3.
2. Noodles beats Pizza 4–3.
3. Curry beats Noodles 5–2.
4. Salad beats Curry 4–3.

It ends with "It's Salad for dinner! And yet every single friend would rather have Pizza." Next,
drag the dinners into another order, or open "Stuck behind a wall" and pick Omelet.

## The page's words

- A **party** is a menu of 2 to 7 dinners, 1 to 12 friends with their rankings on **cards**, and a
  **tie order**, which settles tied votes. A friend who's **out** of the room has no vote.
- An **agenda** is an order of the dinners. The first two meet in a vote, and each winner meets the
  next. A **meeting** plays it out on the **floor**, and the **minutes** list its votes. Your
  **pick** is the dinner that you want, and **your own agenda** is one that you dragged, or got from
  "Try an order anyway".
- A **whirlpool** is a circle of arrows, as when Pizza beats Curry, Curry beats Noodles and Noodles
  beats Pizza. The **pool** is the drawing of all the arrows.
- A **wall** is shown when no agenda crowns your pick, with the **blockers** that stop it. A **way**
  through it has friends step out or come back, changes the tie order, or both.
- A **mark** is the picture or initial that stands for a dinner. A **kept picture** is one that a
  renamed dinner still has from an earlier name.
- An **origin** is a hidden number that's drawn when a dinner arrives, by itself or with an example
  or a link. A dinner with the same color and origin is the same dinner, whatever it's called.

## What is proved

`stet prove` proves these rules for every party that the page allows. The files are in site/src.

| Rule | Where |
|-|-|
| Every ranking, and the tie order, has each dinner exactly once. Someone is always in the room, and no two dinners share a color. | party |
| A vote counts each friend in the room once, for the dinner that they rank higher. The larger side wins, and a tie goes to the earlier dinner in the tie order. Every vote and winner is what it would be if those who are out didn't exist. | voting, agenda |
| An agenda's votes are all counted from the same rankings, and the last one's winner is elected. | agenda, meeting |
| Every pick gets an answer. An agenda that's offered has each dinner once, and elects the pick. If none is offered, none would work. | search |
| The blockers are exactly the dinners that no chain of arrows leads to from the pick, and each beats every dinner that isn't a blocker. Without them the pick can win, if two dinners are left. | search |
| A way changes only who's in the room and the tie order, and leads to a meeting that crowns the pick. Of those that work, it moves the fewest friends, then keeps the tie order if it can, and then moves the earliest friends. None is offered only if none exists. | way, ties, sitting |
| A meeting, a wall or a way is always the one for the current party, and the current pick or your own agenda. A change to any of those starts the meeting over. Picking, playing and rearranging change no ranking or tie order. | sitting |
| Stepping on through a meeting never stalls or skips a vote, and stepping back and then on comes to the same vote. | meeting |
| An edit to one friend or to the tie order changes just that, and so does stepping out or coming back. Shuffle and changes to the menu leave the same friends out. A new friend is in the room. | party |
| Adding or removing a dinner changes no other dinner's color, and no preference or vote between two others. A new dinner goes last. | party, voting |
| A renamed dinner keeps its color and all of its places, and no vote or winner changes apart from the name. The pick and your own agenda stay with it, also when it gets its old name back. | party, voting, agenda, identity, sitting |
| If the picked dinner has gone, the pick passes to a newcomer of the very same name, or else is dropped. So between parties that share no origin, it goes by its name. | identity, sitting |
| Each voter is placed on the side of the dinner that they rank higher, under that dinner's count. A friend who's out is always placed off the floor, with no vote to hold up. | floor_layout |
| Every dinner has a seat in the pool, and each pair has one arrow, which carries its vote. | currents, pool_layout |
| The menu always sorts into groups, each a single dinner or a whirlpool, that beat all the later groups. The first is exactly the dinners that can win. | currents, circles |
| "Any dinner can win", "Only these 3 can win", "wins in any order" and "It would have won in any order" are only said when they're true. The dinner that the first screen suggests can win. | wording, narration, odds |
| Dinners whose pictures are judged alike get different numbers in their marks, and no others get one. | marks |
| If its names and kept pictures are valid, a party's save reads back as the same party, and its link as the same party, pick and own agenda. A link is refused unless any agenda in it has each dinner exactly once. | saved, invitation |

The compiler also checks that the pool, the floor, the agenda and the timers can't edit the party
directly, and that only the wall can open a way.

The proofs end at the values that the views are given. Only the searches and the groups are proved
to end without a panic, and the rest are about calls that return. The groups and the meeting assume
stack for a recursion seven calls deep. The claims share `ranks_above`, `is_order_of`, `beats` and
`elected` with the code, so tests compare those with an election that shares none.

## What is only tested

`stet test` covers everything else, which includes:

- all that's drawn, what's in view, what has the focus, and that a control acts on what it shows;
- the other sentences, the minutes, the timers, the table's figures, and that the suggested dinner
  is the least likely winner;
- the rule for names, the fields, finding a dinner's picture, judging which pictures are alike, and
  that an accepted name or a kept picture is valid in a save;
- Undo, Shuffle, asking first, other tabs, older saves, and the browser's part in saves and links;
- that every arrival gets a new origin, that a tab knows when a save's origins can't be trusted, and
  what becomes of your own agenda when a party is replaced.

Some rules are checked on every call. A panic undoes a change that would save a bad name or picture,
break the limits on size, empty the room, or use a dinner, an order or a vote that doesn't fit the
party. That the controls never ask for one is only tested.

## What must always hold

- No two dinners on one menu have the same mark or the same color, whatever they're called.
- Someone is always in the room, and every count and answer is what it would be if only those in the
  room existed. Stepping out and coming back changes nobody's ranking.
- A rename changes no vote and no winner, apart from the name.
- Your pick never passes to another name, unless the dinner that you picked was given that name.
- A friend's name only changes when you edit it, undo or redo a change, or replace the party.
- A way that's offered lets the pick win, and no way moves fewer friends. The page says that there's
  none only when there's none.
- When you ask for an answer, by a pick or by a link, you see its heading.
- A link opens the party, the pick and the agenda that its sender saw.
- Every save and link from an earlier page opens with the same party, pick and colors. If it doesn't
  say otherwise, everyone's in the room and the colors are in the menu's order.

## The other rules

**Answers**

- With the answer's heading, you see as much beneath it as fits, and any way with its button. After
  a pick by keyboard, a plate that's still wholly in view keeps the focus, and otherwise the heading
  takes it.
- "Open the way" is one change, and plays an agenda that crowns the pick. The same party and pick
  always get the same way. A wall with no way has no door and no such button.
- The pick and your own agenda aren't saved or undone, but follow their dinners through renames,
  Undo, Redo and another tab's changes, however many were missed.
- A dinner that's removed and added again is a newcomer, and so is every dinner of an example or a
  link. Across that change, or its Undo or Redo, your own agenda only stays if the menu has just the
  same names.

**Friends**

- A friend who's out isn't counted anywhere, but is one of the twelve. They wait by a door, with no
  sign. Their card is marked and highlights no vote, but edits, Shuffle and changes to the menu
  still reach it. With twelve friends and someone out, "The room is full" reads "The party is full".
- The last friend in the room can neither step out nor be sent home.
- An edit that's begun on a friend's card ends on that friend. A name that's still being typed there
  is saved when the page goes.
- Once friends stand still, their names don't overlap, in any window from 320 wide. On the floor and
  by the door, a name of over nine letters is shortened, and squeezed if it still doesn't fit.

**Names, marks and colors**

- A name has 1 to 24 characters. No two dinners, and no two friends, share one, whatever its
  capitals. Cards and the table show a dinner's whole name, and only a plate may shorten it. A
  right-to-left name leaves its sentence in order.
- A dinner is renamed in its entry on the menu, whose cross is hidden meanwhile. Enter, or leaving
  the field or the page, accepts the name, and Escape gives it up. Its own name doesn't count as
  taken. A name that's refused at Enter stays to be corrected, and one that's refused on leaving is
  dropped, with a notice. A rename is one change, and a refused or unchanged name is none.
- A name has a picture if a known dish is at its start or after a space, with no letter after it but
  a plural's "s" or "es". So "Apple pies", "One big taco!" and "Omelette" have one, and "Pietro's"
  and "Cheeseburger" don't. Failing that, an emoji or a symbol at its start is its picture. A symbol
  is what Unicode calls one, such as ★, $ or +, or one of # % & * @, but no digit or other
  punctuation.
- A renamed dinner takes the new name's picture, or else keeps the one that it had.
- A dinner with no picture is marked by its first visible character, or by "?" if it has none.
- Dinners that would share a mark each add the number of their color, as in T1, T2 and 🍜6. Invisible
  characters, other spellings of a letter, and the common Greek and Cyrillic twins of a capital
  don't make marks differ. The same mark is on a dinner's plates and tags, and with its color on the
  signs and in the minutes.
- A new dinner takes the first free color, and keeps it for as long as it's on the menu.

**Saves, links and Undo**

- The party, with its colors, pictures and who's out, is kept in the browser and followed by other
  tabs. Share copies a link to all of that, which plays the sender's pick or own agenda when it's
  opened.
- A tab that has missed a save catches up in place of making its change, and says so.
- A save or a link that breaks a rule, as when everyone's out, is damaged, and gets a notice. Such a
  save is set aside under the key "party.unread" at the next change.
- In an older save or link, a name that no longer counts as a dish shows its initial.
- A link or an example asks before it replaces a party of your own. One that's just like your party
  is no change.
- Shuffle asks first, unless the party is an untouched example, or is exactly as this tab's last
  Shuffle left it. A reload forgets that Shuffle. Declining changes nothing.
- Any change to the party can be undone until you leave the page or change the party in another tab.
  In a field, the keys for Undo and Redo only reach what was typed there, and the focus stays.
  Elsewhere they undo and redo changes to the party.

## Limits

- Stet's pages are experimental. This one has only been tried in Chromium, with emulated phones.
- If two tabs save within milliseconds, one change may be lost unannounced.
- A tab that can't tell whether a dinner was renamed goes by the name, and may lose its pick. That
  happens if it also missed the example or link that brought the dinner, if an earlier version of
  the page has saved meanwhile, or if the save was lost and another tab started afresh.
- Two origins are the same about once in four billion draws.
- A party that has been through an older page loses its kept pictures.
- "Add a friend" doesn't select the name that it makes up.
- Escape doesn't give up a friend's new name.
- A drag that starts on a dinner while it's being renamed only accepts the name.
- Chromium keeps one history of typing for the page, so Undo in a field stops at the last thing that
  was typed in another.
- Two names that differ by an invisible character read alike, to a screen reader too, so only their
  marks and colors tell them apart. A blank Braille cell shows as no name. Near twins such as O and
  0 count as different marks.
- With many long names, in a window smaller than 390 by 800, the end of a way may need a scroll, so
  its button comes first.
- No test times the page. The slowest pick that was found, with 7 dinners and 12 friends, took about
  0.1 s, though not on a phone. A second pick during the scroll to the first was only tried by hand.

## The code

`stet release` writes the site to site/dist, to be served at the top of a site.

The rules are in ranking.stet, profile.stet and the files in the table above, which have no vars or
views. The longer lemmas are in site/src/proofs, and the views start from app.stet. The state is one
`Sitting`, which evening.stet holds and playback.stet moves on. An edit starts in changes.stet, is
recorded by undoing.stet and is kept by saving.stet. The tests' shared helpers are in
fixtures.tests, setups.tests, gestures.tests and readings.tests. Keep each spec function and slow
model, such as `plain_winner`, apart from the code that it checks.

The search for an agenda grows a chain beneath the pick, in which each dinner beats the one below.
Any that are left over are the blockers. The search for a way tries every group of movers, at most
4,096, and for each builds a tie order by following wins and ties from the pick.

The page uses Stet's look, icons, sortable, data_table, undo, combobox, menus, dialog, toasts,
tooltips and shortcuts. It leaves out MultiSelect, where a Backspace would throw away a dinner's
place in every ranking; tabs, since the rankings and their arrows belong on one page; and zoomable,
since seven dinners fit a phone.
