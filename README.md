# Any Dinner Can Win

Friends rank some dinners, and the page draws an arrow for every majority. When the arrows go round
in a whirlpool, whoever sets the order of the votes chooses the dinner.

- **Pick a plate.** The page finds an *agenda*, a series of two-way votes in which each winner meets
  the next challenger, and little voters cross the floor to carry it out. If no agenda would work,
  you see the dinners that block yours, and the way through that wall if there is one.
- **Let friends step out** of the room and come back, without losing their rankings.
- **Drag the agenda** to see what another order would elect.
- **Make it your party,** with 2 to 7 dinners and 1 to 12 friends. Rename them, drag the rankings
  and the tie order, or start from an example. The party is kept in your browser, and changes to it
  can be undone until you leave the page or change it in another tab.
- **Share** copies a link that holds the names, the colors, the pictures, the rankings, who's out,
  your pick and your own agenda. A link or an example asks before it replaces a party of your own.

It's written in Stet, whose pages are experimental, and has only been tried in Chromium.

    stet run --watch    # serves the page, and needs Node 22.15 or later
    stet test
    stet prove
    stet release        # writes site/dist, to be served at the top of a site

## What must always hold

- No two dinners on one menu have the same mark or the same color, whatever they're called.
- Every count and answer is what it would be if only the friends in the room existed. Stepping out
  and coming back changes nobody's ranking.
- Someone is always in the room.
- A rename changes no vote, and no agenda's winner, apart from the name.
- Your pick never passes to a dinner of another name, unless the dinner that you picked was given
  that name.
- A friend's name only changes when you edit that name, undo or redo a change, or replace the party.
- A way that's offered really lets the pick win, and no way moves fewer friends. The page says that
  there's none only when there's none.
- When you ask for an answer, by a pick or by a link, you see its heading.
- A link opens the party, the pick and the agenda that its sender saw.
- Every save and link from an earlier page still opens, with the same party, pick and colors, and
  with everyone in the room. One that holds no colors has them in the order of its menu.

## How it behaves

- **A friend who's out** isn't counted anywhere, but is one of the twelve. Their card is marked, can
  be edited and highlights no vote. Shuffle and changes to the menu reach their ranking, and leave
  them out. On the floor they wait by a door, with no sign. The last one in the room can neither step
  out nor be sent home, and a new friend starts in the room. With twelve friends and someone out,
  "The room is full" reads "The party is full".
- **Who's out is part of the party,** so it's saved, undone, shared and followed by another tab. A
  save or a link in which everyone's out is damaged.
- **The way through** a wall has friends step out or come back, changes the tie order, or both. It's
  the one that moves the fewest friends, then one that keeps the tie order, and then the one whose
  movers have the earliest cards. The same party and pick always get the same new tie order. After a
  pick, the way and its button are in view with the heading. With many long names in a window
  smaller than 390 by 800, the end of the way may need a scroll, so the button comes first.
- **Open the way** makes it one change, for one Undo, and plays an agenda that crowns the pick. A wall
  with no way has no door and no such button.
- **Marks.** A dinner's mark is its picture, or else the first character of its name that can be
  seen, or "?" if none can. Dinners that would share one each add the number of their color, as in
  T1, T2 and 🍜6. The same mark is on a dinner's plates and tags, and with its color on the signs and
  in the minutes.
- **A known dish** gives a name its picture if it's at the start or after a space, and no letter
  follows it, apart from a plural's "s" or "es". So "Apple pies" and "One big taco!" have one, and
  "Pietro's" and "Cheeseburger" don't. "Omelette" counts as Omelet. That goes for new dinners and
  renames alike. In an older save or link, a name that no longer has a dish shows its initial.
- **Colors.** A dinner keeps its color for as long as it's on the menu, through a reload, Undo and a
  link. A new dinner takes the first color that's free.
- **Names.** Ranking cards and the table show a dinner's whole name, and only a plate may shorten it.
  Two names can differ by just an invisible character. They then read alike, in sentences and to a
  screen reader too, and only their marks and colors tell those dinners apart.
- **Friends' names on the floor** and by the door don't overlap once the friends stand still, at any
  width from 320 up. There a name of more than nine letters is shortened, and one that would still
  reach its neighbor's is squeezed.
- **Renaming a dinner** starts from its entry in the menu, whose cross is hidden meanwhile. Enter,
  leaving the field or leaving the page accepts the name, and Escape gives it up. The rules are those
  for a new dinner, except that its own name isn't taken. A name that's refused at Enter stays in the
  field to be corrected, and one that's refused on leaving is dropped, with a notice. A rename is one
  change, and a refused or unchanged name is none.
- **A renamed dinner is the same dinner,** with its color and all of its places. It stays the pick and
  keeps its place in your own agenda, also through Undo and Redo, and in another tab, however many
  changes that tab has missed. If the pick has left the menu, only a newcomer of the very same name
  stands in for it. A dinner that's removed and added again is a newcomer.
- **An example or a link replaces every dinner.** A tab that follows it keeps its pick only on a
  dinner of the very same name, and its own agenda only if the menu has just the same names. So do
  Undo and Redo of that change. One that's just like the party that you have is no change.
- **Where the page can't tell whether a dinner was renamed, it goes by the name.** So a tab can lose
  its pick at a real rename, if it also missed an example or a link that brought that dinner. The
  same goes if an earlier version of the page has saved meanwhile, or the save was cleared or damaged
  and another tab started afresh.
- **A renamed dinner's picture** is the new name's, if that has a known dish or starts with an emoji
  or another symbol. Otherwise it keeps the picture that it had, or if it had none, takes its new
  initial. A symbol is what Unicode calls one, such as ★, $ or +, or one of # % & * @. Digits and
  other punctuation, as in 'Nduja, count as initials.
- **In a field,** the keys for Undo and Redo only reach what was typed in that field, and the focus
  stays there. Chromium has one list of typing for the whole page, so there they stop at the last
  thing that was typed in another field. Outside a field, they undo and redo changes to the party.
- **Shuffle** asks first, unless the party is an untouched example, or is exactly as this tab's last
  Shuffle left it. A reload forgets that Shuffle, as it forgets Undo. Declining changes nothing.
- **Your own agenda,** whether dragged or from "Try an order anyway", goes in a link and plays when
  that's opened. A link whose order isn't each dinner of its menu exactly once is refused as damaged.
  Like the pick, the agenda isn't saved or undone.
- **After any pick,** and any link with a pick or an agenda, the answer's heading is in view, with as
  much of the answer beneath it as fits. After a pick by keyboard, the focus is in view too. A plate
  that's still wholly in view keeps it, and otherwise the heading takes it.
- **Two tabs** that save within milliseconds may lose one change, since the browser has no lock.

## Limits

- "Add a friend" doesn't select the name that it makes up, so what you type is added to that name.
- Escape doesn't give up a friend's new name, as it does a dinner's.
- A party that has been through an older page loses its kept pictures.
- A name can be a blank Braille cell, which shows as no name at all.
- A drag that starts on the dinner that's being renamed only accepts the name, and has to be made
  again.

## The rules that are proved

These hold for every party that the page allows. The files are in site/src.

| Rule | Where |
|-|-|
| Every ranking, and the tie order, has each dinner exactly once, and someone is in the room. | party.stet |
| A vote counts each friend in the room once, for the dinner that they rank higher. The larger side wins, and a tie goes to the dinner that's earlier in the tie order. | voting.stet |
| Every vote, and the winner of every agenda, is what it would be if only the friends in the room existed. | voting.stet, agenda.stet |
| Stepping out or coming back changes nothing else. Shuffle, and a change to the menu, a name or a ranking, leave the same friends out. A new friend is in the room. | party.stet |
| A renamed dinner keeps its color and its place on the menu, in every ranking and in the tie order. Every vote, and the winner of every agenda, is the same apart from the name. | party.stet, voting.stet, agenda.stet |
| The pick and your own agenda stay with a dinner when it's renamed, and when it gets its old name back. | identity.stet, sitting.stet |
| When a party with a new *origin* replaces another, or that's undone, the pick stays on a dinner of the very same name if there is one, and otherwise there's no pick. Giving it that origin is only tested, and so is what becomes of your own agenda then. | identity.stet, sitting.stet |
| An agenda's votes are all counted from the same rankings. Each winner meets the next dinner, and the last vote's winner is elected. | agenda.stet, meeting.stet |
| The search answers for any dinner on the menu. An agenda that it offers has every dinner once, and elects the one that was asked for. | search.stet |
| If it offers none, then no order of the dinners elects that one. The blockers are exactly the dinners that the pick can't reach by following arrows, and each beats every dinner that isn't a blocker. With them off the menu, the pick can win, as long as two dinners are left. | search.stet |
| A way through a wall changes only who's in the room and the tie order, and then the pick can win. Of the ways that work, it moves the fewest friends, then keeps the tie order if it can, and then moves the earliest cards. The search always answers, and finds none only if the pick can't win, whoever's in the room and whatever the tie order. | way.stet, ties.stet |
| The party that a way leads to gets a meeting that crowns the pick. | sitting.stet |
| A meeting, a wall or a way is never out of date: it's the one for the current party, and the current pick or your own agenda. A change to any of those starts the meeting over. Stepping on never stalls or skips a vote, and stepping back and then on comes to the same vote. | sitting.stet, meeting.stet |
| Picking, playing and rearranging an agenda leave the rankings and the tie order alone. | sitting.stet |
| In a vote, each voter is placed on the side of the dinner that they rank higher, and each side's number is its dinner's count in that vote. In every scene, a friend who's out is placed off the floor, with no vote to hold up. | floor_layout.stet |
| Every dinner has a seat in the pool. Each pair has exactly one arrow, which carries that pair's vote. | currents.stet, pool_layout.stet |
| The menu can always be sorted into *tiers*, with every dinner in just one. A tier is a single dinner or a whirlpool, and its dinners beat all those in later tiers. The first tier is exactly the dinners that can win. | currents.stet, circles.stet |
| "Any dinner can win", "Only these 3 can win", "wins in any order" and "It would have won in any order" are only said when they're true. The dinner that the first screen suggests can win. | wording.stet, narration.stet, odds.stet |
| Adding or removing a dinner changes nobody's preference between two others, and so no other vote. A new dinner goes last. An edit to one friend, or to the tie order, changes just that. | party.stet, voting.stet |
| No two dinners on a menu have the same color. No edit changes a color, and nor does adding or removing another dinner. | party.stet |
| Dinners whose pictures are alike get different numbers in their marks, and no other dinner gets a number. Finding the pictures, and judging which are alike, is only tested. | marks.stet |
| The compiler checks that the pool, the floor, the agenda and the timers can't edit the party directly, and that only the wall can open a way. That the page asks before a link, an example or Shuffle replaces your party is only tested. | app.stet |
| If a party's names and kept pictures are valid, its save reads back as the same party, with its colors, pictures and who's out, and its link as the same party, pick and own agenda. A link is only read if any order in it has each dinner exactly once. | saved.stet, invitation.stet |

The search grows a ladder beneath the pick, in which each dinner beats the one below it. If the
ladder takes in the whole menu, it's the agenda. Otherwise the dinners that are left are the
blockers, some of which may be blocked in their turn.

The search for a way goes through every group of movers, of which there are at most 4,096. It needn't
try every tie order: one helps exactly when wins and ties lead from the pick to all the other
dinners, and the order in which they're reached is then such an order. With 7 dinners and 12
friends, `stet profile` put the slowest pick that was found at about 0.1 s, drawing included. That
wasn't on a phone, and no test times it.

## Where the proofs stop

- They end at the values that the views are given. No claim says what a view draws, or that a control
  passes on the dinner or the order that it shows.
- Across a change, two dinners count as the same if they have the same color and the same origin,
  which is a number that's drawn when a dinner, an example or a link arrives. It's proved that the
  pick follows that match, or with no match, goes only to a newcomer of its name. It's only tested
  that every arrival gets a new origin, and that a tab ignores the origins in a save which doesn't
  come from its own. Two draws are the same about once in four billion.
- Only the searches and the tiers are proved to end without a panic. The other rules are about calls
  that return. The tiers and the meeting assume that there's stack for a recursion seven calls deep.
- `ranks_above`, `is_order_of`, `beats` and `elected` define the words that the claims use, and the
  code calls them too. So the tests compare them with an election that shares no code with them.

## What's checked as it runs

A change is refused, by a panic that undoes it, if it would save a bad name or picture, break the
limits on a party's size, empty the room, pick or rename a dinner that's not on the menu, use an order
that isn't the whole menu, or show a vote that the meeting doesn't have. That the controls never ask
for one of those is only tested.

## What's only tested

- All that's drawn, including where an arrow starts and ends, which way its head points, which mark
  and color a dinner wears, that names are whole, and that voters, their names, scores and those by
  the door keep apart.
- Which pictures are alike. Invisible characters and other spellings of a letter are seen through,
  and so are the common Greek and Cyrillic twins of a capital. Other near twins, such as O and 0,
  count as different.
- What's in view, and what has the focus, after a pick, a link, a rename or "Open the way". A
  second pick during the scroll to the first was only tried by hand.
- Which dish is found in a name, which picture a renamed dinner ends up with, and that one which is
  kept is valid in a save.
- The field that renames a dinner, and that a rename is one step, which Undo and another tab follow.
- That the keys for Undo and Redo stay in their field.
- The words that describe a way, and that its button makes that change as one step.
- That the captions, the suggestion and the table's figures leave out the friends who are out.
- That an earlier page's saves and links open, and that the page plays what a link holds.
- The other sentences, such as the circle that the caption spells out, and that a right-to-left name
  leaves a sentence in order.
- The minutes, and the timers that play a meeting.
- The figures in the table, such as how many agendas each dinner wins, and that the suggestion is the
  least likely winner.
- The rule for names, and that a name which it accepts is still valid when it's read back.
- That an edit which is begun on a friend's card ends on that friend, and that a name which is still
  being typed is saved when the page goes.
- Shuffling, undo, and the browser's part in saves, links and following another tab. A tab that has
  missed another's save catches up in place of making its change, and says so. A save that can't be
  read gets a notice, and is set aside under the key "party.unread" at the next change.

## The code

The rules are in ranking and the table's files, of which only app has vars or views. The longer
lemmas are in site/src/proofs. The main state is one `Sitting`, which evening holds and playback
moves on, and the views start from app.

The page uses Stet's look, icons, sortable, data_table, undo, combobox, menus, dialog, toasts,
tooltips and shortcuts. It leaves out three parts that might have fitted:

- MultiSelect, for the menu. There a Backspace removes or rewrites a chip, which here would throw
  away that dinner's place in every ranking.
- Tabs, since the rankings and the arrows that they turn should be on one page.
- zoomable, since a pool of seven dinners fits a phone.
