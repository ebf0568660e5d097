# Any Dinner Can Win

Friends rank some dinners, and the page draws an arrow for every majority. When the arrows go round
in a whirlpool, whoever sets the order of the votes chooses the dinner.

- **Pick a plate.** The page finds an *agenda*, a series of two-way votes in which each winner meets
  the next challenger, and little voters cross the floor to carry it out. If no agenda would work,
  you see the dinners that block yours.
- **Drag the agenda** to see what another order would elect.
- **Make it your party,** with 2 to 7 dinners and 1 to 12 friends. Drag the rankings and the tie
  order, or start from an example. Changes can be undone, and are kept in your browser.
- **Share** copies a link that holds the names, the rankings and your pick.

It's written in Stet, whose pages are experimental, and has only been tried in Chromium.

    stet run --watch    # serves the page, and needs Node 22.15 or later
    stet test
    stet prove
    stet release        # writes site/dist, to be served at the top of a site

## The rules that are proved

These hold for every party that the page allows. The files are in site/src.

| Rule | Where |
|-|-|
| Every ranking, and the tie order, has each dinner exactly once. | party.stet |
| A vote counts each friend once, for the dinner that they rank higher. The larger side wins, and a tie goes to the dinner that's earlier in the tie order. | voting.stet |
| An agenda's votes are all counted from the same rankings. Each winner meets the next dinner, and the last vote's winner is elected. | agenda.stet, meeting.stet |
| The search answers for any dinner on the menu. An agenda that it offers has every dinner once, and elects the one that was asked for. | search.stet |
| If it offers none, then no order of the dinners elects that one. It splits the menu into blockers and the rest, with the pick among the rest, and every blocker beats all of the rest. | search.stet |

The search grows a ladder beneath the pick, in which each dinner beats the one below it. If the
ladder takes in the whole menu, it's the agenda. Otherwise the dinners that are left are the
blockers. So they're all the dinners that the pick can't reach by following arrows, and some of them
may be blocked in their turn.

## What's only tested

- All that's drawn and said: the arrows, the scores, where the voters stand, the minutes and the wall.
- That the page gives the search the current rankings and pick, and that any change to the party
  starts a meeting over, so that its votes never mix old rankings with new.
- Finding the whirlpools, and counting how many agendas each dinner wins.
- That an edit makes the change that was meant, along with names, undo, saving and links.

## The code

The files above, with ranking, currents and odds, are the rules. pool_layout and floor_layout say
where things go, and wording and narration make the sentences. None of those has vars or views. The
main state is in evening and playback, and the views start from app.

The page uses Stet's look, icons, sortable, data_table, undo, combobox, menus, dialog, toasts,
tooltips and shortcuts. It leaves out three parts that might have fitted:

- MultiSelect, for the menu. There a Backspace removes or rewrites a chip, which here would throw
  away that dinner's place in every ranking.
- Tabs, since the rankings and the arrows that they turn should be on one page.
- zoomable, since a pool of seven dinners fits a phone.
