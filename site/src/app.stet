import widgets/shortcuts { Command }
import widgets/toasts
import widgets/tooltips
import ./asking { QuestionDialog }
import ./ballots { Ballots }
import ./chamber { Chamber }
import ./changes
import ./evening
import ./menu { MenuPanel }
import ./odds_table { OddsTable }
import ./party { Party }
import ./saving
import ./sitting { Sitting }
import ./toolbar { Toolbar }
import ./typing { keep_undo_in_its_field }
import ./undoing
import ./wall
import ./whirlpool { Whirlpool }

// Once the page is open, its sitting only changes by the methods that Sitting's claims cover.
claim never uses Sitting.new except [evening.first_sitting]

// Only these change the party. So the pool, the floor, the agenda and the meeting's timers never
// do.
claim never uses Sitting.set_party except [
  Ballots,
  MenuPanel,
  Toolbar,
  run,
  asking.accept,
  asking.shuffle,
  wall.remove_dinners,
  changes.open_way,
  saving.follow_other_tab,
]

claim never uses Sitting.set_unrelated_party except [saving.follow_other_tab]

// No party is shown without being saved, and no change gets past Undo.
claim never uses evening.show_party except [saving.save_party, saving.follow_other_tab]

claim never uses saving.save_party except [
  changes.set_party,
  undoing.undo_change,
  undoing.redo_change,
]

// Another party is only opened, and the rankings are only shuffled, by the code that asks first.
claim never uses changes.open_party except [asking.offer, QuestionDialog]
claim never uses Party.shuffle_rankings except [asking.offer_shuffle, QuestionDialog]

// Showing a way changes nothing, and only its button opens it.
claim never uses changes.open_way except [wall.WayThrough]

type Shortcut = undo | redo

const commands = [
  Command { id: Shortcut.undo, label: "Undo", keys: "mod+z" },
  Command { id: Shortcut.redo, label: "Redo", keys: "mod+shift+z" },
]

fn run(shortcut: Shortcut) {
  match shortcut {
    :undo => undoing.undo_change()
    :redo => undoing.redo_change()
  }
}

view Page() {
  var listener = shortcuts.Listener()

  <div
    class="page"
    on.keydown={if @listener.press(event, commands) is some(id) { run(id) }}
    on.beforeinput={keep_undo_in_its_field(event.handle)}
  >
    <header class="masthead">
      <hgroup>
        <h1>"Any Dinner " <em>"Can"</em> " Win"</h1>
        <p>"Nobody lies and nobody changes their mind. You only choose the order of the votes."</p>
      </hgroup>
      <Toolbar/>
    </header>
    <main>
      <section class="poolside">
        <h2>"Pick the dinner you want"</h2>
        <Whirlpool/>
      </section>
      <div class="panels">
        <Chamber/>
        <Ballots/>
        <MenuPanel/>
        <OddsTable/>
      </div>
    </main>
    <QuestionDialog/>
    <toasts.ToastList/>
    <tooltips.Tooltips/>
  </div>
}
