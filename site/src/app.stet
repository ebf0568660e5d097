import widgets/shortcuts { Command }
import widgets/toasts
import widgets/tooltips
import ./ballots { Ballots }
import ./chamber { Chamber }
import ./evening
import ./menu { MenuPanel }
import ./odds_table { OddsTable }
import ./sharing { InvitationDialog }
import ./toolbar { Toolbar }
import ./whirlpool { Whirlpool }

type Shortcut = undo | redo

const commands = [
  Command { id: Shortcut.undo, label: "Undo", keys: "mod+z" },
  Command { id: Shortcut.redo, label: "Redo", keys: "mod+shift+z" },
]

fn run(shortcut: Shortcut) {
  match shortcut {
    :undo => evening.undo_change()
    :redo => evening.redo_change()
  }
}

view Page() {
  var listener = shortcuts.Listener()

  <div class="page" on.keydown={if @listener.press(event, commands) is some(id) { run(id) }}>
    <header class="masthead">
      <hgroup>
        <h1>"Any Dinner " <em>"Can"</em> " Win"</h1>
        <p>"Nobody lies and nobody changes their mind. You only choose the order of the votes."</p>
      </hgroup>
      <Toolbar/>
    </header>
    <main>
      <section class="poolside">
        <h2>"Pick the dinner you want"</h2>
        <Whirlpool/>
      </section>
      <div class="panels">
        <Chamber/>
        <Ballots/>
        <MenuPanel/>
        <OddsTable/>
      </div>
    </main>
    <InvitationDialog/>
    <toasts.ToastList/>
    <tooltips.Tooltips/>
  </div>
}
