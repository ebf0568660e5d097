import widgets/toasts
import widgets/tooltips
import ./ballots { Ballots }
import ./chamber { Chamber }
import ./menu { MenuPanel }
import ./odds_table { OddsTable }
import ./sharing { InvitationDialog }
import ./toolbar { Toolbar }
import ./whirlpool { Whirlpool }

view Page() {
  <div class="page">
    <header class="masthead">
      <hgroup>
        <h1>"Any Dinner " <em>"Can"</em> " Win"</h1>
        <p>"Nobody lies and nobody changes their mind. You only choose the order of the votes."</p>
      </hgroup>
      <Toolbar/>
    </header>
    <main>
      <section class="poolside">
        <h2>"Pick the dinner you want"</h2>
        <Whirlpool/>
      </section>
      <div class="panels">
        <Chamber/>
        <Ballots/>
        <MenuPanel/>
        <OddsTable/>
      </div>
    </main>
    <InvitationDialog/>
    <toasts.ToastList/>
    <tooltips.Tooltips/>
  </div>
}
