// The panel that answers a pick, with an agenda or with the reason that there's none.
import ./dishes { Tag }
import ./evening
import ./proceedings { Proceedings }
import ./ranking { Dinner }
import ./wall { Wall }

pub view Chamber() {
  <section id="chamber" class="panel" tabindex="-1">
    if evening.favorite is some(favorite) {
      if evening.meeting is some(meeting) {
        <Agenda agenda={meeting.agenda} favorite={favorite}/>
        <Proceedings meeting={meeting}/>
      }
      if evening.blockade is some(blockade) { <Wall blockade={blockade} favorite={favorite}/> }
    } else {
      <Welcome/>
    }
  </section>
}

view Welcome() {
  <hgroup>
    <h2>"You're in the chair"</h2>
    <p>
      "Your friends vote on two dinners at a time. The winner meets the next challenger, and the "
      "last one standing is dinner. Pick a plate, and we'll look for an agenda that crowns it."
    </p>
  </hgroup>
}

view Agenda(agenda: List<Dinner>, favorite: Dinner) {
  <h2>"An agenda that crowns {favorite}"</h2>
  <ol class="agenda">
    for dinner in agenda { <li><Tag dinner={dinner}/></li> }
  </ol>
}
