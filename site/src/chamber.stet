// The panel that answers a pick, with an agenda or with the reason that there's none.
import ./dishes { Tag }
import ./evening
import ./floor { Floor }
import ./floor_layout { stage, stage_lobby }
import ./meeting { Meeting }
import ./playback
import ./proceedings { Proceedings }
import ./wall { Wall }

pub view Chamber() {
  <section id="chamber" class="panel" tabindex="-1">
    if evening.blockade is some(blockade) and evening.favorite is some(favorite) {
      <Wall blockade={blockade} favorite={favorite}/>
    } else if evening.meeting is some(meeting) {
      <Agenda meeting={meeting}/>
      <Floor staging={stage(evening.party, meeting, playback.scene)}/>
      <Proceedings meeting={meeting}/>
    } else {
      <Welcome/>
    }
  </section>
}

view Welcome() {
  <hgroup>
    <h2>"You're in the chair"</h2>
    <p>
      "Your friends vote on two dinners at a time. The winner meets the next challenger, and the "
      "last one standing is dinner. Pick a plate, and we'll look for an agenda that crowns it."
    </p>
  </hgroup>
  <Floor staging={stage_lobby(evening.party, evening.party.menu)}/>
}

view Agenda(meeting: Meeting) {
  <h2>"An agenda that crowns {meeting.winner}"</h2>
  <ol class="agenda">
    for dinner in meeting.agenda { <li><Tag dinner={dinner}/></li> }
  </ol>
}
