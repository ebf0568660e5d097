// The panel that answers a pick, with an agenda or with the reason that there's none.
import icons { Icon }
import ./dinner_list { DinnerList }
import ./evening
import ./floor { Floor }
import ./floor_layout { stage }
import ./meeting { Meeting }
import ./names { isolated }
import ./odds { long_shot }
import ./playback
import ./proceedings { Proceedings }
import ./ranking { Dinner }
import ./scrolling { is_by_keyboard }
import ./wall { Wall }

pub view Chamber() {
  <section id="chamber" class="panel" tabindex="-1">
    if evening.blockade is some(blockade) and evening.favorite is some(favorite) {
      <Wall blockade={blockade} favorite={favorite} way={evening.way}/>
    } else if evening.meeting is some(meeting) {
      <Agenda meeting={meeting}/>
      <Floor staging={stage(evening.sitting)}/>
      <Proceedings meeting={meeting}/>
    } else {
      <Welcome/>
    }
  </section>
}

view Welcome() {
  live suggestion = long_shot(evening.party)

  <hgroup>
    <h2>"You're in the chair"</h2>
    <p>
      "Your friends vote on two dinners at a time. The winner meets the next challenger, and the "
      "last one standing is dinner. Pick a plate, and we'll look for an agenda that crowns it."
    </p>
  </hgroup>
  <Floor staging={stage(evening.sitting)} can_pick/>
  <button class="primary suggestion" on.click={pick_by_button(@suggestion, event)}>
    <Icon name={icons.crown}/>"Make {isolated(@suggestion)} win"
  </button>
}

view Agenda(meeting: Meeting) {
  live is_own = evening.own_agenda is not none

  <header>
    <hgroup>
      <h2 id="answer" tabindex="-1">
        if @is_own {
          "Your agenda crowns {isolated(meeting.winner)}"
        } else {
          "An agenda that crowns {isolated(meeting.winner)}"
        }
      </h2>
      <p>"The first two meet, and each winner faces the next. Drag to try your own order."</p>
    </hgroup>
    if @is_own and evening.favorite is some(favorite) {
      <button class="small back" on.click={pick_by_button(favorite, event)}>
        "Back to {isolated(favorite)}"
      </button>
    }
  </header>
  <div class="agenda">
    <DinnerList
      dinners={meeting.agenda}
      label="the agenda"
      on.reorder={evening.arrange_agenda(value)}
    />
  </div>
}

fn pick_by_button(dinner: Dinner, click: PointerEvent) {
  evening.pick(dinner, by_keyboard: is_by_keyboard(click))
}
