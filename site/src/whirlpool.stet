// The pool, with a plate for each dinner and an arrow for each majority.
import ./dishes { Plate, color_of }
import ./evening
import ./playback
import ./pool_layout { Arrow, Seat, lay_out }
import ./voting { Vote }
import ./wording { describe_vote, describe_waters, score }

const heart = "M0 8C-16-3-5-12 0-4C5-12 16-3 0 8Z"
const no_entry = "M-9-3H9V3H-9Z"

pub view Whirlpool() {
  live pool = lay_out(evening.party)

  <figure>
    <svg class="pool" viewBox="-280 -280 560 560" role="group" aria-label="The majorities">
      <Water is_whirling={@pool.arrows.any(arrow => arrow.is_in_whirlpool)}/>
      for arrow in @pool.arrows key (arrow.vote.winner, arrow.vote.loser) {
        <Current arrow={arrow}/>
      }
      for arrow in @pool.arrows key (arrow.vote.winner, arrow.vote.loser) { <Score arrow={arrow}/> }
      // A plate outlasts a rename, since the press on it may be what accepts the name.
      for seat in @pool.seats key evening.party.id_of(seat.dinner) { <SeatedPlate seat={seat}/> }
    </svg>
    <figcaption>
      <p class="waters">{describe_waters(evening.party)}</p>
      <small class="muted">
        "Each arrow points from the winner of a two-way vote to the loser."
        if @pool.arrows.any(arrow => arrow.vote.is_tied()) { " Dashed ones go by the tie order." }
      </small>
    </figcaption>
  </figure>
}

view Water(is_whirling: Bool) {
  <g class="water" aria-hidden="true">
    <radialGradient id="depths">
      <stop offset="0" stop-color="#04202e"/>
      <stop offset="0.6" stop-color="#0a4257"/>
      <stop offset="1" stop-color="#11647a"/>
    </radialGradient>
    <circle r="278" fill="url(#depths)"/>
    if is_whirling {
      <g class="swirl">
        for turn in 0..360 by 40 {
          <path transform="rotate({turn})" d="M6 0C30-70-30-190-222-160C-50-215 48-80 6 0Z"/>
        }
      </g>
    } else {
      for radius in 40..280 by 55 { <circle class="ripple" r={radius}/> }
    }
  </g>
}

view Current(arrow: Arrow) {
  (start, control, end) = (arrow.curve.start, arrow.curve.control, arrow.curve.end)

  <g
    class="current dish-{color_of(arrow.vote.winner)}"
    class.faded={is_faded(arrow.vote)}
    class.tied={arrow.vote.is_tied()}
    role="img"
    aria-label={describe_vote(arrow.vote)}
  >
    <path class="shaft" d="M{start.x} {start.y}Q{control.x} {control.y} {end.x} {end.y}"/>
    if arrow.is_in_whirlpool {
      <path class="bubbles" d="M{start.x} {start.y}Q{control.x} {control.y} {end.x} {end.y}"/>
    }
    <path
      class="head"
      transform="translate({end.x} {end.y}) rotate({control.angle_to(end)})"
      d="M15 0L-5-9L-1 0L-5 9Z"
    />
  </g>
}

view Score(arrow: Arrow) {
  <g
    class="score dish-{color_of(arrow.vote.winner)}"
    class.faded={is_faded(arrow.vote)}
    transform="translate({arrow.label_at.x} {arrow.label_at.y})"
    aria-hidden="true"
  >
    <rect x="-18" y="-10" width="36" height="20" rx="10"/>
    <text y="5">{score(arrow.vote)}</text>
  </g>
}

view SeatedPlate(seat: Seat) {
  live is_favorite = evening.favorite == seat.dinner
  live is_blocker = evening.blockade is some(blockade) and blockade.blockers.has(seat.dinner)

  <g
    class="seat"
    class.blocker={@is_blocker}
    style.transform="translate({seat.at.x}px, {seat.at.y}px)"
    role="button"
    tabindex="0"
    aria-label="Pick {seat.dinner}"
    aria-pressed={@is_favorite}
    on.click={evening.pick(seat.dinner)}
    on.keydown.enter={evening.pick(seat.dinner, by_keyboard: true)}
    on.keydown.space.prevent={evening.pick(seat.dinner, by_keyboard: true)}
  >
    <circle class="halo" r="52"/>
    <Plate dinner={seat.dinner}/>
    if @is_favorite or @is_blocker {
      // The mark is on the side that faces the rim, where it covers no arrow.
      <g class="mark" transform="translate({seat.at.x / 3.5} {seat.at.y / 3.5})">
        <circle r="14"/>
        <path d={if @is_favorite { heart } else { no_entry }}/>
      </g>
    }
  </g>
}

// After a pick, the arrows that don't explain the answer fade.
fn is_faded(vote: Vote) -> Bool {
  if evening.blockade is some(blockade) {
    return not (blockade.blockers.has(vote.winner) and blockade.trapped.has(vote.loser))
  }

  // A change to the rankings leaves the meeting here, where every arrow that turns should be seen.
  if playback.scene is :lobby and not playback.is_playing { return false }
  if playback.current_vote is some(current) { return vote != current }
  evening.meeting is some(meeting) and not meeting.votes.has(vote)
}
