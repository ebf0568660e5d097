// Where the plates and the arrows go in the pool, whose center is the origin.
import ./currents { are_the_majorities, majorities, tiers }
import ./geometry { Curve, Point }
import ./party { Party }
import ./ranking { Dinner }
import ./voting { Vote }

const ring_radius = 208.0
const tail_gap = 44.0
const head_gap = 68.0

// The room that a label wants, with its margin.
const label_width = 42.0
const label_height = 27.0

pub data Seat { key dinner: Dinner, at: Point }

// The curve runs from the vote's winner to its loser.
pub data Arrow { vote: Vote, curve: Curve, label_at: Point, is_in_whirlpool: Bool }

pub data Pool { seats: List<Seat>, arrows: List<Arrow> }

pub fn lay_out(party: Party) -> Pool {
  claim are_the_majorities(party, result.arrows.map(arrow => arrow.vote))
  claim every dinner in party.menu { result.seats.any(seat => seat.dinner == dinner) }

  groups = tiers(party)
  seats = seat_in_a_ring(groups.flat_map(tier => tier))
  votes = majorities(party)
  curves = votes.map(vote => curve_for(vote, seats))
  var arrows = List<Arrow>()
  for i, vote in votes {
    invariant arrows.map(arrow => arrow.vote) == votes[..i]

    curve = curves[i]
    is_in_whirlpool = groups.any(tier => tier.has(vote.winner) and tier.has(vote.loser))
    other_heads = curves.filter(other => other != curve).map(other => other.end)
    label_at = place_label(curve, arrows.map(arrow => arrow.label_at), other_heads)
    arrows.push(Arrow { vote, curve, label_at, is_in_whirlpool })
  }

  Pool { seats, arrows }
}

// The seats go clockwise from the top, so a whirlpool's arrows flow round the rim.
fn seat_in_a_ring(dinners: [Dinner]) -> List<Seat> {
  List.filled_by(dinners.size, i => Seat {
    dinner: dinners[i],
    at: Point.polar(ring_radius, 360.0 * F64(i) / F64(dinners.size) - 90.0),
  })
}

fn seat_of(seats: [Seat], dinner: Dinner) -> Point {
  seats.first_where(seat => seat.dinner == dinner)?.at else panic("{dinner} has no seat")
}

// An arrow between neighbors follows the rim. The others bow a little inward, to keep clear of
// the plates that they pass.
fn curve_for(vote: Vote, seats: [Seat]) -> Curve {
  (from, to) = (seat_of(seats, vote.winner), seat_of(seats, vote.loser))
  length = from.distance_to(to)
  are_neighbors = length < seats[0].at.distance_to(seats[1].at) + 1.0
  bow = length * if are_neighbors { 0.26 } else { -0.04 }
  middle = from.part_way_to(to, 0.5)
  control = middle.moved(bow, Point { x: 0.0, y: 0.0 }.angle_to(middle))
  Curve {
    start: from.moved(tail_gap, from.angle_to(control)),
    control,
    end: to.moved(head_gap, to.angle_to(control)),
  }
}

// Picks the spot nearest the middle that's clear of the other labels, and if it can, of arrowheads.
fn place_label(curve: Curve, labels: [Point], heads: [Point]) -> Point {
  steps = List.filled_by(19, i => i - 9).sorted_by(step => step.abs())
  spots = steps.map(step => curve.point_at(0.5 + 0.04 * F64(step)))
  spots.min_by(spot => (crowding(spot, labels), crowding(spot, heads)))
    else panic("there are no spots")
}

fn crowding(spot: Point, obstacles: [Point]) -> Int {
  obstacles.sum(obstacle => {
    across = label_width - (spot.x - obstacle.x).abs()
    down = label_height - (spot.y - obstacle.y).abs()
    min(across, down).to_int_clamped(low: 0)
  })
}
