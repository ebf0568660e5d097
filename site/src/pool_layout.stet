// Where the plates and the arrows go in the pool, whose center is the origin.
import ./currents { majorities, tiers }
import ./geometry { Curve, Point }
import ./party { Party }
import ./ranking { Dinner }
import ./voting { Vote }

const ring_radius = 208.0
const tail_gap = 44.0
const head_gap = 68.0
const label_gap = 40.0

pub data Seat { key dinner: Dinner, at: Point }

// The curve runs from the vote's winner to its loser.
pub data Arrow { vote: Vote, curve: Curve, label_at: Point, is_in_whirlpool: Bool }

pub data Pool { seats: List<Seat>, arrows: List<Arrow> }

pub fn lay_out(party: Party) -> Pool {
  groups = tiers(party)
  seats = seat_in_a_ring(groups.flat_map(tier => tier))
  seat_spacing = seats[0].at.distance_to(seats[1].at)
  var arrows = List<Arrow>()
  for vote in majorities(party) {
    curve = curve_between(seat_of(seats, vote.winner), seat_of(seats, vote.loser), seat_spacing)
    is_in_whirlpool = groups.any(tier => tier.has(vote.winner) and tier.has(vote.loser))
    label_at = place_label(curve, arrows)
    arrows.push(Arrow { vote, curve, label_at, is_in_whirlpool })
  }

  Pool { seats, arrows }
}

// The seats go clockwise from the top, so a whirlpool's arrows flow round the rim.
fn seat_in_a_ring(dinners: [Dinner]) -> List<Seat> {
  List.filled_by(dinners.size, i => Seat {
    dinner: dinners[i],
    at: Point.polar(ring_radius, 360.0 * F64(i) / F64(dinners.size) - 90.0),
  })
}

fn seat_of(seats: [Seat], dinner: Dinner) -> Point {
  seats.first_where(seat => seat.dinner == dinner)?.at else panic("{dinner} has no seat")
}

// An arrow between neighbors follows the rim. The others bow only a little, so that they're well
// apart where they meet a plate.
fn curve_between(from: Point, to: Point, seat_spacing: F64) -> Curve {
  length = from.distance_to(to)
  bow = length * if length < seat_spacing + 1.0 { 0.26 } else { 0.07 }
  middle = from.part_way_to(to, 0.5)
  control = middle.moved(bow, Point { x: 0.0, y: 0.0 }.angle_to(middle))
  Curve {
    start: from.moved(tail_gap, from.angle_to(control)),
    control,
    end: to.moved(head_gap, to.angle_to(control)),
  }
}

// Picks the spot nearest the middle that's clear of the other labels, or else the clearest one.
fn place_label(curve: Curve, others: [Arrow]) -> Point {
  spots = [0.5, 0.42, 0.58, 0.34, 0.66, 0.26, 0.74, 0.18].map(part => curve.point_at(part))
  spots.min_by(spot => crowding(spot, others)) else panic("there are no spots")
}

fn crowding(spot: Point, others: [Arrow]) -> Int {
  others.sum(other => (label_gap - spot.distance_to(other.label_at)).to_int_clamped(low: 0))
}
