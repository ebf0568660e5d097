// Where the friends and the plates stand in each scene.
import ./geometry { Point }
import ./meeting { Meeting, Scene }
import ./party { Party }
import ./ranking { Dinner, ranks_above }

pub const floor_width = 640.0
const middle = floor_width / 2.0
const plate_y = 66.0

pub table Side | x: F64 | outward: F64 {
  left         | 160.0  | -1.0
  right        | 480.0  | 1.0
}

// One of the two dinners in a vote. It has no count until the friends have stopped walking.
pub data Camp { key side: Side, dinner: Dinner, count: Int?, has_won: Bool }

pub data PlateSpot { key dinner: Dinner, at: Point, scale: F64, is_out: Bool = false }

// `choice` is the dinner that the friend is voting for.
pub data FriendSpot { at: Point, scale: F64 = 1.0, choice: Dinner? = none }

pub data Staging {
  plates: List<PlateSpot>,
  friends: List<FriendSpot>,
  camps: List<Camp> = [],
  winner: Dinner? = none,
}

pub fn stage(party: Party, meeting: Meeting, scene: Scene) -> Staging {
  match scene {
    :lobby => stage_lobby(party, meeting.agenda)
    :crossing(round) => stage_vote(party, meeting, round)
    :counted(round) => stage_vote(party, meeting, round, is_counted: true)
    :crowned => stage_crowning(party, meeting.winner)
  }
}

pub fn stage_lobby(party: Party, dinners: [Dinner]) -> Staging {
  Staging { plates: line_up(dinners, 0.85), friends: gather(party) }
}

fn stage_crowning(party: Party, winner: Dinner) -> Staging {
  plate = PlateSpot { dinner: winner, at: Point { x: middle, y: 84.0 }, scale: 1.1 }
  Staging { plates: [plate], friends: gather(party), winner }
}

fn stage_vote(party: Party, meeting: Meeting, round: Int, is_counted: Bool = false) -> Staging {
  vote = meeting.votes[round]
  var staging = Staging {
    plates: line_up(meeting.agenda[round + 2..], 0.4),
    friends: gather(party),
  }

  for side in Side.all {
    dinner = dinner_on(side, meeting, round)
    is_winner = dinner == vote.winner
    (rival, count) = if is_winner {
      (vote.loser, vote.for_winner)
    } else {
      (vote.winner, vote.for_loser)
    }

    staging.camps.push(Camp {
      side,
      dinner,
      count: if is_counted { count } else { none },
      has_won: is_counted and is_winner,
    })

    staging.plates.append(plates_on(side, meeting, round))
    staging.send_supporters(party, side, dinner, rival)
  }

  staging
}

fn Staging.send_supporters(edit self, party: Party, side: Side, dinner: Dinner, rival: Dinner) {
  var supporters = List<Int>()
  for i, friend in party.friends {
    if ranks_above(friend.ranking, dinner, rival) { supporters.push(i) }
  }

  // A crowd of three rows has to be smaller to fit on its rug.
  scale = if supporters.size > 8 { 0.85 } else { 1.0 }
  for place, i in supporters {
    @friends[i] = FriendSpot {
      at: place_in_crowd(place, supporters.size, side.x, 4),
      scale,
      choice: dinner,
    }
  }
}

// A winner keeps its side of the room, and the next challenger takes the loser's.
fn dinner_on(side: Side, meeting: Meeting, round: Int) -> Dinner {
  var dinner = meeting.agenda[Int(side)]
  for earlier, vote in meeting.votes[..round] {
    if vote.loser == dinner { dinner = meeting.agenda[earlier + 2] }
  }

  dinner
}

// The dinner that has just lost is kept for a round, so that it can be seen to slide away.
fn plates_on(side: Side, meeting: Meeting, round: Int) -> List<PlateSpot> {
  plate = PlateSpot {
    dinner: dinner_on(side, meeting, round),
    at: Point { x: side.x, y: plate_y },
    scale: 1.0,
  }

  previous = dinner_on(side, meeting, max(round - 1, 0))
  if previous == plate.dinner { return [plate] }
  exit = Point { x: side.x + side.outward * 220.0, y: plate_y }
  [plate, PlateSpot { dinner: previous, at: exit, scale: 0.6, is_out: true }]
}

fn line_up(dinners: [Dinner], scale: F64) -> List<PlateSpot> {
  List.filled_by(dinners.size, i => PlateSpot {
    dinner: dinners[i],
    at: Point { x: middle + from_center(i, dinners.size) * 100.0 * scale, y: 109.0 - 43.0 * scale },
    scale,
  })
}

// With the whole floor to stand on, the friends can be drawn larger.
fn gather(party: Party) -> List<FriendSpot> {
  (count, scale) = (party.friends.size, 1.3)
  List.filled_by(count, i => FriendSpot { at: place_in_crowd(i, count, middle, 6, scale), scale })
}

fn place_in_crowd(
  place: Int,
  count: Int,
  center_x: F64,
  max_columns: Int,
  scale: F64 = 1.0,
) -> Point {
  rows = count.ceil_div(max_columns)
  columns = count.ceil_div(rows)
  row = place / columns
  in_row = min(columns, count - row * columns)
  Point {
    x: center_x + from_center(place % columns, in_row) * 68.0 * scale,
    y: 260.0 + from_center(row, rows) * if rows > 2 { 68.0 } else { 98.0 },
  }
}

fn from_center(index: Int, count: Int) -> F64 { F64(2 * index + 1 - count) / 2.0 }
