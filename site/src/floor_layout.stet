// Where the friends and the plates stand in each scene.
import ./geometry { Point, from_center }
import ./meeting { Meeting }
import ./party { Party }
import ./ranking { Dinner, ranks_above }
import ./sitting { Sitting }
import ./voting { Vote }

pub const floor_width = 640.0
pub const floor_height = 380.0

// Those who are out wait in a hall, which is drawn below the floor.
pub const hall_height = 100.0
pub const rug_width = 292.0

// At the scale that they're drawn in, neighbors stand at least this far apart.
const spacing = 68.0
pub const name_width = spacing - 4.0

// How many stand abreast. On a rug, a fifth would be over its edge.
const rug_columns = 4
const floor_columns = 6

const middle = floor_width / 2.0
const plate_y = 66.0

pub table Side | x: F64 | outward: F64 {
  left         | 160.0  | -1.0
  right        | 480.0  | 1.0
}

// One of the two dinners in a vote. It has no count until the friends have stopped walking.
pub data Camp { key side: Side, dinner: Dinner, count: Int?, has_won: Bool }

pub data PlateSpot { key dinner: Dinner, at: Point, scale: F64, is_beaten: Bool = false }

// `choice` is the dinner that the friend is voting for.
pub data FriendSpot { at: Point, scale: F64 = 1.0, choice: Dinner? = none }

pub data Staging {
  plates: List<PlateSpot>,
  friends: List<FriendSpot>,
  camps: List<Camp> = [],
  winner: Dinner? = none,
}

pub fn stage(sitting: Sitting) -> Staging {
  claim result.friends.size == sitting.party.friends.size
  claim every i, friend in sitting.party.friends {
    if friend.is_out { result.friends[i].is_out() }
  }

  claim if sitting.current_vote() is some(vote) {
    result.shows(sitting.party, vote, sitting.scene is :counted(_))
  } else {
    result.camps.is_empty() and result.friends.all(spot => spot.choice is none)
  }

  claim if sitting.scene is :crowned {
    result.winner == sitting.meeting?.winner
  } else {
    result.winner is none
  }

  party = sitting.party
  meeting = sitting.meeting else return stage_lobby(party, party.menu)
  match sitting.scene {
    :lobby => stage_lobby(party, meeting.agenda)
    :crossing(round) => stage_vote(party, meeting, round)
    :counted(round) => stage_vote(party, meeting, round, is_counted: true)
    :crowned => stage_crowning(party, meeting.winner)
  }
}

// The vote's two dinners have a side each.
pub spec fn Staging.shows(self, party: Party, vote: Vote, is_counted: Bool) -> Bool {
  @camps is [left, right]
    and left.side is :left
    and right.side is :right
    and vote.is_between(left.dinner, right.dinner)
    and @camps.all(camp => camp.reports(vote, is_counted) and @serves(camp))
    and @friends.size == party.friends.size
    and every i, friend in party.friends {
      if friend.is_out {
        @friends[i].is_out()
      } else if ranks_above(friend.ranking, left.dinner, right.dinner) {
        @friends[i].is_at(:left, left.dinner)
      } else {
        @friends[i].is_at(:right, right.dinner)
      }
    }
}

spec fn Camp.reports(self, vote: Vote, is_counted: Bool) -> Bool {
  if not is_counted { return @count is none and not @has_won }
  @has_won == (@dinner == vote.winner)
    and @count == if @has_won { vote.for_winner } else { vote.for_loser }
}

spec fn Staging.serves(self, camp: Camp) -> Bool {
  @plates.any(
    plate => plate.dinner == camp.dinner and plate.at.x == camp.side.x and not plate.is_beaten
  )
}

// The friend holds up the dinner's sign, and stands between the two edges of that side's rug.
spec fn FriendSpot.is_at(self, side: Side, dinner: Dinner) -> Bool {
  @choice == dinner and (@at.x - side.x).abs() < rug_width / 2.0
}

// The friend is off the floor, and holds up no dinner's sign.
spec fn FriendSpot.is_out(self) -> Bool { @choice is none and @at.y > floor_height }

// The two rugs don't overlap.
claim Side.left.x + rug_width < Side.right.x

fn stage_lobby(party: Party, dinners: [Dinner]) -> Staging {
  Staging { plates: line_up(dinners, 0.85), friends: gather(party) }
}

fn stage_crowning(party: Party, winner: Dinner) -> Staging {
  plate = PlateSpot { dinner: winner, at: Point { x: middle, y: 84.0 }, scale: 1.1 }
  Staging { plates: [plate], friends: gather(party), winner }
}

fn stage_vote(party: Party, meeting: Meeting, round: Int, is_counted: Bool = false) -> Staging {
  proved require meeting.is_held_by(party) and 0 <= round < meeting.votes.size
  claim result.shows(party, meeting.votes[round], is_counted) and result.winner is none

  proof sides_have_the_vote(party, meeting, round)
  vote = meeting.votes[round]
  var staging = Staging {
    plates: line_up(meeting.agenda[round + 2..], 0.4),
    friends: gather(party),
  }

  for side in Side.all {
    dinner = dinner_on(side, meeting, round)
    is_winner = dinner == vote.winner
    (rival, count) = if is_winner {
      (vote.loser, vote.for_winner)
    } else {
      (vote.winner, vote.for_loser)
    }

    staging.camps.push(Camp {
      side,
      dinner,
      count: if is_counted { count } else { none },
      has_won: is_counted and is_winner,
    })

    staging.plates.append(plates_on(side, meeting, round))
    staging.send_supporters(party, side, dinner, rival)
  }

  staging
}

fn Staging.send_supporters(edit self, party: Party, side: Side, dinner: Dinner, rival: Dinner) {
  proved require @friends.size == party.friends.size
  claim identical(self, Staging { ..old self, friends: @friends })
    and @friends.size == party.friends.size
  claim every i, friend in party.friends {
    if friend.votes_for(dinner, rival) {
      @friends[i].is_at(side, dinner)
    } else {
      identical(@friends[i], (old @friends)[i])
    }
  }

  var supporters = List<Int>()
  for i, friend in party.friends {
    invariant every other in 0..party.friends.size {
      supporters.has(other) == (other < i and party.friends[other].votes_for(dinner, rival))
    }

    if friend.votes_for(dinner, rival) { supporters.push(i) }
  }

  // A crowd of three rows has to be smaller to fit on its rug.
  scale = if supporters.size > 8 { 0.85 } else { 1.0 }
  for place, i in supporters {
    invariant every other, spot in old @friends {
      if supporters[..place].has(other) {
        @friends[other].is_at(side, dinner)
      } else {
        identical(@friends[other], spot)
      }
    }

    @friends[i] = FriendSpot {
      at: place_in_crowd(place, supporters.size, side.x, rug_columns),
      scale,
      choice: dinner,
    }
  }
}

// A winner keeps its side of the room, and the next challenger takes the loser's.
fn dinner_on(side: Side, meeting: Meeting, round: Int) -> Dinner {
  var dinner = meeting.agenda[Int(side)]
  for earlier, vote in meeting.votes[..round] {
    if vote.loser == dinner { dinner = meeting.agenda[earlier + 2] }
  }

  dinner
}

proof fn sides_have_the_vote(party: Party, meeting: Meeting, round: Int) {
  require meeting.is_held_by(party) and 0 <= round < meeting.votes.size

  spec vote = meeting.votes[round]
  claim vote.is_between(dinner_on(:left, meeting, round), dinner_on(:right, meeting, round))
  claim vote.is_true_of(party) and meeting.agenda[..round + 2].has(vote.winner)

  if round > 0 { sides_have_the_vote(party, meeting, round - 1) }
}

// The dinner that has just lost is kept for a round, so that it can be seen to slide away.
fn plates_on(side: Side, meeting: Meeting, round: Int) -> List<PlateSpot> {
  plate = PlateSpot {
    dinner: dinner_on(side, meeting, round),
    at: Point { x: side.x, y: plate_y },
    scale: 1.0,
  }

  previous = dinner_on(side, meeting, max(round - 1, 0))
  if previous == plate.dinner { return [plate] }
  exit = Point { x: side.x + side.outward * 220.0, y: plate_y }
  [plate, PlateSpot { dinner: previous, at: exit, scale: 0.6, is_beaten: true }]
}

fn line_up(dinners: [Dinner], scale: F64) -> List<PlateSpot> {
  List.filled_by(dinners.size, i => PlateSpot {
    dinner: dinners[i],
    at: Point { x: middle + from_center(i, dinners.size) * 100.0 * scale, y: 109.0 - 43.0 * scale },
    scale,
  })
}

fn gather(party: Party) -> List<FriendSpot> {
  (friends, voters) = (party.friends, party.voter_count())
  List.filled_by(friends.size, i => {
    place = friends[..i].count(earlier => earlier.is_out == friends[i].is_out)
    if friends[i].is_out {
      spot_in_hall(place, friends.size - voters)
    } else {
      spot_on_floor(place, voters)
    }
  })
}

// With the whole floor to stand on, the friends can be drawn larger.
fn spot_on_floor(place: Int, count: Int) -> FriendSpot {
  scale = 1.3
  FriendSpot { at: place_in_crowd(place, count, middle, floor_columns, scale), scale }
}

// They line up from the door, and a long line has to be smaller to fit.
fn spot_in_hall(place: Int, count: Int) -> FriendSpot {
  scale = if count > 8 { 0.72 } else { 1.0 }
  FriendSpot {
    at: Point { x: 112.0 + F64(place) * spacing * scale, y: floor_height + 56.0 },
    scale,
  }
}

fn place_in_crowd(
  place: Int,
  count: Int,
  center_x: F64,
  max_columns: Int,
  scale: F64 = 1.0,
) -> Point {
  // A side's crowd stays on its rug. A wider one has the whole floor, and so has no edge to keep
  // to.
  claim if 0 <= place < count
      and max_columns == rug_columns
      and scale == 1.0
      and 0.0 <= center_x <= floor_width {
    (result.x - center_x).abs() < rug_width / 2.0
  }

  rows = count.ceil_div(max_columns)
  columns = count.ceil_div(rows)
  row = place / columns
  in_row = min(columns, count - row * columns)
  prove if 0 <= place < count and max_columns == rug_columns {
    0 <= place % columns < in_row <= rug_columns
  }

  Point {
    x: center_x + from_center(place % columns, in_row) * spacing * scale,
    y: 260.0 + from_center(row, rows) * if rows > 2 { 68.0 } else { 98.0 },
  }
}
