import ./fixtures { AnyParty, party_of }

fn nearest_dinner(pool: Pool, point: Point) -> Dinner? {
  pool.seats.min_by(seat => seat.at.distance_to(point).to_int_clamped())?.dinner
}

test "each arrow leaves its winner and reaches its loser" (any_party: AnyParty) {
  pool = lay_out(any_party.build())
  expect pool.arrows.size * 2 == any_party.dinner_count * (any_party.dinner_count - 1)
  for arrow in pool.arrows {
    expect nearest_dinner(pool, arrow.curve.start) == arrow.vote.winner
    expect nearest_dinner(pool, arrow.curve.end) == arrow.vote.loser
  }
}

test "no score covers another" (any_party: AnyParty) { expect_scores_apart(any_party) }

// With seed 12, a score once dodged an arrowhead by landing on another score.
test "no score covers another in the busiest pools" {
  expect_scores_apart(AnyParty { dinner_count: 7, friend_count: 10, seed: u32(each(0..50)) })
}

// A score is drawn 36 wide and 20 high.
fn expect_scores_apart(any_party: AnyParty) {
  labels = lay_out(any_party.build()).arrows.map(arrow => arrow.label_at)
  for i, label in labels {
    for other in labels[..i] {
      expect (label.x - other.x).abs() >= 36.0 or (label.y - other.y).abs() >= 20.0
    }
  }
}

test "only the arrows that are part of a circle flow" {
  arrows = lay_out(party_of("abcd", ["abcd", "bcad", "cabd"])).arrows
  expect arrows.all(arrow => arrow.is_in_whirlpool == (arrow.vote.loser != "d"))
}
