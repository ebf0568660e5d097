import ./fixtures { AnyParty, every_order, plain_winner }
import ./samples { Sample }

test "the counts agree with trying every agenda" (any_party: AnyParty) {
  expect_plain_counts(any_party.with_dinners_up_to(5).build())
}

test "they agree on the longest menus too, with an even number of friends to make ties" {
  set_time_limit(120s)
  expect_plain_counts(
    AnyParty { dinner_count: each(6, 7), friend_count: 4, seed: u32(each(0..3)) }.build()
  )
}

fn expect_plain_counts(party: Party) {
  winners = every_order(party.menu).map(agenda => plain_winner(party, agenda))
  for standing in standings(party) {
    expect standing.agendas_won == winners.count(winner => winner == standing.dinner)
  }
}

// These figures come from a separate program that ran all 5,040 agendas.
test "the largest menu is counted too" {
  counts = standings(Sample.banquet.party()).map(standing => standing.agendas_won)
  expect counts == [12, 280, 1982, 70, 1260, 1378, 58]
}

test "a long shot has some chance" {
  expect long_shot(Sample.friday.party()) == "Salad"
  expect long_shot(Sample.compromise.party()) == "Dumplings"
}
