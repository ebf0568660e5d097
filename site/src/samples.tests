import ./currents { majorities, tiers }

test "each sample has the shape that it's there to show" {
  sizes = Sample.all.map(sample => tiers(sample.party()).map(tier => tier.size))
  expect sizes == [[5], [3], [3, 1, 1, 1], [1, 1, 1, 1], [4], [7]]
  expect majorities(Sample.ties.party()).count(vote => vote.is_tied()) == 4
  expect Sample.compromise.party().friends.all(friend => friend.ranking[1] == "Dumplings")
}
