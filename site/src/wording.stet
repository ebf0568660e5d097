// The sentences that the page builds from its results.
import ./ranking { Dinner }
import ./voting { Vote }

pub fn listed(items: [Text]) -> Text {
  if items.size < 2 { return items.join("") }
  "{items[..items.size - 1].join(", ")} and {items[items.size - 1]}"
}

pub fn score(vote: Vote) -> Text { "{vote.for_winner}–{vote.for_loser}" }

pub fn describe_vote(vote: Vote) -> Text {
  how = if vote.is_tied() { ", by the tie order" } else { "" }
  "{vote.winner} beats {vote.loser} {score(vote)}{how}"
}

pub fn describe_waters(tiers: [List<Dinner>]) -> Text {
  top = tiers[0]
  if top.size == 1 {
    waters = if tiers.any(tier => tier.size > 1) {
      "There's a whirlpool, but"
    } else {
      "Calm water:"
    }

    return "{waters} {top[0]} beats every other dinner, so it wins in any order."
  }

  steps = List.filled_by(top.size, i => "{top[i]} beats {top[(i + 1) % top.size]}")
  who = if tiers.size == 1 { "Any dinner can win." } else { "Only these {top.size} can win." }
  "A whirlpool! {listed(steps)}. {who}"
}
