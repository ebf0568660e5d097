// The sentences that the page builds from its results.
import ./ranking { Dinner }
import ./search { Blockade }
import ./voting { Vote }

pub fn listed(items: [Text]) -> Text {
  if items.size < 2 { return items.join("") }
  "{items[..items.size - 1].join(", ")} and {items[items.size - 1]}"
}

pub fn score(vote: Vote) -> Text { "{vote.for_winner}–{vote.for_loser}" }

pub fn describe_vote(vote: Vote) -> Text { "{vote.winner} beats {describe_loss(vote)}" }

fn describe_loss(vote: Vote) -> Text {
  how = if vote.is_tied() { " by the tie order" } else { "" }
  "{vote.loser} {score(vote)}{how}"
}

pub fn describe_waters(tiers: [List<Dinner>]) -> Text {
  top = tiers[0]
  if top.size == 1 {
    waters = if tiers.any(tier => tier.size > 1) {
      "There's a whirlpool, but"
    } else {
      "Calm water:"
    }

    return "{waters} {top[0]} beats every other dinner, so it wins in any order."
  }

  steps = List.filled_by(top.size, i => "{top[i]} beats {top[(i + 1) % top.size]}")
  who = if tiers.size == 1 { "Any dinner can win." } else { "Only these {top.size} can win." }
  "A whirlpool! {listed(steps)}. {who}"
}

// Follows the name of the dinner that won all these votes.
pub fn describe_wins(votes: [Vote]) -> Text { "beats {listed(votes.map(describe_loss))}" }

pub fn describe_blockade(blockade: Blockade, favorite: Dinner) -> Text {
  allies = blockade.trapped.filter(dinner => dinner != favorite).reversed()
  if allies.is_empty() {
    return "{favorite} loses to every other dinner, so it's out at its first vote."
  }

  "Every dinner on the wall beats {favorite}, and beats {listed(allies)} too. So once one of them "
    + "enters, only another dinner on the wall can knock it out."
}

// This is only for places on a menu, so it needn't know about "21st".
pub fn ordinal(place: Int) -> Text {
  match place {
    1 => "1st"
    2 => "2nd"
    3 => "3rd"
    else => "{place}th"
  }
}
