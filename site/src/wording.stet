// The sentences that the page builds from its results.
import ./agenda { beats_all_others, can_win, wins_in_any_order }
import ./currents { tiers, the_top_tier_wins }
import ./names { isolated }
import ./party { Party }
import ./ranking { Dinner }
import ./search { Blockade }
import ./voting { Vote }
import ./way { Way }

pub fn listed(items: [Text]) -> Text {
  if items.size < 2 { return items.join("") }
  "{items[..items.size - 1].join(", ")} and {items[items.size - 1]}"
}

pub fn score(vote: Vote) -> Text { "{vote.for_winner}–{vote.for_loser}" }

pub fn describe_vote(vote: Vote) -> Text { "{isolated(vote.winner)} beats {describe_loss(vote)}" }

fn describe_loss(vote: Vote) -> Text {
  how = if vote.is_tied() { " by the tie order" } else { "" }
  "{isolated(vote.loser)} {score(vote)}{how}"
}

pub fn describe_room(party: Party) -> Text {
  verb = if party.voter_count() == 1 { "is" } else { "are" }
  "{party.voter_count()} of {party.friends.size} {verb} in the room."
}

pub fn describe_waters(party: Party) -> Text {
  spec winners = party.menu.count(dinner => can_win(party, dinner))
  claim if winners == party.menu.size {
    result.ends_with("Any dinner can win.")
  } else if winners > 1 {
    result.ends_with("Only these {winners} can win.")
  } else {
    any dinner in party.menu {
      beats_all_others(party, dinner)
        and wins_in_any_order(party, dinner)
        and result.ends_with(
          "{isolated(dinner)} beats every other dinner, so it wins in any order."
        )
    }
  }

  groups = tiers(party)
  proof the_top_tier_wins(party, groups)
  describe_tiers(groups)
}

fn describe_tiers(groups: [List<Dinner>]) -> Text {
  top = groups[0]
  if top.size == 1 {
    waters = if groups.any(tier => tier.size > 1) {
      "There's a whirlpool, but"
    } else {
      "Calm water:"
    }

    return "{waters} {isolated(top[0])} beats every other dinner, so it wins in any order."
  }

  steps =
    List.filled_by(top.size, i => "{isolated(top[i])} beats {isolated(top[(i + 1) % top.size])}")
  who = if groups.size == 1 { "Any dinner can win." } else { "Only these {top.size} can win." }
  "A whirlpool! {listed(steps)}. {who}"
}

// Follows the name of the dinner that won all these votes.
pub fn describe_wins(votes: [Vote]) -> Text { "beats {listed(votes.map(describe_loss))}" }

pub fn describe_blockade(blockade: Blockade, favorite: Dinner) -> Text {
  allies = blockade.trapped.filter(dinner => dinner != favorite).reversed().map(isolated)
  if allies.is_empty() {
    return "{isolated(favorite)} loses to every other dinner, so it's out at its first vote."
  }

  "Every dinner on the wall beats {isolated(favorite)}, and beats {listed(allies)} too. "
    + "So once one of them enters, only another dinner on the wall can knock it out."
}

pub fn describe_movers(way: Way) -> Text {
  movers = way.movers.map(card => copy way.opened.friends[card])
  if movers.is_empty() { return "Nobody moves." }
  var sentences = List<Text>()
  for (is_out, one, many) in [(true, "steps out", "step out"), (false, "comes back", "come back")] {
    group = movers.filter(friend => friend.is_out == is_out).map(friend => isolated(friend.name))
    if group.is_empty() { continue }
    sentences.push("{listed(group)} {if group.size == 1 { one } else { many }}.")
  }

  sentences.join(" ")
}

// This is only for places on a menu, so it needn't know about "21st".
pub fn ordinal(place: Int) -> Text {
  match place {
    1 => "1st"
    2 => "2nd"
    3 => "3rd"
    else => "{place}th"
  }
}
