import ./fixtures { AnyParty, dinners, every_order, party_of, plain_winner }

test "a change of rankings swaps the meeting for a wall, and back" {
  var sitting = Sitting(party_of("abc", ["abc", "bca", "cab"]))
  sitting.pick("a")
  sitting.show(:counted(1))
  sitting.set_party(party_of("abc", ["bac"]))
  expect sitting.meeting is none and sitting.scene is :lobby
  expect sitting.blockade == Blockade { blockers: dinners("b"), trapped: dinners("ca") }
  sitting.set_party(party_of("ac", ["ac"]))
  expect sitting.blockade is none and sitting.meeting?.agenda == dinners("ca")
}

test "the pick and the person's order follow a rename and its undoing, and the meeting starts over" {
  party = party_of("abc", ["abc", "bca", "cab"])
  var sitting = Sitting(party)
  sitting.pick("a")
  sitting.arrange(dinners("cab"))
  sitting.show(:counted(1))
  sitting.set_party(party.with_dinner_renamed("a", "z"))
  expect sitting.favorite == "z"
    and sitting.own_agenda == dinners("czb")
    and sitting.scene is :lobby
  sitting.set_party(party)
  expect sitting.favorite == "a" and sitting.own_agenda == dinners("cab")
}

test "in an unrelated party, the pick and the person's order go by their names" {
  party = party_of("abc", ["abc", "bca", "cab"])
  var sitting = Sitting(party)
  sitting.pick("a")
  sitting.arrange(dinners("cab"))
  b_gone = party.with_dinner_renamed("a", "z").with_dinner_renamed("b", "a")
  sitting.set_unrelated_party(b_gone.with_dinner_renamed("z", "b"))
  expect sitting.favorite == "a" and sitting.own_agenda == dinners("cab")
  sitting.set_unrelated_party(b_gone)
  expect sitting.favorite == "a" and sitting.own_agenda is none
  sitting.set_unrelated_party(party.with_dinner_renamed("a", "z"))
  expect sitting.favorite is none
}

type Step = pick(u8) | arrange(u8) | advance | replace(AnyParty)
type Steps = List<Step> where it.size <= 12

test "after any steps, the answer is the one that a plain election gives" (steps: Steps) {
  var party = party_of("abc", ["abc", "bca", "cab"])
  var sitting = Sitting(party)
  for step in steps {
    match step {
      :pick(number) => sitting.pick(party.menu[number % party.menu.size])
      :arrange(number) => {
        orders = every_order(party.menu)
        sitting.arrange(orders[number % orders.size])
      }
      :advance => if sitting.meeting?.after(sitting.scene) is some(next) { sitting.show(next) }
      :replace(any_party) => {
        party = any_party.with_dinners_up_to(4).build()
        sitting.set_party(party)
      }
    }

    winners = every_order(party.menu).map(agenda => plain_winner(party, agenda))
    expected = sitting.own_agenda.map(agenda => plain_winner(party, agenda))
      else winners.first_where(winner => sitting.favorite == winner)
    expect sitting.party == party and sitting.meeting?.winner == expected
    expect (sitting.blockade is not none) == (sitting.favorite is not none and expected is none)
  }
}
