import ./fixtures { dinners, party_of }

test "an invitation reads back, unless it's cut short or its pick isn't on the menu" {
  party = party_of("aé🦑", ["🦑aé"])
  invitation = Invitation { party, favorite: each(none, some("é")) }
  expect Invitation.read(invitation.write()) == invitation
  expect Invitation.read(invitation.write().first_bytes(40)) is none
  expect Invitation.read(Invitation { party, favorite: "z" }.write()) is none
}

test "an agenda reads back, with a pick or without, just if it has each dinner once" {
  invitation = Invitation { party: party_of("abc", ["cab"]), favorite: each(none, some("b")) }
  good = Invitation { ..invitation, own_agenda: dinners("bca") }
  expect Invitation.read(good.write()) == good
  bad = Invitation { ..invitation, own_agenda: dinners(each("", "bc", "bcb", "bcab", "bcaz")) }
  expect Invitation.read(bad.write()) is none
}

test "a link whose agenda can't be read isn't taken for an earlier page's link" {
  start = "[{json.encode(SavedParty(party_of("ab", ["ab"])))},\"a\""
  expect Invitation.read(codec.base64_url("{start}]")) is not none
  expect Invitation.read(codec.base64_url("{start},{each("5", "[0,1]", "null,null")}]")) is none
}

test "an agenda that's far too long is refused at once" {
  are_strangers = each(true, false)
  own_agenda = List.filled_by(200_000, i => if are_strangers { "é{i}" } else { "a" })
  invitation = Invitation { party: party_of("ab", ["ab"]), favorite: none, own_agenda }
  expect Invitation.read(invitation.write()) is none
}
