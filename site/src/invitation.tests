import ./fixtures { party_of }

test "an invitation reads back, unless it's cut short or its pick isn't on the menu" {
  party = party_of("aé🦑", ["🦑aé"])
  invitation = Invitation { party, favorite: each(none, some("é")) }
  expect Invitation.read(invitation.write()) == invitation
  expect Invitation.read(invitation.write().first_bytes(40)) is none
  expect Invitation.read(Invitation { party, favorite: "z" }.write()) is none
}
