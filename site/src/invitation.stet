// A party and a pick, written as text for a link.
import codec
import json
import ./party { Party }
import ./ranking { Dinner }
import ./saved { SavedParty, has_good_names }

pub data Invitation { party: Party, favorite: Dinner? }

pub fn Invitation.write(self) -> Text {
  codec.base64_url(json.encode((SavedParty(@party), @favorite)))
}

pub fn Invitation.read(text: Str) -> Invitation? {
  claim if result is some(invitation) { invitation.is_valid() }

  bytes = try codec.from_base64_exact(text, codec.base64_url_safe)
  (saved_party, favorite) = try json.try_decode<(SavedParty, Dinner?)>(try bytes.utf8())
  party = try saved_party.restore()
  if favorite is some(dinner) and not party.menu.has(dinner) { return none }
  Invitation { party, favorite }
}

pub spec fn Invitation.is_valid(self) -> Bool {
  has_good_names(@party) and (@favorite is not some(dinner) or @party.menu.has(dinner))
}

pub proof fn a_link_reads_back(invitation: Invitation) {
  require invitation.is_valid()
  claim Invitation.read(invitation.write()) == invitation
}
