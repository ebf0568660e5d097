// A party, a pick and an agenda, written as text for a link.
import codec
import json
import ./party { Party }
import ./ranking { Dinner, is_order_of }
import ./saved { SavedParty, has_good_names }
import ./sitting { Sitting }

pub data Invitation { party: Party, favorite: Dinner?, own_agenda: List<Dinner>? = none }

type Parts = (SavedParty, Dinner?, List<Dinner>?)

pub fn Invitation.to(sitting: Sitting) -> Invitation {
  claim result.party == sitting.party
  claim result.favorite == sitting.favorite and result.own_agenda == sitting.own_agenda
  claim if has_good_names(sitting.party) { result.is_valid() }

  Invitation { party: sitting.party, favorite: sitting.favorite, own_agenda: sitting.own_agenda }
}

pub fn Invitation.write(self) -> Text {
  codec.base64_url(json.encode((SavedParty(@party), @favorite, copy @own_agenda)))
}

pub fn Invitation.read(text: Str) -> Invitation? {
  claim if result is some(invitation) { invitation.is_valid() }

  bytes = try codec.from_base64_exact(text, codec.base64_url_safe)
  (saved_party, favorite, own_agenda) = try read_parts(try bytes.utf8())
  party = try saved_party.restore()
  if favorite is some(dinner) and not party.menu.has(dinner) { return none }
  if own_agenda is some(agenda) and not is_order_of(agenda, party.menu) { return none }
  Invitation { party, favorite, own_agenda }
}

// An earlier page's link has no third part.
fn read_parts(text: Str) -> Parts? {
  if json.try_decode<Parts>(text) is some(parts) { return parts }
  (saved_party, favorite) = try json.try_decode<(SavedParty, Dinner?)>(text)
  (saved_party, favorite, none)
}

pub spec fn Invitation.is_valid(self) -> Bool {
  has_good_names(@party)
    and (@favorite is not some(dinner) or @party.menu.has(dinner))
    and (@own_agenda is not some(agenda) or is_order_of(agenda, @party.menu))
}

pub proof fn a_link_reads_back(invitation: Invitation) {
  require invitation.is_valid()
  claim Invitation.read(invitation.write()) == invitation
}
