// The changes that a person makes to the party. Each is saved, and is one step to undo.
import ./evening
import ./invitation { Invitation }
import ./party { Party }
import ./ranking { Dinner }
import ./saving
import ./undoing

pub fn set_party(next: Party) {
  if next == evening.party { return }
  undoing.record_party()
  saving.save_party(next)
}

pub fn change_party(make_change: fn(edit Party)) {
  var next = copy evening.party
  make_change(edit next)
  set_party(next)
}

// Tabs can't agree on a counter, so an origin is drawn. It's never `no_origin`.
fn new_origin() -> u32 { u32(1 + Random.below(u32.max_value())) }

pub fn add_dinner(dinner: Dinner) { set_party(evening.party.with_dinner(dinner, new_origin())) }

pub fn open_party(invitation: Invitation) {
  if not evening.party.looks_like(invitation.party) {
    set_party(invitation.party.with_origin(new_origin()))
  }

  if evening.party.looks_like(invitation.party) {
    evening.start_over(invitation.favorite, invitation.own_agenda)
  } else {
    evening.start_over(none, none)
  }
}

pub fn open_way(by_keyboard: Bool) {
  opened = copy (evening.way else return).opened
  set_party(opened)

  // If this tab had missed a save, it now shows another tab's work instead.
  if evening.party == opened { evening.play_answer(by_keyboard) }
}
