// Undo and Redo of this tab's changes to the party.
import extra/undo { History }
import ./evening
import ./party { Party }
import ./saving

pub var history = History<Party>.new()

// Makes the party that's on show the one that Undo goes back to.
pub fn record_party() { @history.record(copy evening.party) }

pub fn forget_changes() { @history.clear() }

pub fn undo_change() {
  var earlier = copy evening.party
  if @history.undo(edit earlier) { saving.save_party(earlier) }
}

pub fn redo_change() {
  var later = copy evening.party
  if @history.redo(edit later) { saving.save_party(later) }
}
