// Keeps the party in the browser, and catches up with what other tabs save there.
import storage
import widgets/toasts
import ./evening
import ./party { Party }
import ./samples { Sample }
import ./saved { SavedParty, has_good_names }
import ./undoing

const first_party = Sample.friday.party()

live slot = storage.slot(
  "party",
  SavedParty(first_party),
  from_text: SavedParty.read,
  on.outside_change: follow_other_tab(),
)

var shown_save = copy @slot.value

pub fn saved_party() -> Party {
  @slot.value.restore() else panic("the slot took a damaged save")
}

task report_damaged_save {
  if @slot.is_unreadable {
    toasts.show("Your saved party couldn't be read, so here's an example.", kind: :warning)
  }
}

// What the page shows after a change. A tab that has missed a save shows that save instead, but the
// other tab may have made the same change. `lookalike` is a party that looks as wanted, whose
// dinners arrived at another time.
pub type Outcome = as_wanted | lookalike | something_else

// Saves the party and shows it. A tab that was frozen may have missed a save, which it mustn't
// write over, so it shows that one instead.
pub fn save_party(next: Party) -> ignorable Outcome {
  // A save with a bad name wouldn't read back, and the whole party would be lost at a reload.
  require has_good_names(next)

  seen = copy @slot.value
  save = seen.next(next, new_series_number())
  was_up_to_date = @slot.change(newest => {
    if newest != seen { return false }
    newest = save
    true
  })

  if was_up_to_date {
    @shown_save = @slot.value
    evening.show_party(next)
    return :as_wanted
  }

  follow_other_tab()
  toasts.show("The party had changed in another tab, so your change wasn't made.", kind: :warning)
  if evening.party == next { return :as_wanted }
  if evening.party.looks_like(next) { :lookalike } else { :something_else }
}

// Two tabs may each begin a series from the same save, and only this tells those series apart.
fn new_series_number() -> u32 { u32(Random.below(1 << 32)) }

pub fn follow_other_tab() {
  // Otherwise Undo would erase the other tab's work.
  undoing.forget_changes()

  if @slot.value.comes_from(@shown_save) {
    evening.show_party(saved_party())
  } else {
    evening.show_unrelated_party(saved_party())
  }

  @shown_save = @slot.value
}
