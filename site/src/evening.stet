// The party that the page is showing, and the dinner that's wanted.
import storage
import extra/undo { History }
import ./meeting { Meeting }
import ./party { Party }
import ./playback
import ./ranking { Dinner, is_order_of }
import ./samples { Sample }
import ./saved { SavedParty }
import ./search { Blockade, Finding, find_agenda }

const first_party = Sample.friday.party()

live slot = storage.slot("party", SavedParty(first_party), on.outside_change: follow_other_tab())

pub var party: Party = @slot.value.restore() else first_party
pub var history = History<Party>.new()
pub var favorite: Dinner? = none

// An order that the person has arranged, which is played in place of the one that was found.
pub var own_agenda: List<Dinner>? = none

// These follow the party, so an agenda can't outlast the rankings that it was found for.
live finding: Finding? = @favorite.map(dinner => find_agenda(@party, dinner))

pub live meeting: Meeting? = match (@own_agenda, @finding) {
  (some(agenda), _) | (none, some(:agenda(agenda))) => Meeting(@party, agenda)
  else => none
}

pub live blockade: Blockade? = match (@own_agenda, @finding) {
  (none, some(:blocked(found))) => found
  else => none
}

pub fn pick(dinner: Dinner) {
  @favorite = dinner
  @own_agenda = none
  playback.rewind()
  if @meeting is not none { playback.play() }

  // On a phone, or from far down the page, the answer would otherwise play out of sight.
  Window.scroll_into_view("chamber")
}

pub fn arrange_agenda(agenda: [Dinner]) {
  @own_agenda = agenda
  playback.rewind()
}

pub fn change_party(make_change: fn(edit Party)) {
  var next = copy @party
  make_change(edit next)
  set_party(next)
}

pub fn set_party(next: Party) {
  if next == @party { return }
  @history.record(copy @party)
  save_party(next)
}

pub fn open_party(next: Party) {
  set_party(next)
  @favorite = none
  @own_agenda = none
  playback.rewind()
}

pub fn undo_change() {
  var earlier = copy @party
  if @history.undo(edit earlier) { save_party(earlier) }
}

pub fn redo_change() {
  var later = copy @party
  if @history.redo(edit later) { save_party(later) }
}

fn save_party(next: Party) {
  show_party(next)
  @slot.set(SavedParty(next))
}

// The history goes, or Undo would erase the other tab's work.
fn follow_other_tab() {
  @history.clear()
  show_party(@slot.value.restore() else first_party)
}

// Every change of party comes through here.
fn show_party(next: Party) {
  if @favorite is some(dinner) and not next.menu.has(dinner) { @favorite = none }
  if @own_agenda is some(agenda) and not is_order_of(agenda, next.menu) { @own_agenda = none }
  @party = next

  // All of a meeting's votes come from the same rankings, so a change starts it over.
  playback.rewind()
}
