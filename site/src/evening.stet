// The party that the page is showing, and the dinner that's wanted.
import storage
import extra/undo { History }
import widgets/toasts
import ./invitation { Invitation }
import ./meeting { Meeting, Scene }
import ./party { Party }
import ./playback
import ./ranking { Dinner }
import ./samples { Sample }
import ./saved { SavedParty, has_good_names }
import ./scrolling
import ./search { Blockade }
import ./sitting { Sitting }
import ./way { Way }

const first_party = Sample.friday.party()

live slot = storage.slot(
  "party",
  SavedParty(first_party),
  from_text: SavedParty.read,
  on.outside_change: follow_other_tab(),
)

pub var sitting = first_sitting()
pub var history = History<Party>.new()
var shown_save = copy @slot.value

// A view that reads one of these isn't drawn again when another part of the sitting changes.
pub live party: Party = @sitting.party
pub live favorite: Dinner? = @sitting.favorite
pub live own_agenda: List<Dinner>? = @sitting.own_agenda
pub live meeting: Meeting? = @sitting.meeting
pub live blockade: Blockade? = @sitting.blockade
pub live way: Way? = @sitting.way

fn first_sitting() -> Sitting { Sitting(saved_party()) }

fn saved_party() -> Party {
  @slot.value.restore() else panic("the slot took a damaged save")
}

task report_damaged_save {
  if @slot.is_unreadable {
    toasts.show("Your saved party couldn't be read, so here's an example.", kind: :warning)
  }
}

pub fn pick(dinner: Dinner, by_keyboard: Bool = false) {
  @sitting.pick(dinner)
  play_answer(by_keyboard)
}

fn play_answer(by_keyboard: Bool = false) {
  if @meeting is none { playback.pause() } else { playback.play() }
  scrolling.show_answer(by_keyboard)
}

pub fn arrange_agenda(agenda: [Dinner]) {
  @sitting.arrange(agenda)
  playback.pause()
}

pub fn show_scene(scene: Scene) { @sitting.show(scene) }

pub fn change_party(make_change: fn(edit Party)) {
  var next = copy @party
  make_change(edit next)
  set_party(next)
}

pub fn set_party(next: Party) {
  if next == @party { return }
  @history.record(copy @party)
  save_party(next)
}

// Tabs can't agree on a counter, so this is drawn. It's never `no_origin`.
fn new_number() -> u32 { u32(1 + Random.below(u32.max_value())) }

pub fn add_dinner(dinner: Dinner) { set_party(@party.with_dinner(dinner, new_number())) }

pub fn open_party(invitation: Invitation) {
  if not @party.looks_like(invitation.party) {
    set_party(invitation.party.with_origin(new_number()))
  }

  @sitting.pick(none)
  playback.pause()
  if not @party.looks_like(invitation.party) { return }
  @sitting.pick(invitation.favorite)
  if invitation.own_agenda is some(agenda) { @sitting.arrange(agenda) }
  if @favorite is not none or @own_agenda is not none { play_answer() }
}

pub fn open_way(by_keyboard: Bool) {
  opened = copy (@way else return).opened
  set_party(opened)

  // If this tab had missed a save, it now shows another tab's work instead.
  if @party == opened { play_answer(by_keyboard) }
}

pub fn undo_change() {
  var earlier = copy @party
  if @history.undo(edit earlier) { save_party(earlier) }
}

pub fn redo_change() {
  var later = copy @party
  if @history.redo(edit later) { save_party(later) }
}

fn save_party(next: Party) {
  // A save with a bad name wouldn't read back, and the whole party would be lost at a reload.
  require has_good_names(next)

  // A tab that was frozen may have missed a save, which it mustn't write over.
  seen = copy @slot.value
  save = seen.next(next, new_number())
  was_up_to_date = @slot.change(newest => {
    if newest != seen { return false }
    newest = save
    true
  })

  if was_up_to_date {
    @shown_save = @slot.value
    show_party(next)
  } else {
    follow_other_tab()
    toasts.show("The party had changed in another tab, so your change wasn't made.", kind: :warning)
  }
}

// The history goes, or Undo would erase the other tab's work.
fn follow_other_tab() {
  @history.clear()
  if @slot.value.comes_from(@shown_save) {
    show_party(saved_party())
  } else {
    show_unrelated_party(saved_party())
  }

  @shown_save = @slot.value
}

fn show_party(next: Party) {
  @sitting.set_party(next)
  playback.pause()
}

fn show_unrelated_party(next: Party) {
  @sitting.set_unrelated_party(next)
  playback.pause()
}
