// The party that the page is showing, the dinner that's wanted, and the answer.
import ./meeting { Meeting, Scene }
import ./party { Party }
import ./playback
import ./ranking { Dinner }
import ./saving
import ./scrolling
import ./search { Blockade }
import ./sitting { Sitting }
import ./way { Way }

pub var sitting = first_sitting()

// A view that reads one of these isn't drawn again when another part of the sitting changes.
pub live party: Party = @sitting.party
pub live favorite: Dinner? = @sitting.favorite
pub live own_agenda: List<Dinner>? = @sitting.own_agenda
pub live meeting: Meeting? = @sitting.meeting
pub live blockade: Blockade? = @sitting.blockade
pub live way: Way? = @sitting.way

fn first_sitting() -> Sitting { Sitting(saving.saved_party()) }

pub fn pick(dinner: Dinner, by_keyboard: Bool = false) {
  @sitting.pick(dinner)
  play_answer(by_keyboard)
}

// Replaces both the pick and the person's own agenda, as a link does.
pub fn start_over(favorite: Dinner?, own_agenda: List<Dinner>?) {
  @sitting.pick(favorite)
  if own_agenda is some(agenda) { @sitting.arrange(agenda) }
  playback.pause()
  if favorite is not none or own_agenda is not none { play_answer() }
}

pub fn play_answer(by_keyboard: Bool = false) {
  if @meeting is none { playback.pause() } else { playback.play() }
  scrolling.show_answer(by_keyboard)
}

pub fn arrange_agenda(agenda: [Dinner]) {
  @sitting.arrange(agenda)
  playback.pause()
}

pub fn show_scene(scene: Scene) { @sitting.show(scene) }

// These two only show a party that has been saved. To change the party, see changes.stet.
pub fn show_party(next: Party) {
  @sitting.set_party(next)
  playback.pause()
}

pub fn show_unrelated_party(next: Party) {
  @sitting.set_unrelated_party(next)
  playback.pause()
}
