// The party that the page is showing, and the dinner that's wanted.
import ./meeting { Meeting }
import ./playback
import ./ranking { Dinner }
import ./samples { Sample }
import ./search { Blockade, Finding, find_agenda }

pub var party = Sample.friday.party()
pub var favorite: Dinner? = none

// An order that the person has arranged, which is played in place of the one that was found.
pub var own_agenda: List<Dinner>? = none

// These follow the party, so an agenda can't outlast the rankings that it was found for.
live finding: Finding? = @favorite.map(dinner => find_agenda(@party, dinner))

pub live meeting: Meeting? = match (@own_agenda, @finding) {
  (some(agenda), _) | (none, some(:agenda(agenda))) => Meeting(@party, agenda)
  else => none
}

pub live blockade: Blockade? = match (@own_agenda, @finding) {
  (none, some(:blocked(found))) => found
  else => none
}

pub fn pick(dinner: Dinner) {
  @favorite = dinner
  @own_agenda = none
  playback.rewind()
  if @meeting is not none { playback.play() }
}

pub fn arrange_agenda(agenda: [Dinner]) {
  @own_agenda = agenda
  playback.rewind()
}
