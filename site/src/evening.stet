// The party that the page is showing, and the dinner that's wanted.
import ./meeting { Meeting }
import ./playback
import ./ranking { Dinner }
import ./samples { Sample }
import ./search { Blockade, Finding, find_agenda }

pub var party = Sample.friday.party()
pub var favorite: Dinner? = none

// These follow the party, so an agenda can't outlast the rankings that it was found for.
live finding: Finding? = @favorite.map(dinner => find_agenda(@party, dinner))
live agenda: List<Dinner>? = if @finding is some(:agenda(order)) { order } else { none }
pub live meeting: Meeting? = @agenda.map(order => Meeting(@party, order))
pub live blockade: Blockade? = if @finding is some(:blocked(found)) { found } else { none }

pub fn pick(dinner: Dinner) {
  @favorite = dinner
  playback.rewind()
  if @meeting is not none { playback.play() }
}
