// The party that the page is showing.
import ./samples { Sample }

pub var party = Sample.friday.party()
