// Hands a party to the page by a save or a link, and reads back what it has saved.
import codec
import json
import test_tabs { BrowserTab, open_blank_tab }
import ./invitation { Invitation }
import ./party { Party }
import ./ranking { Dinner }
import ./saved { SavedParty }

// This isn't shared with the page, so that the tests notice if its key changes.
const save_key = "party"

pub const missed_notice = "The party had changed in another tab, so your change wasn't made."
pub const damaged_notice = "Your saved party couldn't be read, so here's an example."

pub fn save_in(tab: BrowserTab) -> Text? { tab.stored(:local, save_key) }

pub fn save_set_aside_in(tab: BrowserTab) -> Text? { tab.stored(:local, "{save_key}.unread") }

// Saves as another tab would. A tab that's frozen, or in the back/forward cache, doesn't hear it.
pub fn store_save(tab: BrowserTab, save: Str?, is_heard: Bool = true) {
  tab.store(:local, save_key, save, is_heard: is_heard)
}

pub fn open_with_save(save: Str?, browser: Str = "tab") -> BrowserTab {
  tab = open_blank_tab(browser: browser)
  store_save(tab, save)
  tab.visit("/")
  tab
}

pub fn open_with(party: Party) -> BrowserTab { open_with_save(json.encode(SavedParty(party))) }

// Opens a tab that starts from this one's save, and whose own saves don't reach this one.
pub fn open_unheard_tab(tab: BrowserTab) -> BrowserTab {
  open_with_save(save_in(tab), browser: "other")
}

pub fn link_to(party: Party, favorite: Dinner?, own_agenda: List<Dinner>? = none) -> Text {
  "/#{Invitation { party, favorite, own_agenda }.write()}"
}

// The save needn't be one that the page would write.
pub fn link_to_save(save: Str) -> Text { "/#{codec.base64_url("[{save},null,null]")}" }
