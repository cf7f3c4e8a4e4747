// What a player does in a tab, for the page tests. What the tab then shows is in readouts.tests.
import json
import test_tabs { BrowserTab, open_tab, wait }
import ./exhibit { letter }
import ./party { Party }
import ./writers { prose }

pub fn open_own_party() -> BrowserTab {
  tab = open_tab("/")
  tab.click("Your party")
  tab
}

// Saves this party, and opens it at that screen. Tabs share their storage unless `browser` differs.
pub fn open_at(screen: Str, party: Party, browser: Str = "tab") -> BrowserTab {
  tab = open_tab("/", browser: browser)
  tab.store(:local, "party", json.encode(party))
  tab.click("Your party")
  tab.click(screen)
  tab
}

// Ann is fond of "the", and Bo of "but", in their notes as in their signed writing.
pub fn open_ann_and_bo() -> BrowserTab {
  tab = open_own_party()
  book(tab, "Ann", prose("the", "ann", 300), prose("the", "secret", 80))
  book(tab, "Bo", prose("but", "bo", 300), prose("but", "hidden", 80))
  tab
}

pub fn book(tab: BrowserTab, name: Str, signed: Str, unsigned: Str) {
  tab.click("Book a suspect")
  tab.type("Name", name)
  tab.paste("Signed writing", signed)
  tab.paste("Unsigned note", unsigned)
  tab.click("Take the print")
}

pub fn write_note(tab: BrowserTab, name: Str, text: Str) {
  tab.click("Write {name}'s note")
  tab.type("Unsigned note", text)
  tab.click("Seal the note")
}

// `answers` has a name, or nothing, for each note in turn.
pub fn fill_ballot(tab: BrowserTab, voter: Str, answers: [Str]) {
  tab.click("{voter}'s ballot")
  for number, name in answers {
    if not name.is_empty() { tab.type("Who wrote note {letter(number)}?", name) }
  }
}

pub fn run_print(tab: BrowserTab) {
  tab.click("Run the print")
  tab.click("Skip ahead")
}

pub fn forge(tab: BrowserTab, text: Str) {
  tab.click("Forgery")
  tab.type("Your forgery", "")
  tab.paste("Your forgery", text)
  wait(1s)
}
