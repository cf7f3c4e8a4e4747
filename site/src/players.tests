// Steps that the page tests share.
import test_tabs { BrowserTab, open_tab }
import ./writers { prose }

pub fn book(tab: BrowserTab, name: Str, signed: Str, unsigned: Str) {
  tab.click("Book a suspect")
  tab.type("Name", name)
  tab.paste("Signed writing", signed)
  tab.paste("Unsigned note", unsigned)
  tab.click("Take the print")
}

pub fn open_own_party() -> BrowserTab {
  tab = open_tab("/")
  tab.click("Your party")
  tab
}

// Ann is fond of "the", and Bo of "but", in their notes as in their signed writing.
pub fn open_ann_and_bo() -> BrowserTab {
  tab = open_own_party()
  book(tab, "Ann", prose("the", "ann", 300), prose("the", "secret", 80))
  book(tab, "Bo", prose("but", "bo", 300), prose("but", "hidden", 80))
  tab
}

pub fn run_print(tab: BrowserTab) {
  tab.click("Run the print")
  tab.click("Skip ahead")
}
