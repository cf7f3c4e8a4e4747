// Tests that nothing which a player has typed is lost by leaving the page.
import test_tabs { BrowserTab, css, wait }
import ./page_fields { every_field, open_filled_in }
import ./players { book, open_own_party }

with test_tabs

test "a half-written note is still in its form after a reload" {
  tab = open_own_party()
  tab.click("Book a suspect")
  tab.type("Unsigned note", "an hour's work")
  tab.reload()
  expect tab.value("Unsigned note") == "an hour's work"
}

fn open_pair() -> BrowserTab {
  tab = open_own_party()
  book(tab, "Ann", "the end", "sealed words")
  book(tab, "Bo", "but why", "it was me")
  tab
}

test "with typing in any field, the browser asks before leaving, and a reload changes nothing" {
  fields = every_field.filter(one => one.place.survives_reload)
  field = fields[each(0..fields.size)]
  tab = open_filled_in(field)
  wait(1s)
  before = tab.screen()
  tab.reload()
  if field.place == :forgery { tab.click("Forgery") }
  wait(1s)
  expect tab.browser_messages() == ["Leave site?"]
  expect tab.value(field.label) == field.entry and tab.screen() == before
}

test "the browser asks before leaving a party that it couldn't save" {
  tab = open_pair()
  tab.set_storage_full(true)
  book(tab, "Cy", "and so", "not I")
  tab.reload()
  expect tab.browser_messages() == ["Leave site?"]
}

test "a form that was saved or thrown away doesn't come back, and nothing is asked" {
  tab = open_pair()
  tab.click("Edit Ann")
  tab.type("Name", "Annie")
  ending: List<Text> = if each(true, false) {
    ["Take the print"]
  } else {
    ["Cancel", "Throw it away"]
  }

  for target in ending { tab.click(target) }
  tab.reload()
  expect tab.count(css(".booking")) == 0 and tab.browser_messages() == []
}

test "a form still closes, and the next is blank, if storage fills up while it's open" {
  tab = open_own_party()
  tab.click("Book a suspect")
  tab.type("Unsigned note", "sealed words")
  tab.set_storage_full(true)
  tab.type("Name", "Ann")
  tab.type("Signed writing", "the end")
  tab.click("Take the print")
  expect tab.count(css(".booking")) == 0 and tab.texts(css(".suspect strong")) == ["Ann"]
  tab.click("Book a suspect")
  expect tab.value("Unsigned note") == ""
}
