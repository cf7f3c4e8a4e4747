// Tests that nothing which a player has typed is lost by leaving the page.
import test_tabs { BrowserTab, css, wait }
import ./players { book, open_ann_and_bo, open_own_party }

with test_tabs

test "a half-written note is still in its form after a reload" {
  tab = open_own_party()
  tab.click("Book a suspect")
  tab.type("Unsigned note", "an hour's work")
  tab.reload()
  expect tab.value("Unsigned note") == "an hour's work"
}
