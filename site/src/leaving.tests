// Tests that no form throws away what a player has put in it without asking.
import json
import test_tabs { css }
import ./page_fields { every_field, open_filled_in }

with test_tabs

test "with anything in any field, Escape and Cancel ask first, and only a yes loses it" {
  fields = every_field.filter(one => one.place.has_cancel)
  field = fields[each(0..fields.size)]
  tab = open_filled_in(field)
  entered = tab.value(field.label)
  for is_escape in [true, false] {
    if is_escape { tab.press("escape") } else { tab.click("Cancel") }
    expect tab.is_visible("Throw it away")
    tab.press("escape")
    expect not tab.is_visible("Throw it away") and tab.value(field.label) == entered
  }

  tab.press("escape")
  tab.click("Throw it away")
  expect tab.count(css("dialog")) == 0 and tab.stored(:local, "party") == json.encode(field.party())
}
