// Tests that no form throws away what a player has put in it without asking.
import test_tabs { css }
import ./parties { booked, second_round }
import ./players { open_at }

with test_tabs

// Every field of every form, after the clicks that lead to it, and something to put in it.
const fields: List<(List<Text>, Text, Text)> = [
  (["Book a suspect"], "Name", "Eve"),
  (["Book a suspect"], "Signed writing", "my work"),
  (["Book a suspect"], "Unsigned note", "my work"),
  (["Edit Pip"], "Name", "Pippa"),
  (["Edit Pip"], "Signed writing", "my work"),
  (["Edit Pip", "Write a new note"], "Unsigned note", "my work"),
  (["Write Pip's note"], "Unsigned note", "my work"),
  (["Lineup", "Pip's ballot"], "Who wrote note A?", "Lady Ottoline"),
  (["Lineup", "Pip's ballot"], "Who wrote note B?", "Pip"),
  (["Lineup", "Pip's ballot"], "Who wrote note C?", "The Colonel"),
  (["Lineup", "Pip's ballot"], "Who wrote note D?", "Aunt Dot"),
]

test "with anything in any field, Escape and Cancel ask first, and only a yes loses it" {
  set_time_limit(180s)
  (clicks, field, entry) = fields[each(0..fields.size)]
  tab = open_at("Suspects", if clicks == ["Write Pip's note"] { second_round(0) } else { booked() })
  saved = tab.stored(:local, "party")
  for target in clicks { tab.click(target) }
  tab.type(field, entry)
  entered = tab.value(field)
  for is_escape in [true, false] {
    if is_escape { tab.press("escape") } else { tab.click("Cancel") }
    expect tab.is_visible("Throw it away")
    tab.press("escape")
    expect not tab.is_visible("Throw it away") and tab.value(field) == entered
  }

  tab.press("escape")
  tab.click("Throw it away")
  expect tab.count(css("dialog")) == 0 and tab.stored(:local, "party") == saved
}
