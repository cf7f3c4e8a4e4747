// Every field that a player can fill in, for the tests that nothing in one is lost.
import test_tabs { BrowserTab }
import ./parties { booked, second_round }
import ./party { Party }
import ./players { open_at }

// The forgery bench isn't a form, so it has no Cancel. A half-filled ballot is never saved.
pub table Place | has_cancel: Bool | survives_reload: Bool {
  booking       | true             | true
  new_note      | true             | true
  ballot        | true             | false
  forgery       | false            | true
}

// `clicks` lead to the field from the first screen, and `entry` is something to put in it.
pub data Field { place: Place, clicks: List<Text>, label: Text, entry: Text }

const rows: List<(Place, List<Text>, Text, Text)> = [
  (:booking, ["Book a suspect"], "Name", "Eve"),
  (:booking, ["Book a suspect"], "Signed writing", "an hour's work"),
  (:booking, ["Book a suspect"], "Unsigned note", "an hour's work"),
  (:booking, ["Edit Pip"], "Name", "Pippa"),
  (:booking, ["Edit Pip"], "Signed writing", "an hour's work"),
  (:booking, ["Edit Pip", "Write a new note"], "Unsigned note", "an hour's work"),
  (:new_note, ["Write Pip's note"], "Unsigned note", "an hour's work"),
  (:ballot, ["Lineup", "Pip's ballot"], "Who wrote note A?", "Lady Ottoline"),
  (:ballot, ["Lineup", "Pip's ballot"], "Who wrote note B?", "Pip"),
  (:ballot, ["Lineup", "Pip's ballot"], "Who wrote note C?", "The Colonel"),
  (:ballot, ["Lineup", "Pip's ballot"], "Who wrote note D?", "Aunt Dot"),
  (:forgery, ["Forgery"], "Your forgery", "an hour's work"),
]

pub const every_field: List<Field> =
  rows.map(((place, clicks, label, entry)) => Field { place, clicks, label, entry })

// A party in which the field can be reached.
pub fn Field.party(self) -> Party {
  if @place == :new_note { second_round(0) } else { booked() }
}

pub fn open_filled_in(field: Field) -> BrowserTab {
  tab = open_at("Suspects", field.party())
  for target in field.clicks { tab.click(target) }
  tab.type(field.label, field.entry)
  tab
}
