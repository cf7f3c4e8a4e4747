// What's in a booking form. The screen edits this, the tab saves it, and the party books it.
import json { Json }
import ./guest { Guest }

const nobody = Guest { name: "", signed: "", unsigned: "" }

pub data BookingForm {
  // The entry as it was when the form was opened, or none for a new guest.
  editing: Guest?,

  // The party's `round_id` at that time. A form that an early version saved doesn't have one.
  round_id: Int?,

  name: Text,
  signed: Text,

  // The note that's being typed. There's none while the entry's own note is left sealed.
  new_note: Text?,
}

pub fn BookingForm.new(editing: Guest?, round_id: Int?) -> BookingForm {
  entry = editing else nobody
  new_note: Text? = if editing is none { "" } else { none }
  BookingForm { editing, round_id, name: entry.name, signed: entry.signed, new_note }
}

// This is empty if the entry's guest has yet to write.
pub fn BookingForm.sealed_note(self) -> Text { (@editing else nobody).unsigned }

// The entry that the form asks for.
pub fn BookingForm.guest(self) -> Guest {
  claim result.name == @name.trim() and result.signed == @signed
  claim match (@new_note, @editing) {
    (some(typed), _) => result.unsigned == typed
    (none, some(entry)) => result.unsigned == entry.unsigned
    (none, none) => result.unsigned == ""
  }

  Guest { name: @name.trim(), signed: @signed, unsigned: @new_note else @sealed_note() }
}

// A new note counts even if it matches the sealed one, or the form would tell who wrote that.
pub fn BookingForm.is_touched(self) -> Bool {
  (@new_note is some(note) and not note.is_empty()) or @guest() != (@editing else nobody)
}

pub BookingForm is Json {
  is_saved = true
  version = 2

  fn upgrade(take old: FormV1) -> BookingForm {
    BookingForm {
      editing: old.editing,
      round_id: if old.round_id == 0 { none } else { old.round_id },
      name: old.typed.name,
      signed: old.typed.signed,
      new_note: if old.is_sealed { none } else { old.typed.unsigned },
    }
  }
}

// A form as earlier versions saved it. While it was sealed, `typed` had a copy of the entry's note.
data FormV1 { editing: Guest?, typed: Guest, is_sealed: Bool, round_id: Int = 0 }
pub FormV1 is Json { removed = ["round"] }
