// Writing that's still being typed. It's kept in the tab's own storage, since a phone may drop the
// page without asking while its owner goes to copy an email.
import json { Json }
import storage
import ./guest { Guest }
import ./party { Party, no_round }
import ./verdict { Seat }

const nobody = Guest { name: "", signed: "", unsigned: "" }

// What a booking form holds. `editing` is the entry that it was opened on, or none for a new one,
// and `round_id` is the party's at that time. A form that an earlier version saved has no id.
pub data Form { editing: Guest?, typed: Guest, is_sealed: Bool, round_id: Int = no_round }
pub Form is Json { removed = ["round"] }

pub fn Form.new(editing: Guest?, party: Party) -> Form {
  Form {
    editing,
    typed: editing else nobody,
    is_sealed: editing is not none,
    round_id: party.round_id,
  }
}

pub fn Form.guest(self) -> Guest { Guest { ..@typed, name: @typed.name.trim() } }

pub fn Form.sealed_in(self) -> Int? {
  if @is_sealed { @round_id } else { none }
}

// A new note counts even if it matches the sealed one, or the form would tell who wrote that.
pub fn Form.is_touched(self) -> Bool {
  (not @is_sealed and @typed.has_note()) or @guest() != (@editing else nobody)
}

// The form that's opened on `entry`, once it has been filled in as `form` is.
spec fn filled_in(entry: Guest, form: Form) -> Form {
  unsigned = if form.is_sealed { entry.unsigned } else { form.typed.unsigned }
  Form { ..form, editing: entry, typed: Guest { ..form.typed, unsigned } }
}

// Whatever is typed in a guest's form, it asks the same before closing, and gives the same refusal,
// in two parties that differ only in the words of their notes.
pub proof fn forms_keep_the_secret(one: Party, other: Party, seat: Seat, form: Form) {
  require seat < one.guests.size and one.guests.size == other.guests.size
  require one.seat_of(one.guests[seat].name) == seat
  require every at, guest in one.guests {
    twin = other.guests[at]
    guest.name == twin.name and guest.signed == twin.signed and guest.has_note() == twin.has_note()
  }

  spec first = filled_in(one.guests[seat], form)
  spec second = filled_in(other.guests[seat], form)
  claim first.is_touched() == second.is_touched()
  claim one.refusal(first.guest(), first.editing, first.sealed_in())
    == other.refusal(second.guest(), second.editing, second.sealed_in())
}

// A new round's note, as its author has typed it so far.
pub data NoteForm { author: Text, text: Text = "" }
pub NoteForm is Json

live saved_form = storage.slot<Form?>("booking form", none, area: :session)
live saved_note = storage.slot<NoteForm?>("note form", none, area: :session)
live saved_forgery = storage.slot<Text>("forgery", "", area: :session)

// Each form is open for as long as there's one here.
pub live form: Form? = @saved_form.value
pub live note: NoteForm? = @saved_note.value
pub live forgery: Text = @saved_forgery.value

pub live has_typing: Bool = @form is some(open) and open.is_touched()
  or @note is some(begun) and not begun.text.is_blank()
  or not @forgery.is_blank()

pub fn keep_form(form: Form?) { @saved_form.set(form) }

pub fn keep_note(note: NoteForm?) { @saved_note.set(note) }

pub fn keep_forgery(text: Str) { @saved_forgery.set(text) }
