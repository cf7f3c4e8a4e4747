// Writing that's still being typed. It's kept in the tab's own storage, since a phone may drop the
// page without asking while its owner goes to copy an email.
import json { Json }
import storage
import ./booking_form { BookingForm }
import ./party { Party }
import ./verdict { Seat }

// Whatever is typed in a guest's form, it asks the same before closing, and gives the same refusal,
// in two parties that differ only in the words of their notes.
pub proof fn forms_keep_the_secret(one: Party, other: Party, seat: Seat, form: BookingForm) {
  require seat < one.guests.size and one.guests.size == other.guests.size
  require one.seat_of(one.guests[seat].name) == seat
  require every at, guest in one.guests {
    twin = other.guests[at]
    guest.name == twin.name and guest.signed == twin.signed and guest.has_note() == twin.has_note()
  }

  spec first = BookingForm { ..form, editing: one.guests[seat] }
  spec second = BookingForm { ..form, editing: other.guests[seat] }
  claim first.is_touched() == second.is_touched()
  claim one.refusal(first) == other.refusal(second)
}

// A new round's note, as its author has typed it so far.
pub data NoteForm { author: Text, text: Text = "" }
pub NoteForm is Json

pub fn NoteForm.is_touched(self) -> Bool { not @text.is_blank() }

live saved_form = storage.slot<BookingForm?>("booking form", none, area: :session)
live saved_note = storage.slot<NoteForm?>("note form", none, area: :session)
live saved_forgery = storage.slot<Text>("forgery", "", area: :session)

// Each form is open for as long as there's one here.
pub live form: BookingForm? = @saved_form.value
pub live note: NoteForm? = @saved_note.value
pub live forgery: Text = @saved_forgery.value

pub live has_typing: Bool = @form is some(open) and open.is_touched()
  or @note is some(open_note) and open_note.is_touched()
  or not @forgery.is_blank()

pub fn keep_form(form: BookingForm?) {
  @saved_form.set(form)

  // The slot keeps a copy of a form that it upgraded, and that writing mustn't outlast the form.
  if form is none { _ = Storage.set(:session, "booking form.replaced", none) }
}

pub fn keep_note(note: NoteForm?) { @saved_note.set(note) }

pub fn keep_forgery(text: Str) { @saved_forgery.set(text) }
