// Booking, changing and removing guests.
part of party

// Why the form can't be booked, if there's a reason.
pub fn Party.refusal(self, form: BookingForm) -> Refusal? {
  guest = form.guest()
  seat = @seat_of(form.editing?.name)
  key = name_key(guest.name)
  signed = words_of(guest.signed).size
  if seat is none and @guests.size == max_guests { return :full }
  if seat is some(place) and form.editing != @guests[place] { return :outdated }
  if key.is_empty() { return :no_name }
  if unicode.grapheme_count(guest.name) > max_name_length { return :long_name }
  for other_seat, other in @guests {
    if seat != other_seat and name_key(other.name) == key { return :name_taken }
  }

  if signed == 0 { return :nothing_signed }
  if form.new_note is some(note) and note_refusal(note) is some(refusal) { return refusal }
  if signed > max_words { return :too_long }
  none
}

fn note_refusal(note: Str) -> Refusal? {
  words = words_of(note).size
  if words == 0 { :nothing_unsigned } else if words > max_words { :too_long } else { none }
}

// What's left of a guest's entry when the party changes. A finished round's notes are used up.
spec fn carries_over(party: Party, was: Guest, now: Guest) -> Bool {
  now.name == was.name
    and now.signed == was.signed
    and if party.is_finished() { now.unsigned == "" } else { now.unsigned == was.unsigned }
}

// Any change to the guests starts the round again, since every guess depends on all of them. If the
// round was finished, it begins the next one.
pub fn Party.book(edit self, form: BookingForm, seed: Size) -> Refusal? {
  spec asked = form.guest()
  spec place = (old self).seat_of(form.editing?.name) else old @guests.size

  // A new note is always a change, or the answer would tell whether it matched the sealed one.
  spec is_change =
    result is none and (form.new_note is not none or (old @guests).get(place) != asked)

  claim result == (old self).refusal(form)
  claim if is_change { starts_afresh(old self, self) } else { identical(self, old self) }

  // Nobody else's writing is lost or changed, so only what the form was opened on can be.
  claim if is_change {
    @guests.size == max(old @guests.size, place + 1) and every seat, booked in old @guests {
      if seat == place {
        form.editing == booked
      } else {
        carries_over(old self, booked, @guests[seat])
      }
    }
  }

  // A note that's handed in counts for the round that follows, and a sealed one only for its own.
  claim if is_change {
    entry = @guests[place]
    entry.name == asked.name
      and entry.signed == asked.signed
      and if form.new_note is some(note) {
        entry.unsigned == note
      } else if place < old @guests.size
          or (form.round_id == old @round_id and form.round_id != no_round) {
            carries_over(old self, asked, entry)
          } else {
            entry.unsigned == ""
          }
  }

  // A new guest starts at 0.
  claim @banked.at(old @guests.size) == 0

  if @refusal(form) is some(refusal) { return refusal }
  edited = @seat_of(form.editing?.name)
  var guest = form.guest()
  if form.new_note is none {
    if edited is some(seat) and guest == @guests[seat] { return none }
    if not @keeps_sealed_note(form) { guest.unsigned = "" }
  }

  if @is_finished() { @next_round(seed) }
  var guests = copy @guests
  if edited is some(seat) { guests[seat] = guest } else { guests.push(guest) }
  self = @dealt_again(guests, seed)
  none
}

// A sealed note is kept only while the round that it was written for goes on.
fn Party.keeps_sealed_note(self, form: BookingForm) -> Bool {
  if @is_finished() { return false }

  // An entry that's still here has this round's note, or the form would have been refused.
  if @seat_of(form.editing?.name) is not none { return true }

  // Another tab has removed the entry, and may have played on or cleared the party since.
  @round_id != no_round and form.round_id == @round_id
}

pub fn Party.dismiss(edit self, name: Str, seed: Size) {
  // Everyone else keeps their writing and their total, though those who came later move up a seat.
  claim match (old self).seat_of(name) {
    some(gone) => starts_afresh(old self, self)
      and @guests.size == old @guests.size - 1
      and every seat, guest in @guests {
        was = if seat < gone { seat } else { seat + 1 }
        carries_over(old self, (old @guests)[was], guest)
          and @banked.at(seat) == (old self).settled().at(was)
      }
    none => identical(self, old self)
  }

  seat = @seat_of(name) else return
  if @is_finished() { @next_round(seed) }
  var guests = copy @guests
  guests.remove(seat)
  if seat < @banked.guests.size { @banked.guests.remove(seat) }
  self = @dealt_again(guests, seed)
}
