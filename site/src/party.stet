// Who is playing, and how far the game has got with each of their notes.
import json { Json }
import random
import unicode
import ./guest { Guest }
import ./verdict { Seat }
import ./words { words_of }

pub const max_guests = 8
pub const max_name_length = 24

// Longer writing adds little, and would make the dry run slow.
pub const max_words = 5000

// A note is `open` until the page has guessed, and its author is a secret until it's `confessed`.
pub type Stage = open | guessed | confessed
Stage is Json

// `vote` is the suspect whom the players accuse.
pub data Note { author: Seat, vote: Seat? = none, stage: Stage = :open }
Note is Json

// The notes are shuffled, so that their order doesn't give their authors away.
pub type Party { pub readonly guests: List<Guest>, pub readonly notes: List<Note> }
  claim @guests.size <= max_guests

  // Every guest has exactly one note.
  claim @notes.size == @guests.size
  // allow(slow-guard): a party has at most eight notes.
  claim every i, note in @notes {
    note.author < @guests.size and every j in 0..i { @notes[j].author != note.author }
  }
  claim every note in @notes {
    if note.vote is some(seat) { seat < @guests.size }
  }

pub Party is Json

pub fn Party.new(guests: [Guest], seed: Int) -> Party {
  require guests.size <= max_guests
  claim result.guests == guests and every note in result.notes { note.stage == :open }

  var notes = List.filled_by(guests.size, author => Note { author })
  var rng = random.new(u64.wrap(seed))
  rng.shuffle(edit notes)
  Party { guests, notes }
}

pub table Refusal  | message: Str {
  no_name          | "Give a name."
  long_name        | "Keep the name to {max_name_length} letters."
  name_taken       | "Someone has that name already."
  nothing_signed   | "Add some signed writing."
  nothing_unsigned | "Add an unsigned note."
  too_long         | "Keep each piece of writing to 5,000 words."
  full             | "The lineup has room for {max_guests} suspects."
}

// Why a guest can't be booked, if there's a reason. `replacing` names the guest who's being edited.
pub fn Party.refusal(self, guest: Guest, replacing: Str?) -> Refusal? {
  seat = @seat_of(replacing)
  key = unicode.name_key(guest.name)
  (signed, unsigned) = (words_of(guest.signed).size, words_of(guest.unsigned).size)
  if seat is none and @guests.size == max_guests { return :full }
  if key.is_empty() { return :no_name }
  if unicode.grapheme_count(guest.name) > max_name_length { return :long_name }
  for other_seat, other in @guests {
    if seat != other_seat and unicode.name_key(other.name) == key { return :name_taken }
  }

  if signed == 0 { return :nothing_signed }
  if unsigned == 0 { return :nothing_unsigned }
  if max(signed, unsigned) > max_words { return :too_long }
  none
}

pub fn Party.seat_of(self, name: Str?) -> Seat? {
  wanted = try name
  @guests.find_where(guest => guest.name == wanted)
}

// Any change to the guests starts the game again, since every guess depends on all of them.
pub fn Party.book(edit self, guest: Guest, replacing: Str?, seed: Int) -> Refusal? {
  claim if result is none { @guests.has(guest) } else { identical(self, old self) }

  if @refusal(guest, replacing) is some(refusal) { return refusal }
  var guests = copy @guests
  if @seat_of(replacing) is some(seat) { guests[seat] = guest } else { guests.push(guest) }
  if guests != @guests { self = Party(guests, seed) }
  none
}

pub fn Party.dismiss(edit self, name: Str, seed: Int) {
  seat = @seat_of(name) else return
  var guests = copy @guests
  guests.remove(seat)
  self = Party(guests, seed)
}

pub fn Party.restart(edit self, seed: Int) { self = Party(@guests, seed) }

// Nobody can change their vote once they've seen the page's guess.
pub fn Party.vote(edit self, number: Size, vote: Seat?) {
  claim every i, note in old @notes {
    if note.stage != :open { @notes[i] == note }
  }

  if vote is some(seat) and seat >= @guests.size { return }
  if @notes.get(number)?.stage == Stage.open { @notes[number].vote = vote }
}

pub fn Party.reveal_guess(edit self, number: Size) {
  if @notes.get(number)?.stage == Stage.open { @notes[number].stage = :guessed }
}

// An author can't be unmasked before the page has guessed.
pub fn Party.confess(edit self, number: Size) {
  claim every i, note in old @notes {
    if note.stage == :open { @notes[i] == note }
  }

  if @notes.get(number)?.stage == Stage.guessed { @notes[number].stage = :confessed }
}

// Notes are known by letters, beginning with A.
pub fn letter(number: Size) -> Char { Char(u8('A') + u8(number)) }
