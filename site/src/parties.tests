// Parties for the tests to start from. They're plain values, and nothing here touches a tab.
import json
import ./booking_form { BookingForm }
import ./guest { Guest }
import ./party { Ballot, Party }
import ./sample
import ./verdict { Seat }
import ./words { words_of }

// With the sample's seed, notes A to D are by Pip, Lady Ottoline, Aunt Dot and the Colonel.
pub fn booked(guests: [Guest] = sample.guests) -> Party { Party(guests, sample.seed) }

// The sample case's guests, with the entry of this name changed.
pub fn booked_with(changed: Guest) -> Party {
  booked(sample.guests.map(guest => if guest.name == changed.name { changed } else { guest }))
}

// `authors` says who wrote each note. Only a saved party can have its shuffle chosen.
pub fn dealt(guests: List<Guest>, authors: [Seat]) -> Party {
  notes = authors.map(author => "\{\"author\":{author}}").join(",")
  saved = "\{\"guests\":{json.encode(guests)},\"notes\":[{notes}]}"
  json.try_decode<Party>(saved) else panic("each guest needs one note")
}

// A form in which all of this entry has been typed, its note too.
pub fn typed(guest: Guest, editing: Guest? = none) -> BookingForm {
  BookingForm {
    editing,
    round_id: none,
    name: guest.name,
    signed: guest.signed,
    new_note: guest.unsigned,
  }
}

pub fn with_ballot(take party: Party, voter: Seat, answers: List<Seat?>) -> Party {
  expect party.hand_in_ballot(Ballot { voter, answers, deal: party.deal }) is none
  party
}

// Everyone has voted but Aunt Dot.
pub fn voted() -> Party {
  var party = booked()
  ballots: List<List<Seat?>> = [[1, 0, 2, 3], [2, 3, 0, 2], [1, 0, 0, none]]
  for voter, answers in ballots { party = with_ballot(party, voter, answers) }
  party
}

// Runs every print, and unmasks these notes.
pub fn played(take party: Party, unmasked: [Size] = [0, 1, 2, 3]) -> Party {
  for number in 0..party.guests.size { party.reveal_guess(number) }
  for number in unmasked { party.confess(number) }
  party
}

pub fn with_notes_added(take party: Party, authors: [Seat]) -> Party {
  for author in authors { expect party.add_to_signed(author, party.deal) is none }
  party
}

// After round 1, Lady Ottoline and Pip swap notes, and the Colonel cuts his own to 79 words.
pub const new_notes: List<Text> = [
  sample.guests[1].unsigned,
  sample.guests[0].unsigned,
  words_of(sample.guests[2].unsigned)[..79].join(" "),
  sample.guests[3].unsigned,
]

// Round 2, with the notes of the first few guests in. They're in the same order as in round 1.
pub fn second_round(notes_in: Size = 4) -> Party {
  var party = played(voted())
  party.next_round(sample.seed)
  for seat in 0..notes_in {
    expect party.hand_in_note(party.guests[seat].name, new_notes[seat], sample.seed) is none
  }

  party
}

// Only Aunt Dot has voted, and the room accuses Lady Ottoline of her own note.
pub fn second_round_voted() -> Party {
  var party = with_ballot(second_round(), 3, [1, 1, none, 0])
  party.vote(1, 0)
  party
}
