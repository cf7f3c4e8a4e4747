// The evening that the tests of ballots, points and rounds share. It has the sample case's texts.
import json
import test_tabs { BrowserTab, css, open_tab }
import ./booking_form { BookingForm }
import ./exhibit { letter }
import ./guest { Guest }
import ./party { Ballot, Party }
import ./sample
import ./verdict { Seat }
import ./words { words_of }

// With the sample's seed, notes A to D are by Pip, Lady Ottoline, Aunt Dot and the Colonel.
pub fn booked(guests: [Guest] = sample.guests) -> Party { Party(guests, sample.seed) }

// A form in which all of this entry has been typed, its note too.
pub fn typed(guest: Guest, editing: Guest? = none) -> BookingForm {
  BookingForm {
    editing,
    round_id: none,
    name: guest.name,
    signed: guest.signed,
    new_note: guest.unsigned,
  }
}

pub fn with_ballot(take party: Party, voter: Seat, answers: List<Seat?>) -> Party {
  expect party.hand_in_ballot(Ballot { voter, answers, deal: party.deal }) is none
  party
}

// Everyone has voted but Aunt Dot.
pub fn voted() -> Party {
  var party = booked()
  ballots: List<List<Seat?>> = [[1, 0, 2, 3], [2, 3, 0, 2], [1, 0, 0, none]]
  for voter, answers in ballots { party = with_ballot(party, voter, answers) }
  party
}

// Runs every print, and unmasks these notes.
pub fn played(take party: Party, unmasked: [Size] = [0, 1, 2, 3]) -> Party {
  for number in 0..party.guests.size { party.reveal_guess(number) }
  for number in unmasked { party.confess(number) }
  party
}

pub fn with_notes_added(take party: Party, authors: [Seat]) -> Party {
  for author in authors { expect party.add_to_signed(author, party.deal) is none }
  party
}

pub fn open_at(screen: Str, party: Party) -> BrowserTab {
  tab = open_tab("/")
  tab.store(:local, "party", json.encode(party))
  tab.click("Your party")
  tab.click(screen)
  tab
}

// `answers` has a name, or nothing, for each note in turn.
pub fn fill_ballot(tab: BrowserTab, voter: Str, answers: [Str]) {
  tab.click("{voter}'s ballot")
  for number, name in answers {
    if not name.is_empty() { tab.type("Who wrote note {letter(number)}?", name) }
  }
}

pub fn problems(tab: BrowserTab) -> List<Text> { tab.texts(css(".problem")) }

// Each line of the standings, as "place | name | round | total".
pub fn standings(tab: BrowserTab) -> List<Text> {
  tab.texts(css(".standings td")).chunks(4).map(cells => cells.join(" | "))
}

pub fn room_and_page(tab: BrowserTab) -> Text { tab.texts(css(".standings > p"))[0] }

// After round 1, Lady Ottoline and Pip swap notes, and the Colonel cuts his own to 79 words.
pub const new_notes: List<Text> = [
  sample.guests[1].unsigned,
  sample.guests[0].unsigned,
  words_of(sample.guests[2].unsigned)[..79].join(" "),
  sample.guests[3].unsigned,
]

// Round 2, with the notes of the first few guests in. They're in the same order as in round 1.
pub fn second_round(notes_in: Size = 4) -> Party {
  var party = played(voted())
  party.next_round(sample.seed)
  for seat in 0..notes_in {
    expect party.hand_in_note(party.guests[seat].name, new_notes[seat], sample.seed) is none
  }

  party
}

// Only Aunt Dot has voted, and the room accuses Lady Ottoline of her own note.
pub fn second_round_voted() -> Party {
  var party = with_ballot(second_round(), 3, [1, 1, none, 0])
  party.vote(1, 0)
  party
}

pub fn round(tab: BrowserTab) -> Text { tab.texts(css(".standings h3"))[0] }

pub fn yet_to_write(tab: BrowserTab) -> List<Text> { tab.texts(css(".notes-wanted button")) }

pub fn write_note(tab: BrowserTab, name: Str, text: Str) {
  tab.click("Write {name}'s note")
  tab.type("Unsigned note", text)
  tab.click("Seal the note")
}
