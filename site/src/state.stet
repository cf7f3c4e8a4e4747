// The party that's on show. The players' own is saved in the browser, and the sample isn't.
import storage
import ./booking_form { BookingForm }
import ./comparison { Comparison, compare }
import ./dry_run { TrackRecord, Trial, dry_run, skipped_pieces }
import ./exhibit { Exhibit }
import ./guest { Guest }
import ./party { Ballot, Party }
import ./points { Reading }
import ./refusals { AddRefusal, BallotRefusal, Refusal }
import ./repeats { Writing }
import ./report { CardFacts, Report }
import ./sample
import ./scores { Scores }
import ./unfinished
import ./verdict { Seat }
import ./words { words_of }

const party_key = "party"

// A slot keeps a copy of any text that it could read only in part, or not at all.
const replaced_copy = "party.replaced"
const unread_copy = "party.unread"

live saved_party = storage.slot(party_key, Party([], 0))
live saved_choice = storage.slot("shows own party", false, area: :session)
var sample_party = Party(sample.guests, sample.seed)

pub live is_own: Bool = @saved_choice.value
pub live is_unreadable: Bool = @is_own and @saved_party.is_unreadable
pub live is_unsaved: Bool = @saved_party.has_failed
pub live party: Party = if @is_own { @saved_party.value } else { @sample_party }
pub live guests: List<Guest> = @party.guests
pub live names: List<Text> = @guests.map(guest => guest.name)
pub live samples: List<Writing> = @guests.map(guest => Writing.of(words_of(guest.signed)))

pub live cards: List<CardFacts> = List.filled_by(@guests.size, seat => CardFacts {
  print: @guests[seat].print(),
  measure: @samples[seat].measure(),
})

pub live trials: List<Trial> = dry_run(@samples)
pub live skipped: List<Int> = @samples.map(sample => skipped_pieces(sample))
pub live record = TrackRecord.of(@trials)

pub live exhibits: List<Exhibit> = @party.exhibits()

// The notes are tested against the writing that their round is played with. That differs from the
// cards' only once a note has been added to it.
live played_with: List<Guest> = @party.played_with()

live played_samples: List<Writing> = if @played_with == @guests {
  @samples
} else {
  @played_with.map(guest => Writing.of(words_of(guest.signed)))
}

// The test of each note, in the exhibits' order. It follows only their texts, so a move in the game
// doesn't run the tests again.
live texts: List<Text> = @exhibits.map(exhibit => exhibit.text)
live comparisons: List<Comparison> = @texts.map(text => compare(words_of(text), @played_samples))

// The screens get only these, which are sealed until their notes are unmasked.
pub live reports: List<Report> = List.filled_by(
  @exhibits.size,
  number => Report.on_note(@exhibits[number], @comparisons[number], @cards),
)

pub live readings: List<Reading> = @comparisons.map(comparison => Reading.of(comparison))
pub live scores = Scores.of_round(@exhibits, @readings)
pub live totals: Scores = @party.banked.plus(@scores)

pub fn show_party(is_own: Bool) { @saved_choice.set(is_own) }

pub fn book(form: BookingForm) -> Refusal? {
  seed = new_seed()
  @saved_party.change(it => it.book(form, seed))
}

pub fn dismiss(name: Str) {
  seed = new_seed()
  @saved_party.change(it => it.dismiss(name, seed))
  erase(replaced_copy)
}

pub fn dismiss_everyone() {
  unfinished.keep_forgery("")
  @saved_party.set(Party([], 0))

  // A party that can't be read already counts as empty, so `set` leaves its text where it is.
  for key in [party_key, replaced_copy, unread_copy] { erase(key) }
}

// Removing a key fails only in a browser that allows no storage, and so has nothing to remove.
fn erase(key: Str) { _ = Storage.set(:local, key, none) }

pub fn hand_in_ballot(ballot: Ballot) -> BallotRefusal? {
  @saved_party.change(it => it.hand_in_ballot(ballot))
}

pub fn vote(number: Size, seat: Seat?) { play(it => it.vote(number, seat)) }

pub fn reveal_guess(number: Size) { play(it => it.reveal_guess(number)) }

pub fn confess(number: Size) { play(it => it.confess(number)) }

pub fn add_to_signed(author: Seat, deal: Int) -> AddRefusal? {
  @saved_party.change(it => it.add_to_signed(author, deal))
}

pub fn restart_sample() { @sample_party = Party(sample.guests, new_seed()) }

pub fn next_round() {
  seed = new_seed()
  @saved_party.change(it => it.next_round(seed))
}

pub fn new_game() {
  seed = new_seed()
  @saved_party.change(it => it.new_game(seed))
}

pub fn hand_in_note(name: Str, text: Str) -> Refusal? {
  seed = new_seed()
  @saved_party.change(it => it.hand_in_note(name, text, seed))
}

fn play(move: pure fn(edit Party)) {
  if @is_own { @saved_party.change(move) } else { move(edit @sample_party) }
}

fn new_seed() -> Size { Random.below(1_000_000_000) }
