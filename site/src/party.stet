// Who is playing, what they've scored, and how far this round has got with each of their notes.
import json { Json }
import random
import unicode
import ./booking_form { BookingForm }
import ./comparison { compare }
import ./exhibit { Exhibit, Stage }
import ./guest { Guest, max_guests, max_name_length, max_words, name_key }
import ./points { Reading }
import ./refusals { AddRefusal, BallotRefusal, Refusal }
import ./repeats { Writing }
import ./scores { Scores }
import ./verdict { Seat }
import ./words { words_of }

// The `round_id` of a party that has yet to book its first guest.
const no_round = 0

// `vote` is the suspect whom the players accuse.
data Note { author: Seat, vote: Seat? = none, stage: Stage = :open }
Note is Json

// One guest's answer for each note, or none for a blank. `deal` is the party's when it was opened.
pub data Ballot { voter: Seat, answers: List<Seat?>, deal: Int }

// The notes are shuffled, so that their order doesn't give their authors away. They and the
// ballots are private, and other modules get them as exhibits.
pub type Party {
  pub readonly guests: List<Guest>,
  notes: List<Note>,
  ballots: Map<Seat, List<Seat?>> = Map(),
  pub readonly round: Int = 1,

  // Every game has a round 1, so this tells the round from those of other games and parties. It
  // goes up with each round, and stays the same when one is restarted. A party's first booking sets
  // it at random. A party that had no such booking starts at 1: the sample case, and one that was
  // saved before rounds had ids.
  pub readonly round_id: Size = 1,

  // What was earned in the rounds before this one.
  pub readonly banked: Scores = Scores {},

  // This changes at every shuffle, so a ballot can't be taken for one on other notes or suspects.
  pub readonly deal: Int = 0,

  // For each guest whose note has been added to their signed writing, what they had signed before.
  signed_before: Map<Seat, Text> = Map(),
}
  claim @guests.size <= max_guests

  // Every guest has exactly one note.
  claim @notes.size == @guests.size
  // allow(slow-guard): a party has at most eight notes.
  claim every i, note in @notes {
    note.author < @guests.size and every j in 0..i { @notes[j].author != note.author }
  }
  claim every note in @notes {
    if note.vote is some(seat) { seat < @guests.size }
  }

  claim every voter, answers in @ballots { fits(voter, answers, @guests.size) }

  // No points are left over for a new guest to find.
  claim @banked.guests.size <= @guests.size

  // Nothing is played until every note is in.
  claim if any guest in @guests { not guest.has_note() } {
    @ballots.size == 0 and every note in @notes { note.stage == :open and note.vote is none }
  }

  // Only a finished round's note is added to signed writing.
  claim @signed_before.size == 0 or every note in @notes { note.stage == :confessed }

  // An added note is there once and whole, after all that its own author had signed.
  claim every seat, before in @signed_before {
    seat < @guests.size and @guests[seat].signed == with_paragraph(before, @guests[seat].unsigned)
  }

  // Whatever is done to a party, even by a move that's added later, it keeps the order of play.
  claim every method { starts_afresh(old self, self) or plays_on(old self, self) }

  // Within a round, signed writing changes only by having a note added, which stays added.
  claim every method except [add_to_signed] {
    starts_afresh(old self, self)
      or (@guests == old @guests and identical(@signed_before, old @signed_before))
  }

  // No ballot changes after the first print, unless the notes are dealt again.
  claim every method {
    if any note in old @notes { note.stage != :open } {
      starts_afresh(old self, self) or identical(@ballots, old @ballots)
    }
  }

  // Nobody is unmasked while any vote is open, or the room could get that note by elimination.
  // This is a rule about moves, since a party that an earlier version saved may have both.
  claim every method {
    if any note in @notes { note.stage == :open } {
      every number, note in @notes {
        if note.stage == :confessed { (old @notes).get(number) == note }
      }
    }
  }

  // A finished round stays just as it is until the next begins, and is banked once, at that moment.
  // An unfinished one banks nothing. `dismiss` says what it does with the guests' totals, and
  // `add_to_signed` that it leaves the round as it was played.
  claim every method except [new_game, add_to_signed] {
    identical(self, old self)
      or (@round == old @round + (if (old self).is_finished() { 1 } else { 0 })
        and @banked.room == (old self).settled().room
        and @banked.page == (old self).settled().page)
  }
  claim every method except [new_game, dismiss, add_to_signed] {
    identical(self, old self) or @banked.guests == (old self).settled().guests
  }

  // Once a finished round has given way, even to a new game, its id never comes back. An unfinished
  // one keeps its id.
  claim every method except [add_to_signed] {
    identical(self, old self)
      or old @round_id == no_round
      or @round_id == old @round_id + (if (old self).is_finished() { 1 } else { 0 })
  }

pub Party is Json

fn fits(voter: Seat, answers: [Seat?], seats: Size) -> Bool {
  claim result
    == (voter < seats and answers.size == seats and every answer in answers {
      if answer is some(suspect) { suspect < seats }
    })

  voter < seats and answers.size == seats and answers.all(answer => (answer else 0) < seats)
}

fn with_paragraph(text: Str, paragraph: Str) -> Text {
  claim result == text + "\n\n" + paragraph

  "{text}\n\n{paragraph}"
}

spec fn is_unplayed(party: Party) -> Bool {
  party.ballots.size == 0
    and every note in party.notes { note.stage == :open and note.vote is none }
}

spec fn starts_afresh(was: Party, now: Party) -> Bool { is_unplayed(now) and now.deal > was.deal }

// The guests that the round is played with, and the authors, stay as they were. A note goes forward
// by one stage at most, and its vote changes only while it stays open.
spec fn plays_on(was: Party, now: Party) -> Bool {
  now.played_with() == was.played_with()
    and now.deal == was.deal
    and every number, note in now.notes {
      earlier = was.notes[number]
      note.author == earlier.author and match (earlier.stage, note.stage) {
        (:open, :open) => true
        (:open, :guessed)
          | (:guessed, :guessed)
          | (:guessed, :confessed)
          | (:confessed, :confessed) => note.vote == earlier.vote
        else => false
      }
    }
}

// Only the note `number` may differ.
spec fn keeps_the_rest(was: Party, now: Party, number: Size) -> Bool {
  identical(now, Party { ..was, notes: now.notes })
    and every other, note in was.notes { other == number or now.notes[other] == note }
}

pub fn Party.new(guests: [Guest], seed: Size) -> Party {
  require guests.size <= max_guests
  claim result.guests == guests and is_unplayed(result)

  var notes = List.filled_by(guests.size, author => Note { author })
  var rng = random.new(u64.wrap(seed))
  rng.shuffle(edit notes)
  Party { guests, notes, round_id: if guests.is_empty() { no_round } else { 1 } }
}

// The next deal goes up by the seed, and not just by one, so a party that was cleared and booked
// again doesn't repeat the last one's deals.
fn Party.dealt_again(self, guests: [Guest], seed: Size) -> Party {
  proved require @banked.guests.size <= guests.size <= max_guests

  Party {
    ..Party(guests, seed),
    round: @round,
    round_id: if @round_id == no_round { 1 + seed } else { @round_id },
    banked: copy @banked,
    deal: @deal + 1 + seed,
  }
}

pub fn Party.has_every_note(self) -> Bool {
  claim result == every guest in @guests { guest.unsigned != "" }

  @guests.all(guest => guest.has_note())
}

// There are none until every note is in, or the first to be handed in would have a known author.
pub fn Party.exhibits(self) -> List<Exhibit> {
  claim result.size == if @has_every_note() { @notes.size } else { 0 }
  claim every number, exhibit in result {
    note = @notes[number]
    exhibit.text == @guests[note.author].unsigned
      and exhibit.vote == note.vote
      and exhibit.stage == note.stage
      and if note.stage == :confessed {
        exhibit.author == note.author
          and exhibit.answers.size == @guests.size
          and every voter, answer in exhibit.answers {
            answer == if @ballots.get(voter) is some(answers) { answers[number] } else { none }
          }
      } else {
        exhibit.author is none and exhibit.answers.is_empty()
      }
  }

  if not @has_every_note() { return [] }
  List.filled_by(@notes.size, number => {
    note = @notes[number]
    is_unmasked = note.stage == :confessed
    Exhibit {
      text: @guests[note.author].unsigned,
      vote: note.vote,
      stage: note.stage,
      author: if is_unmasked { note.author } else { none },
      answers: if is_unmasked { @answers_for(number) } else { [] },
    }
  })
}

fn Party.answers_for(self, number: Size) -> List<Seat?> {
  List.filled_by(@guests.size, voter => (try @ballots.get(voter))[number])
}

// Two parties that differ only in who wrote the masked notes, and in what the ballots say of them,
// have the same exhibits.
pub proof fn exhibits_keep_the_secret(one: Party, other: Party) {
  require one.notes.size == other.notes.size and one.has_every_note() == other.has_every_note()
  require every number, note in one.notes {
    twin = other.notes[number]
    one.guests[note.author].unsigned == other.guests[twin.author].unsigned
      and note.vote == twin.vote
      and note.stage == twin.stage
      and if note.stage == :confessed {
        note.author == twin.author and one.answers_for(number) == other.answers_for(number)
      }
  }

  claim one.exhibits() == other.exhibits()
}

// Why the form can't be booked, if there's a reason.
pub fn Party.refusal(self, form: BookingForm) -> Refusal? {
  guest = form.guest()
  seat = @seat_of(form.editing?.name)
  key = name_key(guest.name)
  signed = words_of(guest.signed).size
  if seat is none and @guests.size == max_guests { return :full }
  if seat is some(place) and form.editing != @guests[place] { return :outdated }
  if key.is_empty() { return :no_name }
  if unicode.grapheme_count(guest.name) > max_name_length { return :long_name }
  for other_seat, other in @guests {
    if seat != other_seat and name_key(other.name) == key { return :name_taken }
  }

  if signed == 0 { return :nothing_signed }
  if form.new_note is some(note) and note_refusal(note) is some(refusal) { return refusal }
  if signed > max_words { return :too_long }
  none
}

fn note_refusal(note: Str) -> Refusal? {
  words = words_of(note).size
  if words == 0 { :nothing_unsigned } else if words > max_words { :too_long } else { none }
}

pub fn Party.seat_of(self, name: Str?) -> Seat? {
  claim match result {
    some(seat) => seat < @guests.size and name == @guests[seat].name
    none => every guest in @guests { name != guest.name }
  }

  wanted = try name
  @guests.find_where(guest => guest.name == wanted)
}

// What's left of a guest's entry when the party changes. A finished round's notes are used up.
spec fn carries_over(party: Party, was: Guest, now: Guest) -> Bool {
  now.name == was.name
    and now.signed == was.signed
    and if party.is_finished() { now.unsigned == "" } else { now.unsigned == was.unsigned }
}

// Any change to the guests starts the round again, since every guess depends on all of them. If the
// round was finished, it begins the next one.
pub fn Party.book(edit self, form: BookingForm, seed: Size) -> Refusal? {
  spec asked = form.guest()
  spec place = (old self).seat_of(form.editing?.name) else old @guests.size

  // A new note is always a change, or the answer would tell whether it matched the sealed one.
  spec is_change =
    result is none and (form.new_note is not none or (old @guests).get(place) != asked)

  claim result == (old self).refusal(form)
  claim if is_change { starts_afresh(old self, self) } else { identical(self, old self) }

  // Nobody else's writing is lost or changed, so only what the form was opened on can be.
  claim if is_change {
    @guests.size == max(old @guests.size, place + 1) and every seat, booked in old @guests {
      if seat == place {
        form.editing == booked
      } else {
        carries_over(old self, booked, @guests[seat])
      }
    }
  }

  // A note that's handed in counts for the round that follows, and a sealed one only for its own.
  claim if is_change {
    entry = @guests[place]
    entry.name == asked.name
      and entry.signed == asked.signed
      and if form.new_note is some(note) {
        entry.unsigned == note
      } else if place < old @guests.size
          or (form.round_id == old @round_id and form.round_id != no_round) {
            carries_over(old self, asked, entry)
          } else {
            entry.unsigned == ""
          }
  }

  // A new guest starts at 0.
  claim @banked.at(old @guests.size) == 0

  if @refusal(form) is some(refusal) { return refusal }
  edited = @seat_of(form.editing?.name)
  var guest = form.guest()
  if form.new_note is none {
    if edited is some(seat) and guest == @guests[seat] { return none }
    if not @keeps_sealed_note(form) { guest.unsigned = "" }
  }

  if @is_finished() { @next_round(seed) }
  var guests = copy @guests
  if edited is some(seat) { guests[seat] = guest } else { guests.push(guest) }
  self = @dealt_again(guests, seed)
  none
}

// A sealed note is kept only while the round that it was written for goes on.
fn Party.keeps_sealed_note(self, form: BookingForm) -> Bool {
  if @is_finished() { return false }

  // An entry that's still here has this round's note, or the form would have been refused.
  if @seat_of(form.editing?.name) is not none { return true }

  // Another tab has removed the entry, and may have played on or cleared the party since.
  @round_id != no_round and form.round_id == @round_id
}

pub fn Party.dismiss(edit self, name: Str, seed: Size) {
  // Everyone else keeps their writing and their total, though those who came later move up a seat.
  claim match (old self).seat_of(name) {
    some(gone) => starts_afresh(old self, self)
      and @guests.size == old @guests.size - 1
      and every seat, guest in @guests {
        was = if seat < gone { seat } else { seat + 1 }
        carries_over(old self, (old @guests)[was], guest)
          and @banked.at(seat) == (old self).settled().at(was)
      }
    none => identical(self, old self)
  }

  seat = @seat_of(name) else return
  if @is_finished() { @next_round(seed) }
  var guests = copy @guests
  guests.remove(seat)
  if seat < @banked.guests.size { @banked.guests.remove(seat) }
  self = @dealt_again(guests, seed)
}

pub fn Party.has_voted(self, seat: Seat) -> Bool { @ballots.has(seat) }

// The first print closes the box.
pub fn Party.is_box_open(self) -> Bool {
  claim result == (@has_every_note() and every note in @notes { note.stage == :open })

  @has_every_note() and @notes.all(note => note.stage == :open)
}

pub fn Party.hand_in_ballot(edit self, ballot: Ballot) -> BallotRefusal? {
  spec is_current =
    ballot.deal == old @deal and fits(ballot.voter, ballot.answers, old @guests.size)
  claim (result == BallotRefusal.restarted) == not is_current
  claim (result is none) == (is_current and (old self).is_box_open())
  claim if result is not none { identical(self, old self) }

  // It replaces the voter's own ballot, and changes nothing else.
  claim if result is none { @ballots.get(ballot.voter) == ballot.answers }
  claim every other: Seat {
    other == ballot.voter or @ballots.get(other) == (old @ballots).get(other)
  }

  claim identical(self, Party { ..old self, ballots: @ballots })

  if ballot.deal != @deal or not fits(ballot.voter, ballot.answers, @guests.size) {
    return :restarted
  }

  if not @is_box_open() { return :closed }
  @ballots[ballot.voter] = ballot.answers
  none
}

// Nobody can change their vote once they've seen the page's guess.
pub fn Party.vote(edit self, number: Size, vote: Seat?) {
  spec is_valid = (old self).has_every_note() and if vote is some(seat) { seat < old @guests.size }
  claim keeps_the_rest(old self, self, number)
  claim if (old @notes).get(number) is some(was) {
    @notes[number] == if was.stage == :open and is_valid { Note { ..was, vote } } else { was }
  }

  if not @has_every_note() { return }
  if vote is some(seat) and seat >= @guests.size { return }
  if @notes.get(number)?.stage == Stage.open { @notes[number].vote = vote }
}

pub fn Party.reveal_guess(edit self, number: Size) {
  claim keeps_the_rest(old self, self, number)
  claim if (old @notes).get(number) is some(was) {
    @notes[number]
      == if was.stage == :open and (old self).has_every_note() {
        Note { ..was, stage: :guessed }
      } else {
        was
      }
  }

  if not @has_every_note() { return }
  if @notes.get(number)?.stage == Stage.open { @notes[number].stage = :guessed }
}

// Whether starting again would lose anything.
pub fn Party.has_begun(self) -> Bool {
  claim result == not is_unplayed(self)

  not @ballots.is_empty() or @notes.any(note => note.stage != :open or note.vote is not none)
}

pub fn Party.is_lineup_over(self) -> Bool {
  claim result == every note in @notes { note.stage != :open }

  not @notes.any(note => note.stage == :open)
}

// An author can't be unmasked before the page has guessed at every note.
pub fn Party.confess(edit self, number: Size) {
  claim keeps_the_rest(old self, self, number)
  claim if (old @notes).get(number) is some(was) {
    @notes[number]
      == if was.stage == :guessed and (old self).is_lineup_over() {
        Note { ..was, stage: :confessed }
      } else {
        was
      }
  }

  if not @is_lineup_over() { return }
  if @notes.get(number)?.stage == Stage.guessed { @notes[number].stage = :confessed }
}

pub fn Party.is_finished(self) -> Bool {
  claim result == (@notes.size > 0 and every note in @notes { note.stage == :confessed })

  not @notes.is_empty() and @notes.all(note => note.stage == :confessed)
}

pub fn Party.is_note_added(self, author: Seat) -> Bool { @signed_before.has(author) }

// The guests as they were before any of this round's notes was added to signed writing. The notes
// are tested against these, since a longer sample could change a guess that has been scored.
pub fn Party.played_with(self) -> List<Guest> {
  claim result.size == @guests.size and every seat, guest in result {
    guest == Guest { ..@guests[seat], signed: @signed_before.get(seat) else @guests[seat].signed }
  }

  List.filled_by(@guests.size, seat => {
    guest = @guests[seat]
    Guest { ..guest, signed: @signed_before.get(seat) else guest.signed }
  })
}

// Adds a played note to its author's signed writing. `deal` is the party's when it was offered.
pub fn Party.add_to_signed(edit self, author: Seat, deal: Int) -> AddRefusal? {
  spec is_on_offer = (old self).is_finished()
    and deal == old @deal
    and author < old @guests.size
    and not (old self).is_note_added(author)

  claim (result == AddRefusal.not_on_offer) == not is_on_offer
  claim if is_on_offer {
    was = (old @guests)[author]
    (result is none) == (words_of(with_paragraph(was.signed, was.unsigned)).size <= 5000)
  }

  claim if result is not none { identical(self, old self) }

  // It goes at the end of its author's writing, and nowhere else.
  claim @guests.size == old @guests.size and every seat, was in old @guests {
    if result is none and seat == author {
      @guests[seat] == Guest { ..was, signed: with_paragraph(was.signed, was.unsigned) }
        and @is_note_added(seat)
    } else {
      @guests[seat] == was and @is_note_added(seat) == (old self).is_note_added(seat)
    }
  }

  // The round goes on as it was played, and nobody gains or loses a point.
  claim identical(self, Party { ..old self, guests: @guests, signed_before: @signed_before })
  claim @exhibits() == (old self).exhibits() and @settled() == (old self).settled()

  if not @is_finished() or deal != @deal or @is_note_added(author) { return :not_on_offer }
  guest = @guests.get(author) else return :not_on_offer
  longer = with_paragraph(guest.signed, guest.unsigned)
  if words_of(longer).size > max_words { return :too_long }
  @signed_before[author] = guest.signed
  @guests[author].signed = longer
  none
}

// This tests the notes afresh, so what's banked can't come from a tab that's out of date.
fn Party.round_scores(self) -> Scores {
  claim result.guests.size <= @guests.size

  samples = @played_with().map(guest => Writing.of(words_of(guest.signed)))
  notes = @exhibits()
  Scores.of_round(notes, notes.map(note => Reading.of(compare(words_of(note.text), samples))))
}

// All that was earned in finished rounds.
fn Party.settled(self) -> Scores {
  spec earned = @round_scores()
  claim if not @is_finished() { result == @banked }
  claim if @is_finished() {
    result.room == @banked.room + earned.room
      and result.page == @banked.page + earned.page
      and every seat: Seat { result.at(seat) == @banked.at(seat) + earned.at(seat) }
  }

  // Playing on never costs anyone a point that they had.
  claim result.room >= @banked.room and result.page >= @banked.page
  claim every seat: Seat { result.at(seat) >= @banked.at(seat) }

  if @is_finished() { @banked.plus(@round_scores()) } else { @banked }
}

spec fn awaits_every_note(was: Party, now: Party) -> Bool {
  now.guests.size == was.guests.size and every seat, guest in now.guests {
    guest.name == was.guests[seat].name
      and guest.signed == was.guests[seat].signed
      and guest.unsigned == ""
  }
}

fn Party.without_notes(self, seed: Size) -> Party {
  guests = @guests.map(guest => Guest { ..guest, unsigned: "" })
  Party { ..@dealt_again(guests, seed), round_id: @round_id + 1 }
}

pub fn Party.next_round(edit self, seed: Size) {
  claim if (old self).is_finished() {
    awaits_every_note(old self, self) and @round == old @round + 1
  } else {
    identical(self, old self)
  }

  if not @is_finished() { return }
  self = Party { ..@without_notes(seed), round: @round + 1, banked: @settled() }
}

pub fn Party.new_game(edit self, seed: Size) {
  claim if (old self).is_finished() {
    awaits_every_note(old self, self) and @round == 1 and @banked == Scores {}
  } else {
    identical(self, old self)
  }

  if not @is_finished() { return }
  self = Party { ..@without_notes(seed), round: 1, banked: Scores {} }
}

// Takes a note from a guest who has yet to write one.
pub fn Party.hand_in_note(edit self, name: Str, text: Str, seed: Size) -> Refusal? {
  spec place = (old self).seat_of(name)
  claim (result is none)
    == (place is some(seat)
      and not (old @guests)[seat].has_note()
      and 1 <= words_of(text).size <= 5000)

  claim if result is not none { identical(self, old self) }
  claim @guests.size == old @guests.size and every seat, was in old @guests {
    @guests[seat].name == was.name
      and @guests[seat].signed == was.signed
      and @guests[seat].unsigned
        == if result is none and place == seat { text } else { was.unsigned[..] }
  }

  seat = @seat_of(name) else return :outdated
  if @guests[seat].has_note() { return :outdated }
  if note_refusal(text) is some(refusal) { return refusal }
  var guests = copy @guests
  guests[seat].unsigned = text
  self = @dealt_again(guests, seed)
  none
}
