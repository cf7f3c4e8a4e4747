// Who is playing, what they've scored, and how far this round has got with each of their notes.
//
// This file has the party, the rules that every move keeps, and the order of play: each note is
// voted on, then guessed at, and then unmasked. The other moves are in party/. Those files are
// parts of this module, and not modules of their own, so that the notes and ballots can stay
// private.
import json { Json }
import random
import unicode
import ./booking_form { BookingForm }
import ./comparison { compare }
import ./exhibit { Exhibit, Stage }
import ./guest { Guest, max_guests, max_name_length, max_words, name_key }
import ./points { Reading }
import ./refusals { AddRefusal, BallotRefusal, Refusal }
import ./repeats { Writing }
import ./scores { Scores }
import ./verdict { Seat }
import ./words { words_of }

part party/guests, party/exhibits, party/ballots, party/added_notes, party/rounds

// The `round_id` of a party that has yet to book its first guest.
const no_round = 0

// `vote` is the suspect whom the players accuse.
data Note { author: Seat, vote: Seat? = none, stage: Stage = :open }
Note is Json

// The notes are shuffled, so that their order doesn't give their authors away. They and the
// ballots are private, and other modules get them as exhibits.
pub type Party {
  pub readonly guests: List<Guest>,
  notes: List<Note>,
  ballots: Map<Seat, List<Seat?>> = Map(),
  pub readonly round: Int = 1,

  // Every game has a round 1, so this tells the round from those of other games and parties. It
  // goes up with each round, and stays the same when one is restarted. A party's first booking sets
  // it at random. A party that had no such booking starts at 1: the sample case, and one that was
  // saved before rounds had ids.
  pub readonly round_id: Size = 1,

  // What was earned in the rounds before this one.
  pub readonly banked: Scores = Scores {},

  // This changes at every shuffle, so a ballot can't be taken for one on other notes or suspects.
  pub readonly deal: Int = 0,

  // For each guest whose note has been added to their signed writing, what they had signed before.
  signed_before: Map<Seat, Text> = Map(),
}
  claim @guests.size <= max_guests

  // Every guest has exactly one note.
  claim @notes.size == @guests.size
  // allow(slow-guard): a party has at most eight notes.
  claim every i, note in @notes {
    note.author < @guests.size and every j in 0..i { @notes[j].author != note.author }
  }
  claim every note in @notes {
    if note.vote is some(seat) { seat < @guests.size }
  }

  claim every voter, answers in @ballots { fits(voter, answers, @guests.size) }

  // No points are left over for a new guest to find.
  claim @banked.guests.size <= @guests.size

  // Nothing is played until every note is in.
  claim if any guest in @guests { not guest.has_note() } {
    @ballots.size == 0 and every note in @notes { note.stage == :open and note.vote is none }
  }

  // Only a finished round's note is added to signed writing.
  claim @signed_before.size == 0 or every note in @notes { note.stage == :confessed }

  // An added note is there once and whole, after all that its own author had signed.
  claim every seat, before in @signed_before {
    seat < @guests.size and @guests[seat].signed == with_paragraph(before, @guests[seat].unsigned)
  }

  // Whatever is done to a party, even by a move that's added later, it keeps the order of play.
  claim every method { starts_afresh(old self, self) or plays_on(old self, self) }

  // Within a round, signed writing changes only by having a note added, which stays added.
  claim every method except [add_to_signed] {
    starts_afresh(old self, self)
      or (@guests == old @guests and identical(@signed_before, old @signed_before))
  }

  // No ballot changes after the first print, unless the notes are dealt again.
  claim every method {
    if any note in old @notes { note.stage != :open } {
      starts_afresh(old self, self) or identical(@ballots, old @ballots)
    }
  }

  // Nobody is unmasked while any vote is open, or the room could get that note by elimination.
  // This is a rule about moves, since a party that an earlier version saved may have both.
  claim every method {
    if any note in @notes { note.stage == :open } {
      every number, note in @notes {
        if note.stage == :confessed { (old @notes).get(number) == note }
      }
    }
  }

  // A finished round stays just as it is until the next begins, and is banked once, at that moment.
  // An unfinished one banks nothing. `dismiss` says what it does with the guests' totals, and
  // `add_to_signed` that it leaves the round as it was played.
  claim every method except [new_game, add_to_signed] {
    identical(self, old self)
      or (@round == old @round + (if (old self).is_finished() { 1 } else { 0 })
        and @banked.room == (old self).settled().room
        and @banked.page == (old self).settled().page)
  }
  claim every method except [new_game, dismiss, add_to_signed] {
    identical(self, old self) or @banked.guests == (old self).settled().guests
  }

  // Once a finished round has given way, even to a new game, its id never comes back. An unfinished
  // one keeps its id.
  claim every method except [add_to_signed] {
    identical(self, old self)
      or old @round_id == no_round
      or @round_id == old @round_id + (if (old self).is_finished() { 1 } else { 0 })
  }

pub Party is Json

spec fn is_unplayed(party: Party) -> Bool {
  party.ballots.size == 0
    and every note in party.notes { note.stage == :open and note.vote is none }
}

spec fn starts_afresh(was: Party, now: Party) -> Bool { is_unplayed(now) and now.deal > was.deal }

// The guests that the round is played with, and the authors, stay as they were. A note goes forward
// by one stage at most, and its vote changes only while it stays open.
spec fn plays_on(was: Party, now: Party) -> Bool {
  now.played_with() == was.played_with()
    and now.deal == was.deal
    and every number, note in now.notes {
      earlier = was.notes[number]
      note.author == earlier.author and match (earlier.stage, note.stage) {
        (:open, :open) => true
        (:open, :guessed)
          | (:guessed, :guessed)
          | (:guessed, :confessed)
          | (:confessed, :confessed) => note.vote == earlier.vote
        else => false
      }
    }
}

pub fn Party.new(guests: [Guest], seed: Size) -> Party {
  require guests.size <= max_guests
  claim result.guests == guests and is_unplayed(result)

  var notes = List.filled_by(guests.size, author => Note { author })
  var rng = random.new(u64.wrap(seed))
  rng.shuffle(edit notes)
  Party { guests, notes, round_id: if guests.is_empty() { no_round } else { 1 } }
}

// The next deal goes up by the seed, and not just by one, so a party that was cleared and booked
// again doesn't repeat the last one's deals.
fn Party.dealt_again(self, guests: [Guest], seed: Size) -> Party {
  proved require @banked.guests.size <= guests.size <= max_guests

  Party {
    ..Party(guests, seed),
    round: @round,
    round_id: if @round_id == no_round { 1 + seed } else { @round_id },
    banked: copy @banked,
    deal: @deal + 1 + seed,
  }
}

pub fn Party.seat_of(self, name: Str?) -> Seat? {
  claim match result {
    some(seat) => seat < @guests.size and name == @guests[seat].name
    none => every guest in @guests { name != guest.name }
  }

  wanted = try name
  @guests.find_where(guest => guest.name == wanted)
}

pub fn Party.has_every_note(self) -> Bool {
  claim result == every guest in @guests { guest.unsigned != "" }

  @guests.all(guest => guest.has_note())
}

// Whether starting again would lose anything.
pub fn Party.has_begun(self) -> Bool {
  claim result == not is_unplayed(self)

  not @ballots.is_empty() or @notes.any(note => note.stage != :open or note.vote is not none)
}

pub fn Party.is_finished(self) -> Bool {
  claim result == (@notes.size > 0 and every note in @notes { note.stage == :confessed })

  not @notes.is_empty() and @notes.all(note => note.stage == :confessed)
}

// Only the note `number` may differ.
spec fn keeps_the_rest(was: Party, now: Party, number: Size) -> Bool {
  identical(now, Party { ..was, notes: now.notes })
    and every other, note in was.notes { other == number or now.notes[other] == note }
}

// Nobody can change their vote once they've seen the page's guess.
pub fn Party.vote(edit self, number: Size, vote: Seat?) {
  spec is_valid = (old self).has_every_note() and if vote is some(seat) { seat < old @guests.size }
  claim keeps_the_rest(old self, self, number)
  claim if (old @notes).get(number) is some(was) {
    @notes[number] == if was.stage == :open and is_valid { Note { ..was, vote } } else { was }
  }

  if not @has_every_note() { return }
  if vote is some(seat) and seat >= @guests.size { return }
  if @notes.get(number)?.stage == Stage.open { @notes[number].vote = vote }
}

pub fn Party.reveal_guess(edit self, number: Size) {
  claim keeps_the_rest(old self, self, number)
  claim if (old @notes).get(number) is some(was) {
    @notes[number]
      == if was.stage == :open and (old self).has_every_note() {
        Note { ..was, stage: :guessed }
      } else {
        was
      }
  }

  if not @has_every_note() { return }
  if @notes.get(number)?.stage == Stage.open { @notes[number].stage = :guessed }
}

pub fn Party.is_lineup_over(self) -> Bool {
  claim result == every note in @notes { note.stage != :open }

  not @notes.any(note => note.stage == :open)
}

// An author can't be unmasked before the page has guessed at every note.
pub fn Party.confess(edit self, number: Size) {
  claim keeps_the_rest(old self, self, number)
  claim if (old @notes).get(number) is some(was) {
    @notes[number]
      == if was.stage == :guessed and (old self).is_lineup_over() {
        Note { ..was, stage: :confessed }
      } else {
        was
      }
  }

  if not @is_lineup_over() { return }
  if @notes.get(number)?.stage == Stage.guessed { @notes[number].stage = :confessed }
}
