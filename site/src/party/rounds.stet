// Banking a finished round's points, and collecting the next round's notes.
part of party

// This tests the notes afresh, so what's banked can't come from a tab that's out of date.
fn Party.round_scores(self) -> Scores {
  claim result.guests.size <= @guests.size

  samples = @played_with().map(guest => Writing.of(words_of(guest.signed)))
  notes = @exhibits()
  Scores.of_round(notes, notes.map(note => Reading.of(compare(words_of(note.text), samples))))
}

// All that was earned in finished rounds.
fn Party.settled(self) -> Scores {
  spec earned = @round_scores()
  claim if not @is_finished() { result == @banked }
  claim if @is_finished() {
    result.room == @banked.room + earned.room
      and result.page == @banked.page + earned.page
      and every seat: Seat { result.at(seat) == @banked.at(seat) + earned.at(seat) }
  }

  // Playing on never costs anyone a point that they had.
  claim result.room >= @banked.room and result.page >= @banked.page
  claim every seat: Seat { result.at(seat) >= @banked.at(seat) }

  if @is_finished() { @banked.plus(@round_scores()) } else { @banked }
}

spec fn awaits_every_note(was: Party, now: Party) -> Bool {
  now.guests.size == was.guests.size and every seat, guest in now.guests {
    guest.name == was.guests[seat].name
      and guest.signed == was.guests[seat].signed
      and guest.unsigned == ""
  }
}

fn Party.without_notes(self, seed: Size) -> Party {
  guests = @guests.map(guest => Guest { ..guest, unsigned: "" })
  Party { ..@dealt_again(guests, seed), round_id: @round_id + 1 }
}

pub fn Party.next_round(edit self, seed: Size) {
  claim if (old self).is_finished() {
    awaits_every_note(old self, self) and @round == old @round + 1
  } else {
    identical(self, old self)
  }

  if not @is_finished() { return }
  self = Party { ..@without_notes(seed), round: @round + 1, banked: @settled() }
}

pub fn Party.new_game(edit self, seed: Size) {
  claim if (old self).is_finished() {
    awaits_every_note(old self, self) and @round == 1 and @banked == Scores {}
  } else {
    identical(self, old self)
  }

  if not @is_finished() { return }
  self = Party { ..@without_notes(seed), round: 1, banked: Scores {} }
}

// Takes a note from a guest who has yet to write one.
pub fn Party.hand_in_note(edit self, name: Str, text: Str, seed: Size) -> Refusal? {
  spec place = (old self).seat_of(name)
  claim (result is none)
    == (place is some(seat)
      and not (old @guests)[seat].has_note()
      and 1 <= words_of(text).size <= 5000)

  claim if result is not none { identical(self, old self) }
  claim @guests.size == old @guests.size and every seat, was in old @guests {
    @guests[seat].name == was.name
      and @guests[seat].signed == was.signed
      and @guests[seat].unsigned
        == if result is none and place == seat { text } else { was.unsigned[..] }
  }

  seat = @seat_of(name) else return :outdated
  if @guests[seat].has_note() { return :outdated }
  if note_refusal(text) is some(refusal) { return refusal }
  var guests = copy @guests
  guests[seat].unsigned = text
  self = @dealt_again(guests, seed)
  none
}
