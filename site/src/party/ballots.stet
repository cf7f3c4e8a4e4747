// The secret ballots, which are handed in before the first print.
part of party

// One guest's answer for each note, or none for a blank. `deal` is the party's when it was opened.
pub data Ballot { voter: Seat, answers: List<Seat?>, deal: Int }

fn fits(voter: Seat, answers: [Seat?], seats: Size) -> Bool {
  claim result
    == (voter < seats and answers.size == seats and every answer in answers {
      if answer is some(suspect) { suspect < seats }
    })

  voter < seats and answers.size == seats and answers.all(answer => (answer else 0) < seats)
}

pub fn Party.has_voted(self, seat: Seat) -> Bool { @ballots.has(seat) }

// The first print closes the box.
pub fn Party.is_box_open(self) -> Bool {
  claim result == (@has_every_note() and every note in @notes { note.stage == :open })

  @has_every_note() and @notes.all(note => note.stage == :open)
}

pub fn Party.hand_in_ballot(edit self, ballot: Ballot) -> BallotRefusal? {
  spec is_current =
    ballot.deal == old @deal and fits(ballot.voter, ballot.answers, old @guests.size)
  claim (result == BallotRefusal.restarted) == not is_current
  claim (result is none) == (is_current and (old self).is_box_open())
  claim if result is not none { identical(self, old self) }

  // It replaces the voter's own ballot, and changes nothing else.
  claim if result is none { @ballots.get(ballot.voter) == ballot.answers }
  claim every other: Seat {
    other == ballot.voter or @ballots.get(other) == (old @ballots).get(other)
  }

  claim identical(self, Party { ..old self, ballots: @ballots })

  if ballot.deal != @deal or not fits(ballot.voter, ballot.answers, @guests.size) {
    return :restarted
  }

  if not @is_box_open() { return :closed }
  @ballots[ballot.voter] = ballot.answers
  none
}
