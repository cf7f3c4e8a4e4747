// The notes as other modules get them, without the secrets of those that are masked.
part of party

// There are none until every note is in, or the first to be handed in would have a known author.
pub fn Party.exhibits(self) -> List<Exhibit> {
  claim result.size == if @has_every_note() { @notes.size } else { 0 }
  claim every number, exhibit in result {
    note = @notes[number]
    exhibit.text == @guests[note.author].unsigned
      and exhibit.vote == note.vote
      and exhibit.stage == note.stage
      and if note.stage == :confessed {
        exhibit.author == note.author
          and exhibit.answers.size == @guests.size
          and every voter, answer in exhibit.answers {
            answer == if @ballots.get(voter) is some(answers) { answers[number] } else { none }
          }
      } else {
        exhibit.author is none and exhibit.answers.is_empty()
      }
  }

  if not @has_every_note() { return [] }
  List.filled_by(@notes.size, number => {
    note = @notes[number]
    is_unmasked = note.stage == :confessed
    Exhibit {
      text: @guests[note.author].unsigned,
      vote: note.vote,
      stage: note.stage,
      author: if is_unmasked { note.author } else { none },
      answers: if is_unmasked { @answers_for(number) } else { [] },
    }
  })
}

fn Party.answers_for(self, number: Size) -> List<Seat?> {
  List.filled_by(@guests.size, voter => (try @ballots.get(voter))[number])
}

// Two parties that differ only in who wrote the masked notes, and in what the ballots say of them,
// have the same exhibits.
pub proof fn exhibits_keep_the_secret(one: Party, other: Party) {
  require one.notes.size == other.notes.size and one.has_every_note() == other.has_every_note()
  require every number, note in one.notes {
    twin = other.notes[number]
    one.guests[note.author].unsigned == other.guests[twin.author].unsigned
      and note.vote == twin.vote
      and note.stage == twin.stage
      and if note.stage == :confessed {
        note.author == twin.author and one.answers_for(number) == other.answers_for(number)
      }
  }

  claim one.exhibits() == other.exhibits()
}
