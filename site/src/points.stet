// Keeps score, for the room and for the page alike.
import ./party { Exhibit }
import ./verdict { Seat }

// `answers` has an accusation, or none, for each note.
pub fn points(answers: [Seat?], notes: [Exhibit]) -> Int {
  require answers.size == notes.size
  claim result == range_list(0, notes.size)
    .count(number => answers[number] is some(seat) and notes[number].author == seat)

  // A point for a masked note would give its author away.
  claim result <= notes.count(note => note.author is not none)

  var total = 0
  for number, note in notes {
    if note.author is some(author) and answers[number] == author { total += 1 }
  }

  total
}
