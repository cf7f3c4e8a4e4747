// Keeps score, for the room, the page and each guest.
import ./comparison { Comparison }
import ./exhibit { Exhibit }
import ./minimums { Shortfall, passage_minimum }
import ./repeats { Measure }
import ./verdict { Seat }

pub const for_naming_the_author = 2
pub const for_fooling_a_guest = 1
pub const for_fooling_the_page = 2

// The room and the page get a point for each of these. `answers` has an accusation, or none, for
// each note.
pub fn right_answers(answers: [Seat?], notes: [Exhibit]) -> Int {
  require answers.size == notes.size
  claim result == range_list(0, notes.size)
    .count(number => answers[number] is some(seat) and notes[number].author == seat)

  // A point for a masked note would give its author away.
  claim result <= notes.count(note => note.author is not none)

  var total = 0
  for number, note in notes {
    if note.author is some(author) and answers[number] == author { total += 1 }
  }

  total
}

// What the page made of a note: whom it named, and how many of the note's words count.
pub data Reading { guess: Seat?, measure: Measure }

pub fn Reading.of(comparison: Comparison) -> Reading {
  claim result.guess == comparison.guess() and result.measure == comparison.passage_measure

  Reading { guess: comparison.guess(), measure: comparison.passage_measure }
}

// How well a note hid its author. One that's under a passage's minimums isn't judged.
pub type Disguise = unjudged(Shortfall) | fooled(guests: Size, is_page_fooled: Bool)

pub fn Disguise.of(author: Seat, answers: [Seat?], reading: Reading) -> Disguise {
  if passage_minimum.shortfall(reading.measure) is some(how) { return :unjudged(how) }
  var guests: Size = 0
  for voter, answer in answers {
    if voter != author and answer is some(suspect) and suspect != author { guests += 1 }
  }

  :fooled(guests, reading.guess is some(suspect) and suspect != author)
}

spec fn names_another(answer: Seat?, author: Seat) -> Bool {
  answer is not none and answer != author
}

spec fn authors_due(author: Seat, answers: [Seat?], reading: Reading) -> Int {
  if reading.measure.words < 80 or reading.measure.little_words < 12 { return 0 }
  range_list(0, answers.size)
      .count(voter => voter != author and names_another(answers[voter], author))
    + if names_another(reading.guess, author) { 2 } else { 0 }
}

// What one note earns the guest at `seat`.
pub fn earned(seat: Seat, note: Exhibit, reading: Reading) -> Int {
  claim result == match note.author {
    none => 0
    some(author) if seat == author => authors_due(author, note.answers, reading)
    some(author) => if seat < note.answers.size and note.answers[seat] == author { 2 } else { 0 }
  }

  // Nobody loses by taking part, and a note that everyone saw through earns its author nothing.
  claim result >= 0
  claim if note.author == seat
      and (reading.guess else seat) == seat
      and (every voter, answer in note.answers { voter == seat or (answer else seat) == seat }) {
    result == 0
  }

  author = note.author else return 0
  if seat != author {
    return if note.answers.get(seat) is some(answer) and answer == author {
      for_naming_the_author
    } else {
      0
    }
  }

  :fooled(guests, is_page_fooled) = Disguise.of(author, note.answers, reading) else return 0
  guests * for_fooling_a_guest + if is_page_fooled { for_fooling_the_page } else { 0 }
}
