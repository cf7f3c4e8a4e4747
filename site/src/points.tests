fn note_by(author: Seat?) -> Exhibit {
  Exhibit {
    text: "",
    vote: none,
    stage: if author is none { :guessed } else { :confessed },
    author,
  }
}

test "only a right answer to an unmasked note is a point" {
  notes = [note_by(1), note_by(0), note_by(2), note_by(none), note_by(none)]
  expect right_answers([1, 2, none, 3, none], notes) == 1
}

fn reading(guess: Seat?, words: Size = 80, little_words: Size = 12) -> Reading {
  Reading { guess, measure: Measure { words, little_words, repeats: 0 } }
}

// What guest 1's note earns each of four guests.
fn earnings(answers: List<Seat?>, reading: Reading) -> List<Int> {
  List.filled_by(4, seat => earned(seat, Exhibit { ..note_by(1), answers }, reading))
}

test "naming the author earns 2, and the author gets 1 for each guest fooled and 2 for the page" {
  expect earnings([1, none, 0, 3], reading(1)) == [2, 2, 0, 0]
  expect earnings([1, none, 1, 2], reading(0)) == [2, 3, 2, 0]
}

test "a blank, an undecided verdict and the author's own answer earn nothing" {
  expect earnings([none, each(0, 1), none, none], reading(none)) == [0, 0, 0, 0]
}

test "a note that's under either minimum earns its author nothing, but can still be named" {
  short = each(reading(0, words: 79), reading(0, little_words: 11))
  expect earnings([1, none, 0, 0], short) == [2, 0, 0, 0]
}
