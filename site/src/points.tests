fn note_by(author: Seat?) -> Exhibit {
  Exhibit {
    text: "",
    vote: none,
    stage: if author is none { :guessed } else { :confessed },
    author,
  }
}

test "only a right answer to an unmasked note is a point" {
  notes = [note_by(1), note_by(0), note_by(2), note_by(none), note_by(none)]
  expect points([1, 2, none, 3, none], notes) == 1
}
