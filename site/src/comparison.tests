import ./writers { signed, writing }

test "a passage is matched with the suspect who shares its habit" {
  samples = [writing("the", "a", 200), writing("but", "b", 200), writing("of", "c", 200)]
  comparison = compare(writing("but", "note", 80), signed(samples))
  expect comparison.verdict == :named(1) and comparison.guess() == 1
  expect comparison.candidates.map(one => one.left_out) == [0, 0, 0]
}

test "suspects with the same counts have the same print, and can't be told apart" {
  comparison = compare(
    writing("but", "note", 80),
    signed([writing("but", "a", 200), writing("but", "b", 200)]),
  )
  expect comparison.candidates[0] == comparison.candidates[1]
  expect comparison.verdict == :undecided(:close_match(0, 1)) and comparison.guess() is none
}

test "copying the passage into a signed sample changes nothing about its print" {
  note = writing("but", "note", 100)
  honest = writing("the", "a", 200)
  other = writing("of", "b", 200)
  padded = compare(note, signed([note + honest + note, other])).candidates[0]
  expect padded.print == compare(note, signed([honest, other])).candidates[0].print
  expect padded.left_out == 200
}

test "a sample that's long enough only with the passage in it is too short" {
  note = writing("but", "note", 100)
  samples = [writing("the", "a", 200), writing("but", "b", 199) + note]
  expect compare(note, signed(samples)).verdict == :undecided(:thin_sample(1, :too_short))
}

test "a passage's little words don't count again when they're repeated" {
  samples = signed([writing("the", "a", 200), writing("but", "b", 200)])
  rest = writing("mot", "rest", 60)
  (eleven, twelve) = (writing("but", "note", 22), writing("but", "note", 24))
  expect compare(eleven + rest + eleven, samples).verdict
    == :undecided(:thin_passage(:too_few_little_words))
  expect compare(twelve + rest + twelve, samples).verdict == :named(1)
}

test "leaving words out of a sample neither makes a repeat nor unmakes one" {
  (note, phrase) = (writing("but", "note", 80), writing("so", "phrase", 8))

  // Without the note in its middle, the second phrase would be a whole one.
  split = phrase + phrase[..4] + note + phrase[4..]

  // The passage takes the end of the first phrase with it, and leaves the second alone.
  clipped = phrase + note[..4] + phrase
  candidates = compare(phrase[4..] + note, signed([split, clipped])).candidates
  expect candidates[0].measure == Measure { words: 16, little_words: 8, repeats: 0 }
  expect candidates[1].measure == Measure { words: 4, little_words: 2, repeats: 8 }
}

test outcome_of {
  2, 2    => :right
  0, 2    => :wrong
  none, 0 => :undecided
}
