import ./writers { writing }

test "a passage is matched with the suspect who shares its habit" {
  samples = [writing("the", "a", 200), writing("but", "b", 200), writing("of", "c", 200)]
  comparison = compare(writing("but", "note", 80), samples)
  expect comparison.verdict == :named(1) and comparison.guess() == 1
  expect comparison.candidates.map(one => one.left_out) == [0, 0, 0]
}

test "suspects with the same counts have the same print, and can't be told apart" {
  comparison =
    compare(writing("but", "note", 80), [writing("but", "a", 200), writing("but", "b", 200)])
  expect comparison.candidates[0] == comparison.candidates[1]
  expect comparison.verdict == :undecided(:close_match(0, 1)) and comparison.guess() is none
}

test "copying the passage into a signed sample changes nothing about its print" {
  note = writing("but", "note", 100)
  honest = writing("the", "a", 200)
  other = writing("of", "b", 200)
  padded = compare(note, [note + honest + note, other]).candidates[0]
  expect padded.print == compare(note, [honest, other]).candidates[0].print
  expect padded.left_out == 200
}

test "a sample that's long enough only with the passage in it is too short" {
  note = writing("but", "note", 100)
  samples = [writing("the", "a", 200), writing("but", "b", 199) + note]
  expect compare(note, samples).verdict == :undecided(:short_sample(1))
}

test outcome_of {
  2, 2    => :right
  0, 2    => :wrong
  none, 0 => :undecided
}
