import ./little_words { index_of }
import ./words { words_of }

fn print_of(text: Str) -> Print { Print.of(words_of(text)) }

test "no words make a print with no bends" {
  expect print_of("").bends.all(bend => bend == 0)
  expect print_of("").favorites(3) == []
}

// These figures were worked out separately, from the formula in README.md.
test "each word bends its ridges by how far its use is from the usual" {
  print = print_of("but but but of the the cat ".repeat(2) + "cat ".repeat(86))
  expect ["but", "of", "the", "and", "very"].map(label => print.bends[index_of(label)])
    == [100, -8, -17, -61, -14]
  expect print.favorites(3) == [index_of("but")]
}

test "order, capitals, punctuation and the choice of long words leave a print as it is" {
  expect print_of("The owl and the cat went to sea.")
    == print_of("to THE shops, and... the big red bus!")
  expect print_of("The owl and the cat").bends != print_of("The owl but the cat").bends
}

test "favorites come in order of fondness" {
  print = print_of("very very very very just just just which which the")
  expect print.favorites(2) == [index_of("very"), index_of("just")]
}

test "likeness runs from 100 for the same bends to 0 for opposite ones" {
  fond: Bends = [40; word_count]
  expect likeness(fond, fond) == 100
  expect likeness(fond, [0; word_count]) == 75
  expect likeness(fond, [-40; word_count]) == 0
  expect likeness([100; word_count], [-100; word_count]) == 0
}

test "likeness is the same from either side" (one: Bends, other: Bends) {
  expect likeness(one, other) == likeness(other, one)
}

test agreement {
  10, 25 => :agrees
  -8, 8  => :near
  50, 20 => :near
  20, 51 => :differs
}
