import ./words { words_of }

fn repeats_in(text: Str) -> Text {
  writing = Writing.of(words_of(text))
  var found = List<Text>()
  for at, word in writing.words {
    if writing.repeats[at] { found.push(word) }
  }

  found.join(" ")
}

test repeats_in {
  ""                                    => ""
  "a b c d e f g x a b c d e f g y"     => ""
  "a b c d e f g h x A, B, C, D, E, F, G, H! y" => "a b c d e f g h"
  "a b c d e f g h i a b c d e f g h i" => "a b c d e f g h i"
  "a a a a a a a a"                     => ""
  "x a a a a a a a a a y"               => "a a a a a a a a"
}

test "an email's signature counts the first time, and its little words do too" {
  signature = "With love from all of us at the lighthouse"
  emails = "Dear Ann. {signature}. The boat sank. {signature}. Send help. {signature}."
  expect Writing.of(words_of(emails)).measure()
    == Measure { words: 16, little_words: 5, repeats: 18 }
}
