expect little_words.size == word_count and indexes.size == word_count

fn counts_as(spelling: Str) -> Text? {
  little_word(spelling).map(index => little_words[index].label)
}

test counts_as {
  "the"     => "the"
  "i"       => "I"
  "i'm"     => "I"
  "it's"    => "it"
  "an"      => "a"
  "isn't"   => "n't"
  "very"    => "very"
  "theatre" => none
  "its"     => none
  ""        => none
}
