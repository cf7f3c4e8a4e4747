import ./words { words_of }

expect little_words.size == word_count and indexes.size == word_count

fn counts_as(spelling: Str) -> Text? {
  little_word(spelling).map(index => little_words[index].label)
}

test counts_as {
  "the"     => "the"
  "i"       => "I"
  "i'm"     => "I"
  "it's"    => "it"
  "an"      => "a"
  "isn't"   => "n't"
  "very"    => "very"
  "theatre" => none
  "its"     => none
  ""        => none
}

// How many words a text has, and its little ones in order.
fn read_out(text: Str) -> (Int, List<Text>) {
  words = words_of(text)
  (words.size, words.filter_map(word => counts_as(word)))
}

test read_out {
  "See https://example.com/the/end/of/it?a=1 now" => (3, [])
  "[the page](https://example.com/of), and so"    => (5, ["the", "and", "so"])
  "HTTP://example.com/don't"                      => (1, [])
  "www.example.com/the"                           => (4, ["the"])
  "shouldn't've Wouldn’t’ve I'd've don'ts"        => (4, ["n't", "n't", "I"])
}

test "a contraction counts once, as an n't if it has one and else as its first part" {
  (word, little) = each(
    ("shouldn't", "n't"),
    ("Can’t", "n't"),
    ("I'dn't", "n't"),
    ("I'd", "I"),
    ("it'll", "it"),
    ("you'd'nt", "you"),
  )

  expect read_out(word + each("", "'", "'ve", "’VE", "'a", "'ve'd")) == (1, [little])
}

// For other modules' tests, the index of a word that's known to be in the list, such as "the" or
// "I".
pub fn index_of(label: Str) -> WordIndex {
  indexes.get(label.lower_ascii()) else panic("that isn't a little word")
}
