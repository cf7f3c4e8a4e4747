// Counts the little words in a piece of writing.
import ./little_words { WordIndex, little_word, word_count }

// `total` counts every word, little or not, and `counts` has an entry for each little word.
pub data Tally { total: Size, counts: [Size; word_count] }

pub fn Tally.of(words: [Text]) -> Tally {
  claim result.total == words.size
  claim every index in 0..word_count {
    result.counts[index] == words.count(word => little_word(word) == index)
  }

  var counts: [Size; word_count] = [0; word_count]
  for word in words {
    if little_word(word) is some(index) { counts[index] += 1 }
  }

  Tally { total: words.size, counts }
}

// How often the word comes, in 100 words.
pub fn Tally.rate(self, index: WordIndex) -> F64 {
  if @total == 0 { 0.0 } else { 100.0 * F64(@counts[index]) / F64(@total) }
}
