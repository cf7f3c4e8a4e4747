import ./little_words { index_of }
import ./words { words_of }

test "a tally counts each little word, and all the words together" {
  tally = Tally.of(words_of("The cat and the owl didn't sail, but I'm an optimist."))
  expect tally.total == 11 and tally.counts.sum() == 7
  expect ["the", "and", "n't", "but", "I", "a", "of"].map(label => tally.counts[index_of(label)])
    == [2, 1, 1, 1, 1, 1, 0]
}

test "a rate is out of 100 words, and is zero when there are none" {
  expect Tally.of(words_of("the end of the road")).rate(index_of("the")) == 40.0
  expect Tally.of([]).rate(index_of("the")) == 0.0
}
