fn among(likenesses: [Percent]) -> Verdict {
  decide(100, 40, likenesses.map(likeness => Score { words: 300, little_words: 100, likeness }))
}

test among {
  []               => :undecided(:too_few_suspects)
  [99]             => :undecided(:too_few_suspects)
  [70, 76]         => :named(1)
  [70, 75]         => :undecided(:close_match(1, 0))
  [80, 80, 20]     => :undecided(:close_match(0, 1))
  [80, 20, 77]     => :undecided(:close_match(0, 2))
  [60, 20, 90, 84] => :named(2)
}

test "a verdict needs 80 words of passage, 12 of them little, and 200 from every suspect" {
  clear = [
    Score { words: 200, little_words: 30, likeness: 90 },
    Score { words: 200, little_words: 30, likeness: 10 },
  ]
  expect decide(80, 12, clear) == :named(0)
  expect decide(79, 12, clear) == :undecided(:short_passage)
  expect decide(80, 11, clear) == :undecided(:few_little_words)
  expect decide(80, 12, [clear[0], Score { words: 199, little_words: 30, likeness: 10 }])
    == :undecided(:short_sample(1))
}

test "too few little words in a sample come after a short sample, and before a close match" {
  enough = Score { words: 200, little_words: 30, likeness: 90 }
  (sparse, short) = (Score { ..enough, little_words: 29 }, Score { ..enough, words: 199 })
  expect decide(80, 11, [sparse, short]) == :undecided(:few_little_words)
  expect decide(80, 12, [sparse, short]) == :undecided(:short_sample(1))
  expect decide(80, 12, [enough, sparse]) == :undecided(:sparse_sample(1))
  expect decide(80, 12, [enough, enough]) == :undecided(:close_match(0, 1))
}
