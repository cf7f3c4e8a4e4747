fn counted(words: Size, little_words: Size) -> Measure {
  Measure { words, little_words, repeats: 0 }
}

fn among(likenesses: [Percent]) -> Verdict {
  decide(counted(100, 40), likenesses.map(likeness => Fit { measure: counted(300, 100), likeness }))
}

test among {
  []               => :undecided(:too_few_suspects)
  [99]             => :undecided(:too_few_suspects)
  [70, 76]         => :named(1)
  [70, 75]         => :undecided(:close_match(1, 0))
  [80, 80, 20]     => :undecided(:close_match(0, 1))
  [80, 20, 77]     => :undecided(:close_match(0, 2))
  [60, 20, 90, 84] => :named(2)
}

test "a verdict needs 80 words of passage, 12 of them little, and 200 from every suspect" {
  clear = [
    Fit { measure: counted(200, 30), likeness: 90 },
    Fit { measure: counted(200, 30), likeness: 10 },
  ]
  expect decide(counted(80, 12), clear) == :named(0)
  expect decide(counted(79, 12), clear) == :undecided(:thin_passage(:too_short))
  expect decide(counted(80, 11), clear) == :undecided(:thin_passage(:too_few_little_words))
  expect decide(counted(80, 12), [clear[0], Fit { measure: counted(199, 30), likeness: 10 }])
    == :undecided(:thin_sample(1, :too_short))
}

test "too few little words in a sample come after a short sample, and before a close match" {
  enough = Fit { measure: counted(200, 30), likeness: 90 }
  sparse = Fit { ..enough, measure: counted(200, 29) }
  short = Fit { ..enough, measure: counted(199, 30) }
  expect decide(counted(80, 11), [sparse, short])
    == :undecided(:thin_passage(:too_few_little_words))
  expect decide(counted(80, 12), [sparse, short]) == :undecided(:thin_sample(1, :too_short))
  expect decide(counted(80, 12), [enough, sparse])
    == :undecided(:thin_sample(1, :too_few_little_words))
  expect decide(counted(80, 12), [enough, enough]) == :undecided(:close_match(0, 1))
}
