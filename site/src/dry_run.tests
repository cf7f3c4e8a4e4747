import ./little_words { index_of }
import ./writers { signed, writing }

test piece_starts {
  99   => []
  100  => [0]
  350  => [0, 116, 232]
  5000 => [0, 1000, 2000, 3000, 4000]
}

test "each piece is tested against what's left of its own sample, and all of the others" {
  trials = dry_run(signed([writing("the", "a", 300), writing("but", "b", 400)]))
  expect trials.map(trial => trial.author) == [0, 0, 0, 1, 1, 1, 1]
  expect trials.all(trial => trial.outcome() == :right)
  expect trials[0].comparison.candidates.map(one => one.print.tally.total) == [200, 400]
  expect trials[6].comparison.candidates.map(one => one.print.tally.total) == [300, 300]
}

test "a habit that shows only in the held-back piece can't give its author away" {
  trials = dry_run(signed([
    writing("but", "odd", 100) + writing("the", "a", 200),
    writing("but", "b", 300),
  ]))
  expect trials[0].comparison.candidates[0].print.tally.counts[index_of("but")] == 0
  expect trials.map(trial => trial.outcome())[..3] == [Outcome.wrong, :right, :right]
}

test "pasting one paragraph three times doesn't earn a track record" {
  paragraph = writing("the", "a", 100)
  trials = dry_run(signed([paragraph + paragraph + paragraph, writing("but", "b", 300)]))
  expect trials[0].comparison.verdict == :undecided(:thin_sample(0, :too_short))
}

test "a track record counts each outcome" {
  samples = signed([writing("the", "a", 200), writing("but", "b", 200)])
  named = compare(writing("but", "piece", 100), samples)
  right = Trial { author: 1, from: 0, comparison: named }
  wrong = Trial { ..right, author: 0 }
  undecided = Trial { ..right, comparison: compare([], samples) }
  record = TrackRecord.of([right, undecided, right, wrong, right, undecided])
  expect record == TrackRecord { right: 3, wrong: 1, undecided: 2 } and record.total() == 6
}

test "a piece's repeats are the whole sample's, but it's tested as a note would be" {
  opening = writing("the", "a", 350)
  samples = signed([opening + opening[..50], writing("but", "b", 200)])
  last = dry_run(samples)[3]
  expect last.from == 300 and samples[0].repeats_between(300, 400) == 50
  expect last.comparison.passage_measure.words == 100 and last.outcome() == :right
}
