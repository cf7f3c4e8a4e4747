// Tries the method on pieces of the signed samples, whose writers are known.
import ./comparison { Comparison, Outcome, Samples, compare, outcome_of }
import ./echoes { a_copy_is_left_out, is_echo }
import ./repeats { Writing, a_later_copy_is_repeats, is_repeat }
import ./verdict { Seat }

// A piece is about as long as an unsigned note. Longer ones would flatter the method.
pub const piece_words = 100
pub const max_pieces = 5

// A piece that has more repeats than this is mostly writing that could be tried already.
pub const max_piece_repeats = 50

// A test of the piece that begins at word `from` of the author's sample.
pub data Trial { author: Seat, from: Size, comparison: Comparison }

pub fn Trial.outcome(self) -> Outcome {
  claim (result == :right) == (@comparison.verdict == :named(@author))
  claim (result == :undecided) == (@comparison.verdict is :undecided(_))

  outcome_of(@comparison.guess(), @author)
}

// Holds back each piece in turn, and tests it as if it were unsigned.
pub fn dry_run(samples: Samples) -> List<Trial> {
  claim every trial in result { is_fair(trial, samples) }
  claim result.size == samples.sum(sample => fresh_starts(sample).size)

  // Each suspect is tried on their own share of pieces. Only the sample's length decides where
  // those lie, and only its repeats which are skipped, so none can be picked for turning out well.
  claim every seat, sample in samples {
    result.filter(trial => trial.author == seat).map(trial => trial.from) == fresh_starts(sample)
  }

  // Nobody is tried twice on the same place in their sample, or on the same words.
  claim every later, trial in result {
    every earlier in result[..later] {
      earlier.author != trial.author
        or are_distinct(samples[trial.author].words, earlier.from, trial.from)
    }
  }

  // Every piece that's tried is at least half new to its sample.
  claim every trial in result { is_fresh(samples[trial.author].words, trial.from) }

  var trials = List<Trial>()
  for author, sample in samples {
    for from in fresh_starts(sample) {
      comparison = compare(sample.words[from..from + piece_words], samples)
      trials.push(Trial { author, from, comparison })
    }
  }

  trials
}

spec fn pieces_due(words: Int) -> Int { min(words / 100, 5) }

spec fn is_fresh(words: [Text], from: Int) -> Bool {
  range_list(from, from + 100).count(at => is_repeat(words, at)) <= 50
}

spec fn are_distinct(words: [Text], earlier: Size, later: Size) -> Bool {
  earlier + 100 <= later
    and later + 100 <= words.size
    and words[earlier..earlier + 100] != words[later..later + 100]
}

// The piece gets the same test that a note does, which leaves out its words as echoes.
spec fn is_fair(trial: Trial, samples: Samples) -> Bool {
  trial.author < samples.size
    and trial.from + 100 <= samples[trial.author].words.size
    and trial.comparison
      == compare(samples[trial.author].words[trial.from..trial.from + 100], samples)
}

// No word of a held-back piece counts toward its own author's print.
pub proof fn a_piece_is_held_back(sample: [Text], from: Size, at: Size) {
  require from + piece_words <= sample.size and from <= at < from + piece_words
  claim is_echo(sample, sample[from..from + piece_words], at)

  // A piece is a copy of itself.
  a_copy_is_left_out(sample, sample[from..from + piece_words], from, at)
}

// Where the pieces that are tried begin.
fn fresh_starts(sample: Writing) -> List<Size> {
  claim result == piece_starts(sample.words.size).filter(from => is_fresh(sample.words, from))
  claim every later, from in result {
    every earlier in result[..later] { are_distinct(sample.words, earlier, from) }
  }

  var fresh = List<Size>()
  for from in piece_starts(sample.words.size) {
    if sample.repeats_between(from, from + piece_words) > max_piece_repeats { continue }
    prove every earlier in fresh { are_distinct(sample.words, earlier, from) } by {
      a_fresh_piece_is_no_copy(sample.words, earlier, from)
    }

    fresh.push(from)
  }

  fresh
}

proof fn a_fresh_piece_is_no_copy(words: [Text], earlier: Size, later: Size) {
  require earlier + 100 <= later and later + 100 <= words.size and is_fresh(words, later)
  claim are_distinct(words, earlier, later)

  if words[earlier..earlier + 100] == words[later..later + 100] {
    prove every at in later..later + 100 { is_repeat(words, at) } by {
      a_later_copy_is_repeats(words, earlier, later, 100, at)
    }
  }
}

// How many of the sample's pieces aren't tried, since they're mostly repeats.
pub fn skipped_pieces(sample: Writing) -> Int {
  claim result == pieces_due(sample.words.size) - fresh_starts(sample).size

  piece_starts(sample.words.size).size - fresh_starts(sample).size
}

// The pieces are spread along the sample, and don't overlap.
fn piece_starts(size: Size) -> List<Size> {
  claim result.size == pieces_due(size)
  claim every piece, from in result { from == piece * (size / result.size) and from + 100 <= size }
  claim every later, from in result {
    every earlier in result[..later] { earlier + 100 <= from }
  }

  count = min(size / piece_words, max_pieces)
  if count == 0 { return [] }
  stride = size / count
  List.filled_by(count, piece => piece * stride)
}

pub data TrackRecord { right: Int, wrong: Int, undecided: Int }

pub fn TrackRecord.of(trials: [Trial]) -> TrackRecord {
  claim result.right == trials.count(trial => trial.comparison.verdict == :named(trial.author))
  claim result.wrong
    == trials.count(trial => trial.comparison.verdict is :named(seat) and seat != trial.author)
  claim result.undecided == trials.count(trial => trial.comparison.verdict is :undecided(_))
  claim result.total() == trials.size

  TrackRecord {
    right: trials.count(trial => trial.outcome() == :right),
    wrong: trials.count(trial => trial.outcome() == :wrong),
    undecided: trials.count(trial => trial.outcome() == :undecided),
  }
}

pub fn TrackRecord.total(self) -> Int { @right + @wrong + @undecided }
