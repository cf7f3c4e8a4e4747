// Tries the method on pieces of the signed samples, whose writers are known.
import ./comparison { Comparison, Outcome, Samples, compare, outcome_of }
import ./echoes { a_copy_is_left_out, is_echo }
import ./verdict { Seat }

// A piece is about as long as an unsigned note. Longer ones would flatter the method.
pub const piece_words = 100
pub const max_pieces = 5

// A test of the piece that begins at word `from` of the author's sample.
pub data Trial { author: Seat, from: Size, comparison: Comparison }

pub fn Trial.outcome(self) -> Outcome { outcome_of(@comparison.guess(), @author) }

// Holds back each piece in turn, and tests it as if it were unsigned.
pub fn dry_run(samples: Samples) -> List<Trial> {
  claim every trial in result { is_fair(trial, samples) }
  claim result.size == samples.sum(sample => min(sample.size / piece_words, max_pieces))

  var trials = List<Trial>()
  for author, sample in samples {
    for from in piece_starts(sample.size) {
      comparison = compare(sample[from..from + piece_words], samples)
      trials.push(Trial { author, from, comparison })
    }
  }

  trials
}

// The piece gets the same test that a note does, which leaves out its words as echoes.
spec fn is_fair(trial: Trial, samples: Samples) -> Bool {
  trial.author < samples.size
    and trial.from + piece_words <= samples[trial.author].size
    and trial.comparison
      == compare(samples[trial.author][trial.from..trial.from + piece_words], samples)
}

// No word of a held-back piece counts toward its own author's print.
pub proof fn a_piece_is_held_back(sample: [Text], from: Size, at: Size) {
  require from + piece_words <= sample.size and from <= at < from + piece_words
  claim is_echo(sample, sample[from..from + piece_words], at)

  // A piece is a copy of itself.
  a_copy_is_left_out(sample, sample[from..from + piece_words], from, at)
}

// The pieces are spread along the sample, and don't overlap.
fn piece_starts(size: Size) -> List<Size> {
  claim result.size == min(size / piece_words, max_pieces)
  claim every from in result { from + piece_words <= size }
  claim every i in 1..result.size { result[i - 1] + piece_words <= result[i] }

  count = min(size / piece_words, max_pieces)
  if count == 0 { return [] }
  stride = size / count
  List.filled_by(count, piece => piece * stride)
}

pub data TrackRecord { right: Int, wrong: Int, undecided: Int }

pub fn TrackRecord.of(outcomes: [Outcome]) -> TrackRecord {
  claim result.right + result.wrong + result.undecided == outcomes.size

  TrackRecord {
    right: outcomes.count(outcome => outcome == :right),
    wrong: outcomes.count(outcome => outcome == :wrong),
    undecided: outcomes.count(outcome => outcome == :undecided),
  }
}

pub fn TrackRecord.total(self) -> Int { @right + @wrong + @undecided }
