// Tests one passage against every suspect. The dry run and the lineup both come through here.
import ./echoes { echo_count, kept_places, unshared, without_echoes }
import ./print { Percent, Print, likeness }
import ./repeats { Measure, Writing, is_little, is_repeat }
import ./tally { Tally }
import ./verdict { Fit, Seat, Verdict, decide }

// Each suspect's signed writing, by seat.
pub type Samples = [Writing]

// A suspect's print as it was tested. It lacks the `left_out` words that echo the passage.
pub data Candidate { print: Print, measure: Measure, likeness: Percent, left_out: Int }

pub type Comparison {
  pub readonly passage: Print,
  pub readonly passage_measure: Measure,
  pub readonly candidates: List<Candidate>,
  pub readonly verdict: Verdict,
}
  // The verdict rests on these prints and their measures, and on nothing else.
  claim every candidate in @candidates {
    candidate.likeness == likeness(@passage.bends, candidate.print.bends)
  }
  claim @verdict == verdict_on(@passage_measure, @candidates)

// The places of the passage's words that count toward its minimums.
spec fn counted_in_passage(passage: [Text]) -> [Int] {
  range_list(0, passage.size).filter(at => not is_repeat(passage, at))
}

// The places of a sample's words that count, when it's tested against the passage.
spec fn counted_in_sample(sample: [Text], passage: [Text]) -> [Int] {
  unshared(sample, passage).filter(at => not is_repeat(sample, at))
}

// Whether these are the figures for a text in which only the words at `counted` count.
spec fn measures(measure: Measure, words: [Text], counted: [Int]) -> Bool {
  measure.words == counted.size
    and measure.little_words == counted.count(at => is_little(words, at))
    and measure.repeats == range_list(0, words.size).count(at => is_repeat(words, at))
}

spec fn reaches(min_words: Int, min_little: Int, words: [Text], counted: [Int]) -> Bool {
  counted.size >= min_words and counted.count(at => is_little(words, at)) >= min_little
}

pub fn compare(passage: [Text], samples: Samples) -> Comparison {
  claim result.passage.tally == Tally.of(passage)
  claim result.candidates.size == samples.size

  // A passage never contributes to a print that it's tested against.
  claim every seat, candidate in result.candidates {
    candidate.print.tally == Tally.of(without_echoes(samples[seat].words, passage))
  }

  // The page says how many words each print lost.
  claim every seat, candidate in result.candidates {
    candidate.left_out == echo_count(samples[seat].words, passage)
      and candidate.left_out + candidate.print.tally.total == samples[seat].words.size
  }

  // The prints have their repeats in them, but the figures that the verdict goes by don't.
  claim measures(result.passage_measure, passage, counted_in_passage(passage))
  claim every seat, candidate in result.candidates {
    measures(
      candidate.measure,
      samples[seat].words,
      counted_in_sample(samples[seat].words, passage),
    )
  }

  // Nobody is named unless the passage and every sample reach their minimums without their repeats.
  claim if result.verdict is :named(_) {
    reaches(80, 12, passage, counted_in_passage(passage)) and every sample in samples {
      reaches(200, 30, sample.words, counted_in_sample(sample.words, passage))
    }
  }

  print = Print.of(passage)
  passage_measure = Writing.of(passage).measure()
  var candidates = List<Candidate>()
  for sample in samples {
    places = kept_places(sample.words, passage)
    kept = Print.of(places.map(at => sample.words[at]))
    candidates.push(Candidate {
      print: kept,
      measure: sample.measure_only(places),
      likeness: likeness(print.bends, kept.bends),
      left_out: sample.words.size - kept.tally.total,
    })
  }

  Comparison {
    passage: print,
    passage_measure,
    verdict: verdict_on(passage_measure, candidates),
    candidates,
  }
}

fn verdict_on(passage: Measure, candidates: [Candidate]) -> Verdict {
  decide(passage, candidates.map(one => Fit { measure: one.measure, likeness: one.likeness }))
}

// The rule about undecided verdicts, said of the comparison's own figures.
pub proof fn naming_takes_good_evidence(comparison: Comparison, seat: Seat) {
  spec passage = comparison.passage_measure
  spec candidates = comparison.candidates
  spec is_good = candidates.size >= 2
    and passage.words >= 80
    and passage.little_words >= 12
    and seat < candidates.size
    and every other, candidate in candidates {
      candidate.measure.words >= 200
        and candidate.measure.little_words >= 30
        and (other == seat or candidates[seat].likeness >= candidate.likeness + 6)
    }

  claim (comparison.verdict == :named(seat)) == is_good
}

// The reason that the page gives for being undecided is true of the comparison's own figures.
pub proof fn every_doubt_is_true(comparison: Comparison) {
  spec passage = comparison.passage_measure
  spec candidates = comparison.candidates
  claim if comparison.verdict is :undecided(doubt) {
    match doubt {
      :too_few_suspects => candidates.size < 2
      :thin_passage(:too_short) => passage.words < 80
      :thin_passage(:too_few_little_words) => passage.little_words < 12
      :thin_sample(seat, :too_short) =>
        seat < candidates.size and candidates[seat].measure.words < 200
      :thin_sample(seat, :too_few_little_words) =>
        seat < candidates.size and candidates[seat].measure.little_words < 30
      :close_match(leader, rival) => leader != rival
        and leader < candidates.size
        and rival < candidates.size
        and 0 <= candidates[leader].likeness - candidates[rival].likeness < 6
    }
  }
}

// Nobody is named while another suspect has the very same counts.
pub proof fn twins_are_never_named(comparison: Comparison, one: Seat, other: Seat) {
  spec candidates = comparison.candidates

  require one != other and one < candidates.size and other < candidates.size
  require candidates[one].print.tally == candidates[other].print.tally

  claim comparison.verdict != :named(one)
}

// How a guess turned out.
pub table Outcome | label: Str {
  right           | "Right"
  wrong           | "Wrong"
  undecided       | "Undecided"
}

pub fn outcome_of(guess: Seat?, author: Seat) -> Outcome {
  claim (result == :right) == (guess == author) and (result == :undecided) == (guess is none)

  seat = guess else return :undecided
  if seat == author { :right } else { :wrong }
}

pub fn Comparison.guess(self) -> Seat? {
  claim if result is some(seat) { @verdict == :named(seat) } else { @verdict is :undecided(_) }

  if @verdict is :named(seat) { seat } else { none }
}
