// Tests one passage against every suspect. The dry run and the lineup both come through here.
import ./echoes { without_echoes }
import ./print { Percent, Print, likeness }
import ./tally { Tally }
import ./verdict { Score, Seat, Verdict, decide }

// Each suspect's signed words, by seat.
pub type Samples = [List<Text>]

// A suspect's print as it was tested. It lacks the `left_out` words that echo the passage.
pub data Candidate { print: Print, likeness: Percent, left_out: Int }

pub type Comparison {
  pub readonly passage: Print,
  pub readonly candidates: List<Candidate>,
  pub readonly verdict: Verdict,
}
  // The verdict rests on the prints that are drawn, and on nothing else.
  claim every candidate in @candidates {
    candidate.likeness == likeness(@passage.bends, candidate.print.bends)
  }
  claim @verdict == verdict_on(@passage, @candidates)

pub fn compare(passage: [Text], samples: Samples) -> Comparison {
  claim result.passage.tally == Tally.of(passage)
  claim result.candidates.size == samples.size

  // A passage never contributes to a print that it's tested against.
  claim every seat, candidate in result.candidates {
    candidate.print.tally == Tally.of(without_echoes(samples[seat], passage))
  }

  print = Print.of(passage)
  var candidates = List<Candidate>()
  for sample in samples {
    kept = Print.of(without_echoes(sample, passage))
    candidates.push(Candidate {
      print: kept,
      likeness: likeness(print.bends, kept.bends),
      left_out: sample.size - kept.tally.total,
    })
  }

  Comparison { passage: print, verdict: verdict_on(print, candidates), candidates }
}

fn verdict_on(passage: Print, candidates: [Candidate]) -> Verdict {
  scores = candidates.map(one => Score { words: one.print.tally.total, likeness: one.likeness })
  decide(passage.tally.total, passage.tally.little_total(), scores)
}

// The rule about undecided verdicts, said of the prints themselves.
pub proof fn naming_needs_good_evidence(comparison: Comparison, seat: Seat) {
  require comparison.verdict == :named(seat)
  claim comparison.passage.tally.total >= 80 and seat < comparison.candidates.size
  claim every other, candidate in comparison.candidates {
    candidate.print.tally.total >= 200
      and (other == seat or comparison.candidates[seat].likeness >= candidate.likeness + 6)
  }
}

// How a guess turned out.
pub table Outcome | label: Str {
  right           | "Right"
  wrong           | "Wrong"
  undecided       | "Undecided"
}

pub fn outcome_of(guess: Seat?, author: Seat) -> Outcome {
  seat = guess else return :undecided
  if seat == author { :right } else { :wrong }
}

pub fn Comparison.guess(self) -> Seat? {
  if @verdict is :named(seat) { seat } else { none }
}
