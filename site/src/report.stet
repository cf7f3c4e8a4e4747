// What the screen is told about a comparison.
//
// A note that repeats signed writing costs that suspect some words, and it's most likely their own
// note. So until it's unmasked, its report is sealed. The test is the same, but the report has the
// prints and figures from the suspects' cards, and doesn't say who lost words.
import ./comparison { Comparison }
import ./exhibit { Exhibit }
import ./minimums { Shortfall, sample_minimum }
import ./print { Agreement, Percent, Print, agreements }
import ./repeats { Measure }
import ./verdict { Seat, Verdict }

// What anyone can know of a suspect's whole sample.
pub data CardFacts { print: Print, measure: Measure }

// One suspect: the print to draw and its figures, and how the passage matched the print that was
// tested.
pub data Showing {
  print: Print,
  measure: Measure,
  likeness: Percent,
  glow: List<Agreement>,
  left_out: Int,
}

// Someone `fell_thin` if their sample reached its minimum until it lost words to the passage.
pub type Conclusion = told(Verdict) | someone_fell_thin(Shortfall)

pub data Report {
  passage: Print,
  passage_measure: Measure,
  suspects: List<Showing>,
  conclusion: Conclusion,

  // Whether some words were left out that the report doesn't put down to anyone.
  hides_echoes: Bool,
}

pub fn Report.guess(self) -> Seat? {
  claim every seat: Seat { (result == seat) == (@conclusion == :told(:named(seat))) }

  if @conclusion is :told(:named(seat)) { seat } else { none }
}

// Sealed or not, a report has the guess, the likenesses and the glow of the test itself.
spec fn is_faithful(report: Report, comparison: Comparison) -> Bool {
  report.passage == comparison.passage
    and report.passage_measure == comparison.passage_measure
    and report.guess() == comparison.guess()
    and report.suspects.size == comparison.candidates.size
    and every seat, tested in comparison.candidates {
      report.suspects[seat].likeness == tested.likeness
        and report.suspects[seat].glow == agreements(comparison.passage.bends, tested.print.bends)
    }
}

pub fn Report.full(comparison: Comparison) -> Report {
  claim is_faithful(result, comparison)
  claim result.conclusion == :told(comparison.verdict) and not result.hides_echoes
  claim every seat, tested in comparison.candidates {
    result.suspects[seat].print == tested.print
      and result.suspects[seat].measure == tested.measure
      and result.suspects[seat].left_out == tested.left_out
  }

  suspects = comparison.candidates.map(tested => Showing {
    print: tested.print,
    measure: tested.measure,
    likeness: tested.likeness,
    glow: agreements(comparison.passage.bends, tested.print.bends),
    left_out: tested.left_out,
  })

  Report {
    passage: comparison.passage,
    passage_measure: comparison.passage_measure,
    suspects,
    conclusion: :told(comparison.verdict),
    hides_echoes: false,
  }
}

pub fn Report.on_note(note: Exhibit, comparison: Comparison, cards: [CardFacts]) -> Report {
  require cards.size == comparison.candidates.size
  claim is_faithful(result, comparison)
  claim if note.stage == :confessed { result == Report.full(comparison) }

  // Nothing marks out a suspect who lost words to a masked note.
  claim if note.stage != :confessed {
    every seat, shown in result.suspects {
      shown.print == cards[seat].print
        and shown.measure == cards[seat].measure
        and shown.left_out == 0
    }
      and if result.conclusion is :told(:undecided(:thin_sample(seat, :too_short))) {
        seat < cards.size
          and cards[seat].measure.words < 200
          and every earlier in 0..seat { cards[earlier].measure.words >= 200 }
      }
  }

  claim if note.stage != :confessed
      and result.conclusion is :told(:undecided(:thin_sample(seat, :too_few_little_words))) {
    seat < cards.size
      and cards[seat].measure.little_words < 30
      and every earlier in 0..seat { cards[earlier].measure.little_words >= 30 }
  }

  // But the report owns up to what it hides, and gives any other verdict as it is.
  claim if note.stage != :confessed {
    result.hides_echoes == any tested in comparison.candidates { tested.left_out > 0 }
  }

  claim if comparison.verdict is :undecided(:thin_sample(_, how)) {
    result.conclusion == :someone_fell_thin(how)
      or (result.conclusion is :told(:undecided(:thin_sample(_, told))) and told == how)
  } else {
    result.conclusion == :told(comparison.verdict)
  }

  claim if result.conclusion == :someone_fell_thin(:too_short) {
    every card in cards { card.measure.words >= 200 }
  }

  claim if result.conclusion == :someone_fell_thin(:too_few_little_words) {
    every card in cards { card.measure.little_words >= 30 }
  }

  var report = Report.full(comparison)
  if note.stage == :confessed { return report }

  report.hides_echoes = comparison.candidates.any(tested => tested.left_out > 0)
  for seat, card in cards {
    report.suspects[seat].print = card.print
    report.suspects[seat].measure = card.measure
    report.suspects[seat].left_out = 0
  }

  if comparison.verdict is :undecided(:thin_sample(_, how)) {
    report.conclusion = match cards.find_where(
      card => sample_minimum.is_missed(card.measure, how)
    ) {
      some(seat) => :told(:undecided(:thin_sample(seat, how)))
      none => :someone_fell_thin(how)
    }
  }

  report
}
