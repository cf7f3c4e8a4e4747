// Decides whether the evidence is good enough to name anyone.
import ./minimums { Shortfall, passage_minimum, sample_minimum }
import ./print { Percent }
import ./repeats { Measure }

// The closest suspect has to be this many points of likeness ahead of every other.
pub const min_lead = 6

// A seat is a suspect's position in the lineup.
pub type Seat = Size

// How well one suspect fits: how much of their sample counts, and how like the passage it is.
pub data Fit { measure: Measure, likeness: Percent }

// A text is thin if it misses its minimum.
pub type Doubt =
  | too_few_suspects
  | thin_passage(Shortfall)
  | thin_sample(Seat, Shortfall)
  | close_match(leader: Seat, rival: Seat)

pub type Verdict = named(Seat) | undecided(Doubt)

// One short sample is enough to leave the verdict open, since its writer can't be ruled out.
spec fn is_enough(passage: Measure, fits: [Fit]) -> Bool {
  fits.size >= 2
    and passage.words >= 80
    and passage.little_words >= 12
    and every fit in fits { fit.measure.words >= 200 and fit.measure.little_words >= 30 }
}

spec fn leads_clearly(fits: [Fit], seat: Int) -> Bool {
  0 <= seat < fits.size
    and every other, fit in fits { other == seat or fits[seat].likeness >= fit.likeness + 6 }
}

spec fn is_true(doubt: Doubt, passage: Measure, fits: [Fit]) -> Bool {
  match doubt {
    :too_few_suspects => fits.size < 2
    :thin_passage(:too_short) => passage.words < 80
    :thin_passage(:too_few_little_words) => passage.little_words < 12
    :thin_sample(seat, :too_short) => seat < fits.size and fits[seat].measure.words < 200
    :thin_sample(seat, :too_few_little_words) =>
      seat < fits.size and fits[seat].measure.little_words < 30
    :close_match(leader, rival) => leader != rival
      and leader < fits.size
      and rival < fits.size
      and fits[leader].likeness - fits[rival].likeness < 6
      and every seat, fit in fits {
        fit.likeness <= fits[leader].likeness
          and (seat == leader or fit.likeness <= fits[rival].likeness)
      }
  }
}

// Whether none of the reasons that come before this one applies.
spec fn comes_first(doubt: Doubt, passage: Measure, fits: [Fit]) -> Bool {
  has_passage = fits.size >= 2 and passage.words >= 80 and passage.little_words >= 12
  match doubt {
    :too_few_suspects => true
    :thin_passage(:too_short) => fits.size >= 2
    :thin_passage(:too_few_little_words) => fits.size >= 2 and passage.words >= 80
    :thin_sample(_, :too_short) => has_passage
    :thin_sample(_, :too_few_little_words) => has_passage
      and every fit in fits { fit.measure.words >= 200 }
    :close_match(_, _) => is_enough(passage, fits)
  }
}

pub fn decide(passage: Measure, fits: [Fit]) -> Verdict {
  // A suspect is named exactly when there's enough writing and they're clearly the closest.
  claim if result is :named(seat) { is_enough(passage, fits) and leads_clearly(fits, seat) }

  claim every seat in 0..fits.size {
    if is_enough(passage, fits) and leads_clearly(fits, seat) { result == :named(seat) }
  }

  // Nobody is accused while someone else fits as well as they do.
  claim if result is :named(seat) {
    every other, fit in fits { other == seat or fit.likeness < fits[seat].likeness }
  }

  // A reason is given only when it's true, and is the first that applies.
  claim if result is :undecided(doubt) { is_true(doubt, passage, fits) }
  claim if result is :undecided(doubt) { comes_first(doubt, passage, fits) }

  if fits.size < 2 { return :undecided(:too_few_suspects) }
  if passage_minimum.shortfall(passage) is some(how) { return :undecided(:thin_passage(how)) }
  for how in Shortfall.all {
    if fits.find_where(fit => sample_minimum.is_missed(fit.measure, how)) is some(seat) {
      return :undecided(:thin_sample(seat, how))
    }
  }

  (leader, rival) = two_closest(fits)
  if fits[leader].likeness - fits[rival].likeness < min_lead {
    return :undecided(:close_match(leader, rival))
  }

  :named(leader)
}

fn two_closest(fits: [Fit]) -> (Seat, Seat) {
  require fits.size >= 2
  claim result.0 != result.1 and result.0 < fits.size and result.1 < fits.size
  claim fits[result.0].likeness >= fits[result.1].likeness
  claim every seat, fit in fits { seat == result.0 or fit.likeness <= fits[result.1].likeness }

  var leader: Seat = 0, rival: Seat = 1
  for seat in 1..fits.size {
    if fits[seat].likeness > fits[leader].likeness {
      (leader, rival) = (seat, leader)
    } else if fits[seat].likeness > fits[rival].likeness {
      rival = seat
    }
  }

  (leader, rival)
}
