// Decides whether the evidence is good enough to name anyone.
import ./print { Percent }

pub const min_passage_words = 80
pub const min_sample_words = 200

// English has about 35 little words in 80. A text with very few is a list, or in another
// language, and its print says nothing about its writer.
pub const min_passage_little_words = 12
pub const min_sample_little_words = 30

// The closest suspect has to be this many points of likeness ahead of every other.
pub const min_lead = 6

// A seat is a suspect's position in the lineup.
pub type Seat = Size

// What's known of one suspect: how many of their sample's words count, how many of those are
// little, and how like the passage it is.
pub data Score { words: Size, little_words: Size, likeness: Percent }

// A sample is sparse if it's long enough, but has too few little words.
pub type Doubt =
  | too_few_suspects
  | short_passage
  | few_little_words
  | short_sample(Seat)
  | sparse_sample(Seat)
  | close_match(leader: Seat, rival: Seat)

pub type Verdict = named(Seat) | undecided(Doubt)

// One short sample is enough to leave the verdict open, since its writer can't be ruled out.
spec fn is_enough(words: Int, little_words: Int, scores: [Score]) -> Bool {
  scores.size >= 2
    and words >= 80
    and little_words >= 12
    and every score in scores { score.words >= 200 and score.little_words >= 30 }
}

spec fn leads_clearly(scores: [Score], seat: Int) -> Bool {
  0 <= seat < scores.size and every other, score in scores {
    other == seat or scores[seat].likeness >= score.likeness + 6
  }
}

spec fn is_true(doubt: Doubt, words: Int, little_words: Int, scores: [Score]) -> Bool {
  match doubt {
    :too_few_suspects => scores.size < 2
    :short_passage => words < 80
    :few_little_words => little_words < 12
    :short_sample(seat) => seat < scores.size and scores[seat].words < 200
    :sparse_sample(seat) => seat < scores.size and scores[seat].little_words < 30
    :close_match(leader, rival) => leader != rival
      and leader < scores.size
      and rival < scores.size
      and scores[leader].likeness - scores[rival].likeness < 6
      and every seat, score in scores {
        score.likeness <= scores[leader].likeness
          and (seat == leader or score.likeness <= scores[rival].likeness)
      }
  }
}

// Whether none of the reasons that come before this one applies.
spec fn comes_first(doubt: Doubt, words: Int, little_words: Int, scores: [Score]) -> Bool {
  has_passage = scores.size >= 2 and words >= 80 and little_words >= 12
  match doubt {
    :too_few_suspects => true
    :short_passage => scores.size >= 2
    :few_little_words => scores.size >= 2 and words >= 80
    :short_sample(_) => has_passage
    :sparse_sample(_) => has_passage and every score in scores { score.words >= 200 }
    :close_match(_, _) => is_enough(words, little_words, scores)
  }
}

// `words` and `little_words` are the passage's, without its repeats.
pub fn decide(words: Size, little_words: Int, scores: [Score]) -> Verdict {
  // A suspect is named exactly when there's enough writing and they're clearly the closest.
  claim if result is :named(seat) {
    is_enough(words, little_words, scores) and leads_clearly(scores, seat)
  }

  claim every seat in 0..scores.size {
    if is_enough(words, little_words, scores) and leads_clearly(scores, seat) {
      result == :named(seat)
    }
  }

  // Nobody is accused while someone else fits as well as they do.
  claim if result is :named(seat) {
    every other, score in scores { other == seat or score.likeness < scores[seat].likeness }
  }

  // A reason is given only when it's true, and is the first that applies.
  claim if result is :undecided(doubt) { is_true(doubt, words, little_words, scores) }
  claim if result is :undecided(doubt) { comes_first(doubt, words, little_words, scores) }

  if scores.size < 2 { return :undecided(:too_few_suspects) }
  if words < min_passage_words { return :undecided(:short_passage) }
  if little_words < min_passage_little_words { return :undecided(:few_little_words) }
  if scores.find_where(score => score.words < min_sample_words) is some(seat) {
    return :undecided(:short_sample(seat))
  }

  if scores.find_where(score => score.little_words < min_sample_little_words) is some(seat) {
    return :undecided(:sparse_sample(seat))
  }

  (leader, rival) = two_closest(scores)
  if scores[leader].likeness - scores[rival].likeness < min_lead {
    return :undecided(:close_match(leader, rival))
  }

  :named(leader)
}

fn two_closest(scores: [Score]) -> (Seat, Seat) {
  require scores.size >= 2
  claim result.0 != result.1 and result.0 < scores.size and result.1 < scores.size
  claim scores[result.0].likeness >= scores[result.1].likeness
  claim every seat, score in scores {
    seat == result.0 or score.likeness <= scores[result.1].likeness
  }

  var leader: Seat = 0, rival: Seat = 1
  for seat in 1..scores.size {
    if scores[seat].likeness > scores[leader].likeness {
      (leader, rival) = (seat, leader)
    } else if scores[seat].likeness > scores[rival].likeness {
      rival = seat
    }
  }

  (leader, rival)
}
