// Turns a tally into a print, and measures how alike two prints are.
//
// The method is close to the one that stylometrists call Cosine Delta. Each word is scored by how
// far its use departs from everyday English, and two writers are alike if they depart in the same
// direction.
import ./little_words { WordIndex, little_words, word_count }
import ./tally { Tally }

// How far one word bends its ridges. It's above zero for a word that's used more than usual.
pub type Bend = Int where -100 <= it <= 100
pub type Bends = [Bend; word_count]
pub type Percent = Int where 0 <= it <= 100

pub type Print { pub readonly tally: Tally, pub readonly bends: Bends }
  // The counts alone decide the bends. A print has no room for a name or for the text.
  claim @bends == bends_for(@tally)

pub fn Print.of(words: [Text]) -> Print {
  claim result.tally == Tally.of(words)

  tally = Tally.of(words)
  Print { tally, bends: bends_for(tally) }
}

// Every print is scaled so that its bends have this root mean square. Otherwise a short sample,
// whose counts are noisy, would be far from everything, and long samples would win too often.
const typical_bend = 40

// Each sample is mixed with this many words of everyday English, so that a word which is missing
// from a short one isn't taken for a word that its writer never uses.
const smoothing_words = 100.0

fn bends_for(tally: Tally) -> Bends {
  var bends: Bends = [0; word_count]
  if tally.total == 0 { return bends }

  habits = List.filled_by(word_count, index => habit(tally, index))
  spread = (habits.sum(habit => habit * habit) / F64(word_count)).sqrt()
  if spread == 0.0 { return bends }

  for index in 0..word_count {
    bends[index] = (F64(typical_bend) * habits[index] / spread).round().to_int_clamped(-100, 100)
  }

  bends
}

// The square roots make chance move a common word about as far as it moves a rare one.
fn habit(tally: Tally, index: WordIndex) -> F64 {
  usual = F64(little_words[index].usual) / 10_000.0
  rate = (F64(tally.counts[index]) + usual * smoothing_words) / (F64(tally.total) + smoothing_words)
  rate.sqrt() - usual.sqrt()
}

// The sum of the squared gaps between a print and its exact opposite.
const opposite_gaps = word_count * (2 * typical_bend) * (2 * typical_bend)

// This is 100 for the same habits, about 50 for unrelated ones, and 0 for opposite ones.
pub fn likeness(one: Bends, other: Bends) -> Percent {
  spec squared_gaps = range_list(0, 32).sum(index => {
    gap = one[index] - other[index]
    gap * gap
  })

  claim result == max(0, 100 - (squared_gaps + 1024) / 2048)

  var gaps = 0
  for index in 0..word_count { gaps += (one[index] - other[index]).pow(2) }
  max(0, 100 - (100 * gaps + opposite_gaps / 2) / opposite_gaps)
}

// How well one word's ridges line up on two prints.
pub table Agreement | label: Str {
  agrees            | "Agree"
  near              | "Near"
  differs           | "Differ"
}

pub fn agreement(one: Bend, other: Bend) -> Agreement {
  spec gap = (one - other).abs()
  claim (result == :agrees) == (gap <= 15) and (result == :differs) == (gap > 30)

  match (one - other).abs() {
    0..=15 => :agrees
    16..=30 => :near
    else => :differs
  }
}

pub fn agreements(one: Bends, other: Bends) -> List<Agreement> {
  claim result.size == 32
    and every index, glow in result { glow == agreement(one[index], other[index]) }

  List.filled_by(word_count, index => agreement(one[index], other[index]))
}

// The words that the writer is fondest of, beginning with the most telling.
pub fn Print.favorites(self, limit: Size) -> List<WordIndex> {
  var fond = List<WordIndex>()
  for index in 0..word_count {
    if @bends[index] > 0 { fond.push(index) }
  }

  // Several bends can be at their limit, so the order comes from the habits behind them.
  fond.sort_with((one, other) => habit(@tally, one) > habit(@tally, other))
  fond.truncate(limit)
  fond
}
