// How much writing it takes to be evidence. The verdict, the points and the screens all ask here.
import ./repeats { Measure }

// English has about 35 little words in 80. A text with very few is a list, or in another
// language, and its print says nothing about its writer.
pub data Minimum { words: Size, little_words: Size }

pub const passage_minimum = Minimum { words: 80, little_words: 12 }
pub const sample_minimum = Minimum { words: 200, little_words: 30 }

// The ways to miss a minimum. When both apply, the players are told of the first.
pub type Shortfall = too_short | too_few_little_words

pub fn Minimum.is_missed(self, measure: Measure, how: Shortfall) -> Bool {
  match how {
    :too_short => measure.words < @words
    :too_few_little_words => measure.little_words < @little_words
  }
}

pub fn Minimum.shortfall(self, measure: Measure) -> Shortfall? {
  claim (result is none) == (measure.words >= @words and measure.little_words >= @little_words)
  claim (result == Shortfall.too_short) == (measure.words < @words)

  Shortfall.all.first_where(how => @is_missed(measure, how))
}
