// Made-up writers for the tests, whose habits are too plain to mistake.
import ./repeats { Writing }

// `size` words, of which every other one is `habit`. The rest all differ, and begin with `tag`, so
// texts that have different tags share no phrase.
pub fn writing(habit: Str, tag: Str, size: Size) -> List<Text> {
  List.filled_by(size, at => if at % 2 == 0 { "{habit}" } else { "{tag}{at}" })
}

pub fn prose(habit: Str, tag: Str, size: Size) -> Text { writing(habit, tag, size).join(" ") }

// "mot1 mot2 …", none of which is little, with "the" after each of the first few.
pub fn mots(size: Size, thes: Size = 0) -> Text {
  List.filled_by(size, at => if at < thes { "mot{at + 1} the" } else { "mot{at + 1}" }).join(" ")
}

pub fn signed(texts: [List<Text>]) -> List<Writing> { texts.map(words => Writing.of(words)) }
