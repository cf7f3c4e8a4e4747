// Finds the words that a text repeats from earlier in itself. They're no new evidence, so they
// don't count toward any minimum.
import ./echoes { phrase_words }
import ./little_words { little_word }

// Whether the run of eight words that begins at `start` also begins at an earlier word.
spec fn is_rerun(words: [Text], start: Int) -> Bool {
  0 <= start <= words.size - 8
    and any earlier in 0..start { words[earlier..earlier + 8] == words[start..start + 8] }
}

pub spec fn is_repeat(words: [Text], at: Int) -> Bool {
  any start in at - 7..=at { is_rerun(words, start) }
}

pub spec fn is_little(words: [Text], at: Int) -> Bool {
  0 <= at < words.size and little_word(words[at]) is not none
}

// Wherever eight words or more are pasted again, every word of the later copy is a repeat.
pub proof fn a_later_copy_is_repeats(words: [Text], first: Size, later: Size, size: Size, at: Int) {
  require first < later and size >= 8 and later + size <= words.size
  require words[first..first + size] == words[later..later + size]
  require later <= at < later + size
  claim is_repeat(words, at)

  // Some run of the copy covers the word.
  offset = min(at - later, size - 8)
  prove words[first + offset..first + offset + 8] == words[later + offset..later + offset + 8]
}

// A text as it was handed in. Its repeats and its little words are marked once, before any test
// leaves words out of it.
pub type Writing { pub readonly words: List<Text>, repeats: List<Bool>, littles: List<Bool> }
  claim @repeats.size == @words.size and @littles.size == @words.size
  claim every at in 0..@words.size { @repeats[at] == is_repeat(@words, at) }
  claim every at in 0..@words.size { @littles[at] == is_little(@words, at) }

pub fn Writing.of(words: [Text]) -> Writing {
  claim result.words == words

  var seen = Set<List<Text>>(), repeats = List<Bool>(), repeat_end = 0
  for at in 0..words.size {
    // `seen` has the runs that begin at an earlier word.
    invariant every start in 0..min(at, words.size - 7) { seen.has(words[start..start + 8]) }
    invariant every phrase in seen {
      any start in 0..min(at, words.size - 7) { words[start..start + 8] == phrase }
    }

    // The last repeated run so far ends at `repeat_end`.
    invariant repeat_end == 0 or (repeat_end - 8 < at and is_rerun(words, repeat_end - 8))
    invariant every start in 0..at {
      if is_rerun(words, start) { start + 8 <= repeat_end }
    }

    invariant every done in 0..at { repeats[done] == is_repeat(words, done) }

    if at + phrase_words <= words.size {
      phrase = words[at..at + phrase_words]
      if seen.has(phrase) { repeat_end = at + phrase_words } else { seen.add(phrase) }
    }

    repeats.push(at < repeat_end)
  }

  Writing { words, repeats, littles: words.map(word => little_word(word) is not none) }
}

pub fn Writing.repeats_between(self, from: Size, to: Size) -> Size {
  require from <= to <= @words.size
  claim result == range_list(from, to).count(at => is_repeat(@words, at))

  @repeats[from..to].count(flag => flag)
}

// How many `words` count toward a minimum, and how many of those are little. `repeats` is how many
// the whole text has.
pub data Measure { words: Size, little_words: Size, repeats: Size }

pub fn Writing.measure(self) -> Measure { @measure_only(List.filled_by(@words.size, at => at)) }

// Measures the text when only the words at `places` are left in it.
pub fn Writing.measure_only(self, places: [Int]) -> Measure {
  require every at in places { 0 <= at < @words.size }
  spec fresh = places.filter(at => not is_repeat(@words, at))
  claim result.words == fresh.size
  claim result.little_words == fresh.count(at => is_little(@words, at))
  claim result.repeats == range_list(0, @words.size).count(at => is_repeat(@words, at))

  counted = places.filter(at => not @repeats[at])
  Measure {
    words: counted.size,
    little_words: counted.count(at => @littles[at]),
    repeats: @repeats_between(0, @words.size),
  }
}
