// Keeps a passage out of the samples that it's tested against.
//
// Cutting a held-back piece out by its position wouldn't be enough. People paste a paragraph twice,
// or copy their unsigned note from their signed writing. So every phrase that a sample shares with
// the passage is left out, wherever it is, and that takes the piece itself out too.

// Two people seldom write this many words in a row the same by chance.
pub const phrase_words = 8

// A passage that's shorter than a phrase is looked for whole.
fn phrase_size(passage: [Text]) -> Size {
  claim result == min(8, passage.size)

  min(phrase_words, passage.size)
}

spec fn is_phrase_of(passage: [Text], phrase: [Text]) -> Bool {
  any from in 0..=passage.size - phrase.size { passage[from..from + phrase.size] == phrase }
}

// Whether the phrase that begins at `start` in the sample is also somewhere in the passage.
spec fn is_shared(sample: [Text], passage: [Text], start: Int) -> Bool {
  size = phrase_size(passage)
  0 <= start <= sample.size - size and is_phrase_of(passage, sample[start..start + size])
}

// Whether the sample's word at `at` is part of a shared phrase.
pub spec fn is_echo(sample: [Text], passage: [Text], at: Int) -> Bool {
  any start in at - phrase_size(passage) + 1..=at { is_shared(sample, passage, start) }
}

// The places of the sample's words that are no part of a shared phrase.
pub spec fn unshared(sample: [Text], passage: [Text]) -> [Int] {
  range_list(0, sample.size).filter(at => not is_echo(sample, passage, at))
}

// How many of the sample's words are part of a shared phrase.
pub spec fn echo_count(sample: [Text], passage: [Text]) -> Int {
  range_list(0, sample.size).count(at => is_echo(sample, passage, at))
}

pub fn without_echoes(sample: [Text], passage: [Text]) -> List<Text> {
  claim result == unshared(sample, passage).map(at => sample[at])
  claim result.size == sample.size - echo_count(sample, passage)

  kept_places(sample, passage).map(at => sample[at])
}

pub fn kept_places(sample: [Text], passage: [Text]) -> List<Int> {
  claim result == unshared(sample, passage)
  claim result.size == sample.size - echo_count(sample, passage)

  size = phrase_size(passage)
  phrases = phrases_of(passage, size)
  var kept = List<Int>(), echo_end = 0
  for at in 0..sample.size {
    // The last shared phrase so far ends at `echo_end`.
    invariant echo_end == 0
      or (echo_end - size < at and is_shared(sample, passage, echo_end - size))
    invariant every start in 0..at {
      if is_shared(sample, passage, start) { start + size <= echo_end }
    }

    // Each word so far was kept unless it's an echo.
    invariant kept == range_list(0, at).filter(done => not is_echo(sample, passage, done))
    invariant kept.size == at - range_list(0, at).count(done => is_echo(sample, passage, done))

    if at + size <= sample.size and phrases.has(sample[at..at + size]) { echo_end = at + size }
    if at >= echo_end { kept.push(at) }
  }

  kept
}

fn phrases_of(passage: [Text], size: Size) -> Set<List<Text>> {
  require size <= passage.size
  claim every from in 0..=passage.size - size { result.has(passage[from..from + size]) }
  claim every phrase in result { is_phrase_of(passage, phrase) }

  var phrases = Set<List<Text>>()
  for from in 0..=passage.size - size { phrases.add(passage[from..from + size]) }
  phrases
}

// Wherever a sample has the passage in it, however many times, every word of it is left out.
pub proof fn a_copy_is_left_out(sample: [Text], passage: [Text], from: Size, at: Size) {
  require from + passage.size <= sample.size and sample[from..from + passage.size] == passage
  require from <= at < from + passage.size
  claim is_echo(sample, passage, at)

  // Some phrase of the copy covers the word.
  size = phrase_size(passage)
  offset = min(at - from, passage.size - size)
  prove sample[from + offset..from + offset + size] == passage[offset..offset + size]
}
