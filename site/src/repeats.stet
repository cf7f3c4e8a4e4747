// Finds the words that a text repeats from earlier in itself. They're no new evidence, so they
// don't count toward any minimum.
import ./little_words { little_word }

// Whether the run of eight words that begins at `start` also begins at an earlier word.
spec fn is_rerun(words: [Text], start: Int) -> Bool {
  0 <= start <= words.size - 8
    and any earlier in 0..start { words[earlier..earlier + 8] == words[start..start + 8] }
}

pub spec fn is_repeat(words: [Text], at: Int) -> Bool {
  any start in at - 7..=at { is_rerun(words, start) }
}

pub spec fn is_little(words: [Text], at: Int) -> Bool {
  0 <= at < words.size and little_word(words[at]) is not none
}
