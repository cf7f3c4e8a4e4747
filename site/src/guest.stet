// A friend's contribution, its limits, and the print that's taken from it.
import json { Json }
import unicode
import ./little_words { little_word, word_count }
import ./print { Print }
import ./ridges
import ./words { visible, words_of }

pub const max_guests = 8
pub const max_name_length = 24

// Longer writing adds little, and would make the dry run slow.
pub const max_words = 5000

// `unsigned` is this round's note, and is empty until it's handed in.
pub data Guest { name: Text, signed: Text, unsigned: Text }
Guest is Json

pub fn Guest.has_note(self) -> Bool { not @unsigned.is_empty() }

pub fn Guest.print(self) -> Print { Print.of(words_of(@signed)) }

// Two names are the same if they have the same key. A browser shows any run of spaces as one.
pub fn name_key(name: Str) -> Text { unicode.name_key(unicode.words(visible(name)).join(" ")) }

spec fn have_same_counts(one: [Text], other: [Text]) -> Bool {
  one.size == other.size and every index in 0..word_count {
    one.count(word => little_word(word) == index) == other.count(word => little_word(word) == index)
  }
}

// Identical word counts give identical prints, down to the ridges that are drawn, whatever the two
// are called, and whatever else they wrote.
pub proof fn same_counts_give_the_same_print(one: Guest, other: Guest) {
  require have_same_counts(words_of(one.signed), words_of(other.signed))
  claim one.print() == other.print()
  claim identical(ridges.draw(one.print().bends), ridges.draw(other.print().bends))
}
