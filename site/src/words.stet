// Finds the words in a text. This is the only code that sees capitals and punctuation.
import unicode

// A stretch of a text as it was written: either one word, or whatever lies between two.
pub data Span { text: Text, is_word: Bool }

// Joining the spans gives the text back. An apostrophe is part of a word only between two letters
// or digits, so "don't" is one word, and 'quoted' loses its quotes. A link is one word, up to the
// next white space.
pub fn spans(text: Str) -> List<Span> {
  chars = text.chars.list()
  var found = List<Span>(), is_in_link = false
  for at, char in chars {
    follows_word = found.last()?.is_word == true
    if char == ':' and follows_word and not is_in_link {
      is_in_link = begins_link(found[found.size - 1].text, chars[at..])
    } else if char.is_space() {
      is_in_link = false
    }

    is_word = if is_in_link {
      true
    } else if takes_no_room(char) {
      follows_word
    } else if is_apostrophe(char) {
      follows_word and begins_with_letter_or_digit(chars[at + 1..])
    } else {
      is_letter_or_digit(char)
    }

    if found.last()?.is_word != is_word { found.push(Span { text: "", is_word }) }
    found[found.size - 1].text.push_char(char)
  }

  found
}

// The form in which words are compared, which is the same however they were typed or typeset.
// Folding the case also spells out ligatures.
pub fn spelling(word: Str) -> Text {
  var plain = ""
  for char in visible(word).chars {
    plain.push_char(if is_apostrophe(char) { '\'' } else { char })
  }

  unicode.nfc(unicode.fold_full(plain))
}

// The text without its unseen characters, such as soft hyphens.
pub fn visible(text: Str) -> Text {
  var seen = ""
  for char in text.chars {
    if not unicode.is_default_ignorable(char) { seen.push_char(char) }
  }

  seen
}

pub fn words_of(text: Str) -> List<Text> {
  spans(text).filter(span => span.is_word).map(span => spelling(span.text))
}

pub fn is_link(spelling: Str) -> Bool {
  spelling.starts_with("http://") or spelling.starts_with("https://")
}

// A link looks like any other word until its colon, so that's where `spans` asks this. `word` is
// what came before the colon, and `rest` begins with it. Unseen characters may lie anywhere in
// either.
fn begins_link(word: Str, rest: [Char]) -> Bool {
  is_link(spelling(word) + first_visible(rest, "://".size))
}

fn first_visible(chars: [Char], count: Size) -> Text {
  var seen = ""
  for char in chars {
    if seen.char_count() == count { break }
    if not unicode.is_default_ignorable(char) { seen.push_char(char) }
  }

  seen
}

fn begins_with_letter_or_digit(chars: [Char]) -> Bool {
  chars.first_where(char => not takes_no_room(char)) is some(first) and is_letter_or_digit(first)
}

// An accent that's a character of its own, or an unseen one such as a soft hyphen.
fn takes_no_room(char: Char) -> Bool {
  unicode.mark_category(char) is not none or unicode.is_default_ignorable(char)
}

fn is_apostrophe(char: Char) -> Bool { char is '\'' | '’' | '‘' | '\u{2bc}' | '´' | '`' | '′' }

// Unicode counts one of the apostrophes as a letter.
fn is_letter_or_digit(char: Char) -> Bool {
  (unicode.is_letter(char) or unicode.is_digit(char)) and not is_apostrophe(char)
}
