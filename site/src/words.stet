// Finds the words in a text. This is the only code that sees capitals and punctuation.
import unicode

// A stretch of a text as it was written: either one word, or whatever lies between two.
pub data Span { text: Text, is_word: Bool }

// Joining the spans gives the text back. An apostrophe is part of a word only between two letters
// or digits, so "don't" is one word, and 'quoted' loses its quotes.
pub fn spans(text: Str) -> List<Span> {
  chars = text.chars.list()
  var found = List<Span>()
  for at, char in chars {
    is_word = is_letter_or_digit(char) or (is_apostrophe(char) and is_inside_word(chars, at))
    if found.last()?.is_word != is_word { found.push(Span { text: "", is_word }) }
    found[found.size - 1].text.push_char(char)
  }

  found
}

// The form in which words are compared: in lower case, and with a plain apostrophe.
pub fn spelling(word: Str) -> Text { unicode.lower(word).replace("’", "'") }

pub fn words_of(text: Str) -> List<Text> {
  spans(text).filter(span => span.is_word).map(span => spelling(span.text))
}

fn is_inside_word(chars: [Char], at: Size) -> Bool {
  0 < at < chars.size - 1
    and is_letter_or_digit(chars[at - 1])
    and is_letter_or_digit(chars[at + 1])
}

fn is_apostrophe(char: Char) -> Bool { char is '\'' | '’' }

// An accent that's typed as a character of its own belongs to its letter.
fn is_letter_or_digit(char: Char) -> Bool {
  unicode.is_letter(char) or unicode.is_digit(char) or char is '\u{300}'..='\u{36f}'
}
