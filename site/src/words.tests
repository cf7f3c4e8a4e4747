import ./little_words { little_word }

test words_of {
  ""                           => []
  " … 🙂 ❤️ !"                 => []
  "The END, the end."          => ["the", "end", "the", "end"]
  "Don’t—don't 'quote' me"     => ["don't", "don't", "quote", "me"]
  "out-of-date\n_and_\u{a0}42" => ["out", "of", "date", "and", "42"]
  "Café the\u{301}"            => ["café", "thé"]
  "'the dogs' "                => ["the", "dogs"]
}

test "a soft hyphen doesn't make a little word, and an odd apostrophe doesn't lose one" {
  expect words_of("the\u{ad}atre don´t") == ["theatre", "don't"]
}

test "the spans of a text join up to give the text" (text: Text) {
  expect spans(text).map(span => span.text).join("") == text
}

const vocabulary: List<Text> = ["the", "theatre", "don't", "i'm", "café", "fine", "42"]
const gaps: List<Text> = [" ", "\n", "\u{a0}", "—", "’ ‘", ", ", " ≠ ", " ❤️ "]
const apostrophes: List<Text> = ["'", "’", "‘", "\u{2bc}", "´", "`", "′"]
const unseen: List<Text> = ["", "\u{ad}", "\u{200b}", "\u{200e}\u{2060}", "\u{feff}"]

// A word and how it's set. Each number picks from the list that it's named for.
data Setting {
  word: u8,
  gap: u8,
  apostrophe: u8,
  unseen: u8,
  has_ligatures: Bool,
  has_loose_accents: Bool,
  is_capitals: Bool,
}

fn pick(choices: [Text], number: u8) -> Text { choices[Int(number) % choices.size] }

fn typeset(setting: Setting) -> Text {
  var text = pick(vocabulary, setting.word).replace("'", pick(apostrophes, setting.apostrophe))
  text += pick(gaps, setting.gap)
  if setting.is_capitals { text = unicode.upper(text) }
  if setting.has_ligatures { text = text.replace("fi", "\u{fb01}") }
  if setting.has_loose_accents { text = unicode.nfd(text) }
  text.chars.list().map(char => "{char}{pick(unseen, setting.unseen)}").join("")
}

test "a text has the words that a reader sees, however they're set" (settings: List<Setting>) {
  expect words_of(settings.map(typeset).join(""))
    == settings.map(setting => pick(vocabulary, setting.word))
}

const schemes: List<Text> = ["http://", "https://", "HTTP://", "hTtPs://"]
const openers: List<Text> = [" ", "(", " '", "](", "-", "=", "\u{200b}<"]
const spaces: List<Text> = [" ", "\n", "\t", "\u{a0}", "\u{2028}", "\u{3000}"]

// Each number picks from the list that it's named for, and the address has `path` and then `rest`.
data Link { opener: u8, scheme: u8, unseen: u8, path: List<Setting>, rest: Text, space: u8 }

test "a link is one word and never a little one, whatever is in it or around it" (
  before: Text,
  link: Link,
  after: Text,
) {
  scheme = pick(schemes, link.scheme).chars.list().map(char => "{char}{pick(unseen, link.unseen)}")
  address =
    (link.path.map(typeset).join("") + link.rest).chars.list().filter(char => not char.is_space())
  written = scheme.join("") + address.map(char => "{char}").join("")
  text = "{before} see{pick(openers, link.opener)}{written}{pick(spaces, link.space)}{after}"
  expect words_of(text) == words_of(before) + ["see", spelling(written)] + words_of(after)
  expect little_word(spelling(written)) is none
  expect spans(text).map(span => span.text).join("") == text
}

test "any other address is split at its punctuation" {
  expect words_of("xhttp://a it'https://a ftp://a http:/a http ://a http:")
    == ["xhttp", "a", "it'https", "a", "ftp", "a", "http", "a", "http", "a", "http"]
}
