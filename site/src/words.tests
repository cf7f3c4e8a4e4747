test words_of {
  ""                           => []
  " … 🙂 ❤️ !"                 => []
  "The END, the end."          => ["the", "end", "the", "end"]
  "Don’t—don't 'quote' me"     => ["don't", "don't", "quote", "me"]
  "out-of-date\n_and_\u{a0}42" => ["out", "of", "date", "and", "42"]
  "Café the\u{301}"            => ["café", "the\u{301}"]
  "'the dogs' "                => ["the", "dogs"]
}

test "a soft hyphen doesn't make a little word, and an odd apostrophe doesn't lose one" {
  expect words_of("the\u{ad}atre don´t") == ["theatre", "don't"]
}

test "the spans of a text join up to give the text" (text: Text) {
  expect spans(text).map(span => span.text).join("") == text
}
