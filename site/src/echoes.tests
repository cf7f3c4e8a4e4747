import ./words { words_of }

fn left_of(sample: Str, passage: Str) -> Text {
  without_echoes(words_of(sample), words_of(passage)).join(" ")
}

test "a passage is left out each time that it appears, whatever its punctuation" {
  passage = "a b c d e f g h i"
  expect left_of("start {passage} middle A, B, C, D, E, F, G, H, I! end", passage)
    == "start middle end"
}

test "a copy is left out even if a web page or a PDF has typeset it" {
  typed = "Because the theatre café isn't open, I find it inside"
  typeset = "Be\u{ad}cause the the\u{ad}atre cafe\u{301} isn´t open, I \u{fb01}nd it in\u{ad}side"
  expect left_of("start {typeset} end", typed) == "start end"
}

test "eight shared words in a row are left out, and seven are kept" {
  expect left_of("x b c d e f g h i y", "a b c d e f g h i j") == "x y"
  expect left_of("x b c d e f g h y", "a b c d e f g h i j") == "x b c d e f g h y"
}

test left_of {
  "a b c", ""        => "a b c"
  "", "a b c"        => ""
  "a b c a c", "a c" => "a b c"
  "a b", "a b c"     => "a b"
}
