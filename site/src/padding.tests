// Tests that padding isn't taken for evidence. The likenesses here are the owner's own figures.
import test_tabs { BrowserTab, css, open_tab }
import ./guest { Guest }
import ./parties { booked, booked_with, dealt }
import ./players { book, forge, open_at, open_own_party, run_print }
import ./readouts { finding }
import ./sample
import ./words { words_of }
import ./writers { mots }

with test_tabs

const pip: Guest = sample.guests[1]
const colonel: Guest = sample.guests[2]

const as_repeats =
  "skipped as repeats. A piece isn't tried if over 50 of its words repeat earlier writing."

// The text's first few words, once for each of `sizes`.
fn openings(text: Str, sizes: [Size]) -> Text {
  words = words_of(text)
  sizes.map(size => words[..size].join(" ")).join("\n\n")
}

fn likenesses(tab: BrowserTab) -> Text {
  tab.texts(css(".likeness")).join(" ").replace("% alike", "")
}

test "a short note that's pasted twice is undecided, in the lineup and as a forgery" {
  note = openings(pip.unsigned, [40, 40])
  said: List<Text> = [
    "The page is undecided.",
    "The passage has 40 words that count, and a verdict takes 80. Another 40 words are repeats.",
  ]
  tab = open_at("Lineup", booked_with(Guest { ..pip, unsigned: note }))
  run_print(tab)
  expect likenesses(tab) == "34 89 63 37" and finding(tab) == said
  forge(tab, note)
  expect likenesses(tab) == "34 89 63 37" and finding(tab) == said
}

test "short samples that are pasted twice leave a note undecided" {
  guests = sample.guests.map(guest => Guest { ..guest, signed: openings(guest.signed, [100, 100]) })
  tab = open_at("Lineup", booked(guests))

  run_print(tab)
  expect finding(tab)[0] == "The page is undecided."
}

test "a note takes 80 words that aren't repeats, and a repeat takes a run of eight" {
  (first, again, heading, detail) = each(
    (
      79,
      79,
      "The page is undecided.",
      "The passage has 79 words that count, and a verdict takes 80. Another 79 words are repeats.",
    ),
    (80, 80, "The page points to Pip.", "The prints are 92% alike, and the next best is 60%."),
    (73, 7, "The page points to Pip.", "The prints are 91% alike"),
    (
      73,
      8,
      "The page is undecided.",
      "The passage has 73 words that count, and a verdict takes 80. Another 8 words are repeats.",
    ),
  )

  tab = open_at("Lineup", booked_with(Guest {
    ..pip,
    unsigned: openings(pip.unsigned, [first, again]),
  }))

  run_print(tab)
  expect finding(tab)[0] == heading and finding(tab)[1].starts_with(detail)
  if first == 80 { expect likenesses(tab) == "33 92 60 38" }
}

test "a sample of 199 words is too short, though it's pasted twice" {
  tab = open_at("Lineup", booked_with(Guest {
    ..colonel,
    signed: openings(colonel.signed, [199, 199]),
  }))

  run_print(tab)
  expect likenesses(tab) == "34 94 56 36"
  expect finding(tab) == [
    "The page is undecided.",
    "The Colonel's print rests on 199 words that count, and it takes 200 to rule someone in or out. Another 199 words are repeats.",
  ]
}

test "a sample of 200 words is long enough, though it's pasted twice" {
  tab = open_at("Lineup", booked_with(Guest {
    ..colonel,
    signed: openings(colonel.signed, [200, 200]),
  }))

  run_print(tab)
  expect likenesses(tab) == "34 94 55 36" and finding(tab)[0] == "The page points to Pip."
}

test "a forgery whose little words are mostly in its repeats is told so" {
  tab = open_tab("/")
  forge(tab, "{mots(80)} {"and so it was that I ".repeat(5)}")
  expect finding(tab)[1]
    == "Apart from 24 words that are repeats, the passage has hardly any little words. Is it ordinary English?"
}

fn track_record(tab: BrowserTab) -> Text { tab.texts(css(".track-record p"))[0] }

test "samples that are pasted five times are tried on one piece each" {
  guests = sample.guests.map(guest => Guest { ..guest, signed: "{guest.signed}\n".repeat(5) })
  tab = open_at("Dry run", booked(guests))

  expect track_record(tab)
    == "Of 4 held-back pieces, the page got 4 right and 0 wrong, and left 0 undecided."
  expect tab.texts(css(".pile small")) == List.filled(4, "Words 1–100")
  expect tab.texts(css(".pile h3")) == sample.guests.map(guest => "{guest.name}: 1 of 1")
  expect tab.texts(css(".pile p")) == List.filled(4, "4 pieces were {as_repeats}")
}

// The other three suspects have 3, 3 and 4 pieces, which are all right.
test "a piece is tried if 50 of its words are repeats" {
  tab = open_at("Dry run", booked_with(Guest { ..pip, signed: openings(pip.signed, [250, 50]) }))
  expect track_record(tab)
    == "Of 13 held-back pieces, the page got 10 right and 0 wrong, and left 3 undecided."
  expect tab.texts(css(".pile:nth-child(2) .stamp")) == List.filled(3, "Undecided")
  expect tab.texts(css(".pile p")) == []
}

test "a piece is skipped if 51 of its words are repeats" {
  tab = open_at("Dry run", booked_with(Guest { ..pip, signed: openings(pip.signed, [249, 51]) }))
  expect track_record(tab)
    == "Of 12 held-back pieces, the page got 10 right and 0 wrong, and left 2 undecided."
  expect tab.texts(css(".pile:nth-child(2) small")) == ["Words 1–100", "Words 101–200"]
  expect tab.texts(css(".pile:nth-child(2) p")) == ["1 piece was {as_repeats}"]
  expect tab.count(css(".pile p")) == 1
}

test "when every piece is skipped, the page doesn't blame the samples' length" {
  guests = [
    Guest { ..pip, signed: openings(pip.signed, List.filled(20, 10)) },
    Guest { ..colonel, signed: "The end" },
  ]
  tab = open_at("Dry run", booked(guests))
  expect track_record(tab) == "Every piece was skipped as repeats, so the page is untested."
  expect tab.texts(css(".pile p"))
    == ["2 pieces were {as_repeats}", "There's too little writing to tear a piece from."]
}

const too_few_for_marcel =
  "Marcel's sample has too few little words. It takes 30 to rule someone in or out, and it has"

// His sample is 300 long words, with "the" after each of the first few.
fn stranger(little_words: Size) -> Guest {
  Guest { name: "Marcel", signed: mots(300, thes: little_words), unsigned: pip.unsigned }
}

test "a sample that has no little words leaves a note undecided" {
  tab = open_at("Lineup", dealt([sample.guests[0], stranger(0)], [1, 0]))
  run_print(tab)
  expect likenesses(tab) == "34 48"
  expect finding(tab) == ["The page is undecided.", "{too_few_for_marcel} 0."]
}

test "a sample's 29 little words are too few" {
  tab = open_at("Lineup", dealt([sample.guests[0], pip, stranger(29)], [1, 2, 0]))
  run_print(tab)
  expect likenesses(tab) == "34 94 46"
  expect finding(tab) == ["The page is undecided.", "{too_few_for_marcel} 29."]
}

test "a sample's 29 little words are still too few when they're pasted twice" {
  twice = Guest { ..stranger(29), signed: openings(stranger(29).signed, [329, 329]) }
  tab = open_at("Lineup", dealt([sample.guests[0], pip, twice], [1, 2, 0]))
  run_print(tab)
  expect finding(tab)[1] == "{too_few_for_marcel} 29 apart from 329 words that are repeats."
}

test "a sample's 30 little words are enough" {
  tab = open_at("Lineup", dealt([sample.guests[0], pip, stranger(30)], [1, 2, 0]))
  run_print(tab)
  expect likenesses(tab) == "34 94 45" and finding(tab)[0] == "The page points to Pip."
}

test "a masked note's finding has no name or figure but those of a whole sample" {
  (own, said) = each(
    (
      openings(stranger(30).signed, [199, 199]),
      "Someone's print rests on too few words, and it takes 200 to rule them in or out.",
    ),
    (
      openings(stranger(30).signed, [150, 150]),
      "Pip's print rests on 170 words that count, and it takes 200 to rule someone in or out. Another 150 words are repeats.",
    ),
    (
      stranger(29).signed,
      "Someone's sample has too few little words, and it takes 30 to rule them in or out.",
    ),
    (
      stranger(0).signed,
      "Pip's sample has too few little words. It takes 30 to rule someone in or out, and it has 9.",
    ),
  )

  // The test leaves these 20 words out of Pip's sample, and 9 of them are little.
  echo = openings(pip.unsigned, [20])
  tab = open_at(
    "Lineup",
    dealt([sample.guests[0], Guest { ..pip, signed: "{own} {echo}" }], [1, 0]),
  )
  run_print(tab)
  expect finding(tab).size == 3 and finding(tab)[1] == said
  expect finding(tab)[2].starts_with("The test left out some signed words")
}

// What the gauges say of this writing, in an open form.
fn gauges(signed: Str, unsigned: Str) -> List<Text> {
  tab = open_own_party()
  tab.click("Book a suspect")
  tab.paste("Signed writing", signed)
  tab.paste("Unsigned note", unsigned)
  tab.texts(css(".gauge"))
}

test "the form goes by the words that count, and says how many are repeats" {
  tab = open_own_party()
  tab.click("Book a suspect")
  tab.paste("Signed writing", openings(colonel.signed, [199, 199]))
  tab.paste("Unsigned note", openings(pip.unsigned, [40, 40]))
  expect tab.texts(css(".gauge")) == [
    "199 words count, and 199 words are repeats. Add 1 more, or every verdict will be undecided.",
    "40 words count, and 40 words are repeats. Add 40 more, or its verdict will be undecided and it will earn you nothing.",
  ]
  expect tab.attribute(css(".signed progress"), "value") == "199"
  expect tab.attribute(css(".fields > .gauge progress"), "value") == "40"

  // The booking is taken, and its sealed note's repeats are shown nowhere.
  tab.type("Name", "Pip")
  tab.click("Take the print")
  expect tab.texts(css(".suspect .caution")) == ["199 words are repeats."]
  tab.click("Edit Pip")
  expect tab.count(css(".gauge")) == 1 and not tab.screen().contains("40 words")
}

test "the form's advice follows the words that count, but its limit is on all of them" {
  expect gauges(openings(colonel.signed, [200, 200]), openings(pip.unsigned, [80, 80])) == [
    "200 words count, and 200 words are repeats. Add 100 more for a proper dry run.",
    "80 words count, and 80 words are repeats. That's enough, and more is better.",
  ]
  expect gauges(openings(colonel.signed, List.filled(17, 300)), "so ".repeat(5001)) == [
    "300 words count, and 4,800 words are repeats. That's 100 too many.",
    "1 word counts, and 5,000 words are repeats. That's 1 too many.",
  ]
}

test "a card says how many words are repeats, and is stamped by the rest" {
  (size, stamps) = each((199, 1), (200, 0))
  tab = open_at("Suspects", booked_with(Guest {
    ..colonel,
    signed: openings(colonel.signed, [size, size]),
  }))

  expect tab.texts(css(".suspect:nth-child(3) :is(.size, .caution)"))
    == ["{2 * size} words", "{size} words are repeats."]
  expect tab.count(css(".caution")) == 1
  expect tab.count(css(".suspect:nth-child(3) .stamp")) == stamps
}

test "the form and the card warn of a sample that's long enough, but has too few little words" {
  warning = "It has too few little words, so every verdict will be undecided."
  (signed, gauge, mark) = each(
    (stranger(0).signed, "300 words. {warning} Add some ordinary English.", warning),
    (stranger(29).signed, "329 words. {warning} Add some ordinary English.", warning),
    (stranger(30).signed, "330 words. That's enough, and more is better.", ""),
    (mots(200), "200 words. {warning} Add some ordinary English.", warning),
    (mots(199), "199 words. Add 1 more, or every verdict will be undecided.", "Too short"),
  )

  expect gauges(signed, pip.unsigned)[0] == gauge
  tab = open_own_party()
  book(tab, "Marcel", signed, pip.unsigned)
  expect tab.count(css(".suspect")) == 1
  expect tab.texts(css(".suspect :is(.caution, .stamp)")).join(" ") == mark
}

test "no screen speaks of repeats when the writing has none" {
  set_time_limit(180s)  // It visits every screen, and then fills in four forms.
  tab = open_at("Suspects", booked())
  for step in [
    "Edit Pip", "Cancel", "Dry run", "Lineup", "Run the print", "Skip ahead", "Confessions",
    "Forgery",
  ] {
    tab.click(step)
    expect not tab.screen().contains("repeat")
  }

  expect track_record(tab)
    == "Of 14 held-back pieces, the page got 14 right and 0 wrong, and left 0 undecided."
  for guest in sample.guests {
    expect gauges(guest.signed, guest.unsigned)
      .all(gauge => gauge.ends_with(" words. That's enough, and more is better."))
  }
}
