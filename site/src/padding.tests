// Tests that padding isn't taken for evidence. The likenesses here are the owner's own figures.
import json
import test_tabs { BrowserTab, css, open_tab, wait }
import ./guest { Guest }
import ./players { run_print }
import ./sample
import ./words { words_of }

with test_tabs

const pip: Guest = sample.guests[1]
const colonel: Guest = sample.guests[2]

// The text's first few words, once for each of `sizes`.
fn openings(text: Str, sizes: [Size]) -> Text {
  words = words_of(text)
  sizes.map(size => words[..size].join(" ")).join("\n\n")
}

// The sample case's guests, with one entry changed.
fn guests_with(changed: Guest) -> List<Guest> {
  sample.guests.map(guest => if guest.name == changed.name { changed } else { guest })
}

// Note A is the second guest's, who is Pip in the sample case.
fn open_party(guests: List<Guest>) -> BrowserTab {
  notes = List.filled_by(guests.size, number => "\{\"author\":{(number + 1) % guests.size}}")
  tab = open_tab("/")
  tab.store(:local, "party", "\{\"guests\":{json.encode(guests)},\"notes\":[{notes.join(",")}]}")
  tab.click("Your party")
  tab
}

fn run_note_a(tab: BrowserTab) {
  tab.click("Lineup")
  run_print(tab)
}

fn forge(tab: BrowserTab, text: Str) {
  tab.click("Forgery")
  tab.paste("Your forgery", text)
  wait(1s)
}

fn finding(tab: BrowserTab) -> List<Text> { tab.texts(css(".finding > *")) }

fn likenesses(tab: BrowserTab) -> Text {
  tab.texts(css(".likeness")).join(" ").replace("% alike", "")
}

test "a short note that's pasted twice is undecided, in the lineup and as a forgery" {
  note = openings(pip.unsigned, [40, 40])
  tab = open_party(guests_with(Guest { ..pip, unsigned: note }))
  run_note_a(tab)
  expect likenesses(tab) == "34 89 63 37"
  expect finding(tab)[0] == "The page is undecided."
  forge(tab, note)
  expect likenesses(tab) == "34 89 63 37"
  expect finding(tab)[0] == "The page is undecided."
}

test "short samples that are pasted twice leave a note undecided" {
  tab = open_party(sample.guests.map(guest => Guest {
    ..guest,
    signed: openings(guest.signed, [100, 100]),
  }))

  run_note_a(tab)
  expect finding(tab)[0] == "The page is undecided."
}
