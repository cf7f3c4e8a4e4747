// Tests of the page as a whole.
import test_tabs { BrowserTab, TabStorageArea, css, open_tab, wait }
import ./guest { Guest, max_guests, max_words }
import ./parties { played, with_ballot }
import ./party { Party }
import ./players { book, open_at, open_own_party, run_print }
import ./print { Print }
import ./readouts { finding, room_and_page, standings }
import ./ridges
import ./sample
import ./words { words_of }
import ./writers { prose }

with test_tabs

test "the example in README.md runs as it's shown" {
  tab = open_tab("/")
  tab.click("Open the case")
  expect tab.has_text(css(".track-record"), "Of 14 held-back pieces, the page got 14 right")
  for target in ["Bring in the notes", "Pip"] { tab.click(target) }
  var findings = List<List<Text>>()
  for onward in ["Next note", "Next note", "Next note", "Hear the confessions"] {
    tab.click("Run the print")
    wait(10s)
    findings.push(finding(tab))
    tab.click(onward)
  }

  expect findings[0]
    == ["The page points to Pip.", "The prints are 94% alike, and the next best is 55%."]
  expect findings[2][1].starts_with("Aunt Dot (70%) and Lady Ottoline (67%) are too close to call.")
  for note in "ABCD".chars { tab.click("Unmask note {note}") }
  expect tab.is_visible("The page wins.") and tab.texts(css(".score dd")) == ["1", "3"]
  tab.click("Try a forgery")
  expect tab.is_visible("Your forgery")
}

const habits = ["the", "and", "but", "of", "you", "so", "which", "very"]

// As many guests as there can be, with the longest names.
fn full_party(words: Size) -> Party {
  guests = habits.map(habit => Guest {
    name: habit.pad_end(24, 'W'),
    signed: prose(habit, "{habit}s", words),
    unsigned: prose(habit, "{habit}u", words),
  })

  Party(guests, 1)
}

test "the largest party can be played" {
  set_time_limit(180s)  // It has the most writing that a party can.
  tab = open_at("Suspects", full_party(max_words))
  expect tab.count(css(".suspect")) == max_guests and not tab.is_visible("Book a suspect")
  tab.click("Dry run")
  expect tab.texts(css(".track-record p"))
    == ["Of 40 held-back pieces, the page got 40 right and 0 wrong, and left 0 undecided."]
  tab.click("Lineup")
  run_print(tab)
  expect tab.texts(css(".covered .likeness")) == ["100% alike"]
}

test "the largest party's round can be scored and banked" {
  set_time_limit(180s)  // It has the most writing that a party can.
  var party = full_party(max_words)

  // Everyone names themselves for every note, so each author fools seven.
  for voter in 0..max_guests {
    party = with_ballot(party, voter, List.filled(max_guests, voter))
  }

  tab = open_at("Confessions", played(party, [0, 1, 2, 3, 4, 5, 6, 7]))
  tab.click("Next round")
  tab.click("Confessions")
  expect standings(tab) == party.guests.map(guest => "1st | {guest.name} | 0 | 7")
  expect room_and_page(tab) == "In total, the room has 0 and the page has 8."
}

test "eight notes can be added, each bringing its author to the limit" {
  set_time_limit(180s)  // It brings every sample to the limit.
  party = played(full_party(max_words / 2), [0, 1, 2, 3, 4, 5, 6, 7])
  tab = open_at("Confessions", party)
  for guest in party.guests { tab.click("Add to {guest.name}'s signed writing") }
  tab.click("Next round")
  tab.click("Suspects")
  expect tab.texts(css(".suspect .size")) == List.filled(max_guests, Text("5,000 words"))
}

// The desk cuts off whatever sticks out of it, so the page's own width wouldn't tell.
fn fits(tab: BrowserTab) -> Bool { not tab.overflows_horizontally(css("html, .desk")) }

test "every screen fits a phone, and the print lands squarely on a suspect in a lower row" {
  set_time_limit(180s)  // It runs in Chromium, which is slow on a busy machine.
  tab = open_at("Suspects", full_party(300))
  tab.resize(360, 740)
  tab.set_reduced_motion(true)
  tab.click("Lineup")
  run_print(tab)
  tab.click("veryWWWWWWWWWWWWWWWWWWWW")
  mystery = tab.bounding_box(css(".mystery svg"))
  suspect = tab.bounding_box(css(".covered svg"))
  expect mystery.x.is_near(suspect.x, 1.0) and mystery.y.is_near(suspect.y, 1.0)

  for screen in ["Lineup", "Suspects", "Dry run", "Confessions", "Forgery"] {
    tab.click(screen)
    expect fits(tab)
  }
}

test "ballots, standings and new notes fit a phone, with eight of the longest names" {
  set_time_limit(180s)  // It runs in Chromium, which is slow on a busy machine.
  names = habits.map(habit => habit.pad_end(24, 'W'))
  tab = open_at("Suspects", full_party(300))
  tab.resize(360, 740)
  tab.click("Lineup")
  tab.click("{names[0]}'s ballot")
  tab.type("Who wrote note H?", names[7])
  expect not tab.overflows_horizontally(css(".ballot"))
  tab.click("Hand it in")
  tab.click("Run the print")
  expect not tab.overflows_horizontally(css("dialog"))
  tab.click("Close it and run")
  for note in "BCDEFGH".chars {
    tab.click("Note {note}")
    tab.click("Run the print")
  }

  tab.click("Confessions")
  for note in "ABCDEFGH".chars { tab.click("Unmask note {note}") }

  // The stamps land from a larger size.
  wait(1s)
  total = tab.bounding_box(css(".standings tbody tr:last-child td:last-child"))
  expect total.x + total.width <= 360.0 and fits(tab)
  tab.click("Add to {names[0]}'s signed writing")
  expect tab.count(css(".winners")) == 1 and fits(tab)

  tab.click("Next round")
  expect fits(tab)
  tab.click("Write {names[0]}'s note")
  expect not tab.overflows_horizontally(css(".new-note"))
}

test "wherever a sentence has a long name in it, none of it is cut off on the smallest phone" {
  set_time_limit(180s)  // It runs in Chromium, which is slow on a busy machine.
  (name, twin) = ("W".repeat(24), "M".repeat(24))
  signed = prose("the", "own", 300)
  guests = [
    Guest { name, signed, unsigned: prose("the", "own", 80) },
    Guest { name: twin, signed: prose(each("the", "but"), "twin", 300), unsigned: "the end" },
  ]

  tab = open_at("Suspects", Party(guests, 1))
  tab.resize(320, 568)
  for step in [
    "Examine {twin}", "Dry run", "Lineup", name, "Run the print", "Skip ahead", name,
    "Word by word, against {name}", "Next note", name, "Run the print", "Skip ahead",
    "Hear the confessions", "Unmask note A", "Unmask note B", "Lineup", "Note B",
  ] {
    tab.click(step)
    expect fits(tab)
  }

  tab.click("Forgery")
  for forgery in [prose("the", "fake", 80), signed] {
    tab.type("Your forgery", forgery)
    wait(1s)
    expect fits(tab)
  }
}

test "a saved party that breaks the rules is set aside, and a new one can be booked" {
  tab = open_own_party()
  tab.store(:local, "party", `{"guests":[],"notes":[{"author":3}]}`)
  tab.reload()
  expect tab.has_text(css(".roster"), "can't be read")
  book(tab, "Ann", "the end", "but why")
  expect tab.texts(css(".suspect strong")) == ["Ann"]
  expect not tab.has_text(css(".roster"), "can't be read")
}

fn is_stored(tab: BrowserTab, words: Str) -> Bool {
  TabStorageArea.all.any(area => {
    tab.stored_keys(area).any(key => tab.stored(area, key) is some(text) and text.contains(words))
  })
}

test "clearing the party also deletes one that was set aside" {
  tab = open_own_party()
  tab.store(:local, "party", `{"guests":[{"name":"Zed","signed":"dear diary"}]}`)
  book(tab, "Ann", "the end", "but why")
  expect is_stored(tab, "dear diary")
  tab.click("Clear the party")
  tab.click("Clear")
  expect not is_stored(tab, "dear diary")
}

test "clearing the party also deletes a forgery" {
  tab = open_own_party()
  book(tab, "Ann", "the end", "but why")
  book(tab, "Bo", "and so", "of course")
  tab.click("Forgery")
  tab.type("Your forgery", "dear diary")
  expect is_stored(tab, "dear diary")
  tab.click("Suspects")
  tab.click("Clear the party")
  tab.click("Clear")
  expect not is_stored(tab, "dear diary") and not is_stored(tab, "of course")
}

test "writing that the page says it will delete is left nowhere, whichever version saved it" {
  guests = `"guests":[{"name":"Zed","signed":"dear diary","unsigned":"it was me"}]`
  current = `"notes":[{"author":0}]`
  newer = `"notes":[{"author":0}],"theme":"noir"`
  unreadable = `"notes":[{"author":0,"stage":"appealed"}]`
  (rest, button, answer) = each(
    (current, "Clear the party", "Clear"),
    (current, "Remove Zed", "Remove"),
    (newer, "Clear the party", "Clear"),
    (newer, "Remove Zed", "Remove"),
    (unreadable, "Clear the party", "Clear"),
  )

  tab = open_own_party()
  tab.store(:local, "party", "\{{guests},{rest}}")
  tab.click(button)
  expect is_stored(tab, "dear diary")
  tab.click(answer)
  expect not is_stored(tab, "dear diary") and not is_stored(tab, "it was me")
}

test "a party can go on when the browser won't save it" {
  tab = open_own_party()
  tab.set_storage_full(true)
  book(tab, "Ann", "the end", "but why")
  book(tab, "Bo", "and so", "of course")
  expect tab.texts(css(".suspect strong")) == ["Ann", "Bo"]
}

test "random clicking doesn't break the page" {
  set_time_limit(180s)  // It runs in Chromium, which is slow on a busy machine.
  open_tab("/").run_random_steps(80)
}

// Whether the picture at `place` is the print of these words, going by a few of its patches.
fn shows_print_of(tab: BrowserTab, place: Str, words: [Text]) -> Bool {
  patches = ridges.draw(Print.of(words).bends)
  [0, 15, 31].all(index => {
    tab.attribute(css("{place} .fingerprint > path:nth-child({index + 1})"), "d")
      == patches[index].path
  })
}

test "each picture is the print of the writing that it stands for" {
  pip = sample.guests[1]
  (signed, note) = (words_of(pip.signed), words_of(pip.unsigned))
  tab = open_tab("/")
  tab.click("Examine Pip")
  expect shows_print_of(tab, ".suspect:nth-child(2)", signed)
    and shows_print_of(tab, ".glass", signed)

  tab.click("Dry run")
  expect shows_print_of(tab, ".pile:nth-child(2) li:last-child", signed[300..400])
  tab.click("Pip, words 301–400: Right")
  expect shows_print_of(tab, ".covered", signed[..300] + signed[400..])
  tab.click("Close")

  tab.click("Lineup")
  expect shows_print_of(tab, ".mystery", note)
    and shows_print_of(tab, ".candidate[aria-label=Pip]", signed)
  expect tab.texts(css(".note")) == [pip.unsigned.trim()]
  tab.click("Confessions")
  expect shows_print_of(tab, ".file:first-child", note)
}
