// Tests that the screens keep a note's author a secret.
import test_tabs { BrowserTab, css, wait }
import ./guest { Guest }
import ./parties { booked, dealt, with_ballot }
import ./party { Party }
import ./players { fill_ballot, open_ann_and_bo, open_at, run_print }
import ./readouts { covered, drawing, finding }
import ./sample
import ./verdict { Seat }
import ./writers { prose }

with test_tabs

// Cy has `own_words` signed, and then 20 more that note A repeats. Note A is in Bo's style.
// `authors` says who wrote notes A, B and C.
fn echoing(authors: [Seat], own_words: Size = 300) -> Party {
  echo = prose("so", "echo", 20)
  texts = [
    "{prose("but", "first", 100)} {echo}",
    prose("the", "second", 90),
    prose("very", "third", 80),
  ]
  var guests: List<Guest> = [
    Guest { name: "Ann", signed: prose("the", "ann", 300), unsigned: "" },
    Guest { name: "Bo", signed: prose("but", "bo", 300), unsigned: "" },
    Guest { name: "Cy", signed: "{prose("very", "cy", own_words)} {echo}", unsigned: "" },
  ]
  for number, author in authors { guests[author].unsigned = texts[number] }
  dealt(guests, authors)
}

// The words on the screen, and the light table's pictures if it's there.
fn look(tab: BrowserTab) -> (Text, List<Text?>, Int) {
  pictures = if tab.is_visible(css(".light-table")) {
    [".mystery", "[aria-label=Ann]", "[aria-label=Bo]", "[aria-label=Cy]"].flat_map(
      place => drawing(tab, place)
    )
  } else {
    []
  }

  (tab.screen(), pictures, tab.count(css(".glow .agrees")))
}

test "until a note is unmasked, every screen is the same whoever wrote it" {
  set_time_limit(180s)  // It compares every ridge in two tabs, at each step.
  one = open_at("Suspects", echoing([2, 0, 1]))
  other = open_at("Suspects", echoing([1, 2, 0]), browser: "phone")
  for step in [
    "Examine Cy", "Edit Cy", "Cancel", "Dry run", "Forgery", "Confessions", "Lineup",
    "Cy", "Run the print", "Skip ahead", "Cy", "Confessions", "Back to the lineup",
    "Ann", "Run the print", "Skip ahead", "Next note",
    "Run the print", "Skip ahead", "Hear the confessions",
  ] {
    one.click(step)
    other.click(step)
    expect look(one) == look(other)
  }

  one.click("Unmask note A")
  other.click("Unmask note A")
  expect one.texts(css(".author .stamp")) == ["Cy"] and other.texts(css(".author .stamp")) == ["Bo"]

  // The other two notes are still masked.
  expect one.texts(css(".file:not(:first-child)")) == other.texts(css(".file:not(:first-child)"))
}

// Ann and Cy vote. They give note A the same answers each time, and `others` for notes B and C.
fn vote(tab: BrowserTab, others: [Str]) {
  tab.click("Lineup")
  for voter in ["Ann", "Cy"] {
    fill_ballot(tab, voter, ["Cy"] + others)
    tab.click("Hand it in")
  }
}

test "no screen shows who wrote a masked note, or what a ballot says of it" {
  set_time_limit(180s)  // It plays a round in each of two tabs.
  one = open_at("Suspects", echoing([2, 0, 1]))
  other = open_at("Suspects", echoing([2, 1, 0]), browser: "phone")
  vote(one, ["Ann", "Bo"])
  vote(other, ["", "Cy"])
  for step in [
    "Ann's ballot", "Cancel", "Bo's ballot", "Cancel", "Suspects", "Confessions", "Lineup",
    "Run the print", "Close it and run", "Note B", "Run the print", "Note C", "Run the print",
    "Confessions", "Unmask note A", "Lineup", "Suspects", "Confessions",
  ] {
    one.click(step)
    other.click(step)
    expect one.screen() == other.screen()
  }

  expect one.is_visible("Ann rightly named Cy.")
}

test "a note that repeats Cy's signed writing doesn't mark Cy out until it's unmasked" {
  set_time_limit(180s)  // It runs in Chromium, which is slow on a busy machine.
  tab = open_at("Suspects", echoing([2, 0, 1]))
  card = drawing(tab, ".suspect:nth-child(3)")
  tab.click("Lineup")
  expect drawing(tab, "[aria-label=Cy]") == card
  tab.click("Run the print")
  wait(3500ms)
  expect covered(tab) == ["Cy"] and drawing(tab, ".covered") == card
  tab.click("Skip ahead")
  expect drawing(tab, "[aria-label=Cy]") == card
  expect tab.is_visible("The page points to Bo.") and not tab.has_text(css(".finding"), "Cy")

  // "So" is 10 of the 320 words on Cy's card, and none of the 300 that were tested.
  tab.click("Cy")
  tab.click("Word by word, against Cy")
  expect rate_of_so(tab) == "3.1"

  for _ in ["B", "C"] {
    tab.click("Next note")
    run_print(tab)
  }

  tab.click("Hear the confessions")
  tab.click("Unmask note B")
  tab.click("Lineup")
  expect drawing(tab, "[aria-label=Cy]") == card and not tab.has_text(css(".finding"), "Cy")

  tab.click("Confessions")
  tab.click("Unmask note A")
  tab.click("Lineup")
  expect drawing(tab, "[aria-label=Cy]") != card
  expect tab.texts(css(".left-out"))
    == ["Cy's print was taken without 20 words found in this passage too."]
  tab.click("Cy")
  tab.click("Word by word, against Cy")
  expect rate_of_so(tab) == "0.0"
}

// The suspect's column, in the evidence table.
fn rate_of_so(tab: BrowserTab) -> Text {
  cells = tab.texts(css(".evidence tr:has(i) td"))
  row = cells.find("so") else panic("the table has no row for it")
  cells[row + 2]
}

test "the page doesn't say whose sample a masked note made too short" {
  tab = open_at("Lineup", echoing([2, 0, 1], own_words: 199))
  run_print(tab)
  expect finding(tab) == [
    "The page is undecided.",
    "Someone's print rests on too few words, and it takes 200 to rule them in or out.",
    "The test left out some signed words that are in this note too. To keep whose they are a secret, the prints are shown whole until the note is unmasked.",
  ]
}

test "each booking shuffles the notes afresh, so their order doesn't follow the guests'" {
  tab = open_ann_and_bo()
  var first_notes = Set<Text>()
  for round in 0..12 {
    tab.click(css(".suspect:nth-child(2) .tools button:first-child"))
    tab.type("Name", "Bo {round}")
    tab.click("Take the print")
    tab.click("Confessions")
    first_notes.add(tab.texts(css(".excerpt"))[0])
    tab.click("Suspects")
  }

  expect first_notes.size == 2
}

fn paste_pips_note(tab: BrowserTab, name: Str) {
  tab.click("Edit {name}")
  tab.click("Write a new note")
  tab.paste("Unsigned note", sample.guests[1].unsigned)
}

test "canceling a pasted note asks first, even if it's the very one that's sealed" {
  tab = open_at("Suspects", booked())
  for guest in sample.guests {
    paste_pips_note(tab, guest.name)
    tab.click("Cancel")
    expect tab.is_visible("Throw away what you've typed?")
    tab.click("Throw it away")
  }

  tab.click("Edit Pip")
  tab.click("Cancel")
  expect tab.count(css("dialog")) == 0
}

test "saving a pasted note starts the round again, even if it's the very one that's sealed" {
  tab = open_at("Suspects", with_ballot(booked(), 0, [1, 0, 2, 3]))
  paste_pips_note(tab, "Pip")
  tab.click("Take the print")
  tab.click("Lineup")
  expect tab.texts(css(".turnout")) == ["Nobody has handed one in."]
}

test "an edit form shows and asks the same whoever wrote the note that's pasted in it" {
  leaving = each("Cancel", "escape", "reload")
  tabs = [
    open_at("Suspects", echoing([2, 0, 1])),
    open_at("Suspects", echoing([1, 2, 0]), browser: "phone"),
  ]
  seen = tabs.map(tab => {
    tab.click("Edit Ann")
    tab.click("Write a new note")
    tab.paste("Unsigned note", prose("the", "second", 90))
    match leaving {
      "escape" => tab.press("escape")
      "reload" => tab.reload()
      else => tab.click(leaving)
    }

    (tab.screen(), tab.browser_messages())
  })

  expect seen[0] == seen[1]
  expect seen[0].0.contains("Throw away what you've typed?") == (leaving is "Cancel" | "escape")
  expect seen[0].1.has("Leave site?") == (leaving == "reload")
}
