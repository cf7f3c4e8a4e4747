import json
import test_tabs { BrowserTab, css, wait }
import ./exhibit { letter }
import ./parties { new_notes, played, second_round, second_round_voted, voted }
import ./players { open_at, open_own_party, write_note }
import ./readouts { problems, room_and_page, round, standings, yet_to_write }
import ./refusals { Refusal }
import ./sample
import ./writers { mots }

with test_tabs

const everyone: List<Text> = sample.guests.map(guest => guest.name)

// Whether any of the first three new notes shows, going by how they begin.
fn shows_a_note(tab: BrowserTab) -> Bool {
  ["Okay so I did go", "The disappearance of", "at midnight there"].any(
    start => tab.screen().contains(start)
  )
}

test "the next round takes a new note from everyone, and adds its points to the totals" {
  set_time_limit(180s)  // It types four notes, a key at a time.
  tab = open_at("Confessions", played(voted()))
  expect not tab.is_visible("Shuffle and play again")
  tab.click("Next round")
  expect yet_to_write(tab) == everyone
  for seat in 0..3 { write_note(tab, everyone[seat], new_notes[seat]) }
  for _ in 0..2 {
    for screen in ["Suspects", "Confessions", "Lineup"] {
      tab.click(screen)
      expect tab.texts(css(".yet-to-write")) == ["Yet to write: Aunt Dot."]
        and not shows_a_note(tab)
      expect not tab.is_visible("Run the print") and not tab.is_visible("Pip's ballot")
    }

    tab.reload()
  }

  tab.click("Lineup")
  write_note(tab, "Aunt Dot", new_notes[3])
  tab.click("Aunt Dot's ballot")
  expect shows_a_note(tab)
  shuffled = tab.texts(css(".ballot .text"))
  numbers = new_notes.map(text => shuffled.find(text.trim()) else panic("a note is missing"))
  for seat, name in ["Pip", "Pip", "Lady Ottoline"] {
    tab.type("Who wrote note {letter(numbers[seat])}?", name)
  }

  tab.click("Hand it in")
  for seat, number in numbers {
    tab.click("Note {letter(number)}")
    if seat == 0 { tab.click("Lady Ottoline") }
    tab.click("Run the print")
    if seat == 0 { tab.click("Close it and run") }
  }

  tab.click("Confessions")
  for note in ["A", "B", "C", "D"] { tab.click("Unmask note {note}") }
  guesses = tab.texts(css(".answers > :last-child dd"))
  expect numbers.map(number => guesses[number])
    == ["Pip ✗", "Lady Ottoline ✗", "Undecided", "Undecided"]
  expect round(tab) == "Standings, round 2"
    and standings(tab) == [
      "1st | Lady Ottoline | 3 | 6", "2nd | The Colonel | 0 | 5",
      "2nd | Aunt Dot | 2 | 5", "4th | Pip | 2 | 4",
    ]
  expect room_and_page(tab) == "In total, the room has 1 and the page has 3."
  expect tab.texts(css(".score dd")) == ["1", "0"]
}

test "a round can't be left until its last note is unmasked" {
  tab = open_at("Confessions", played(voted(), [0, 1, 2]))
  expect not tab.is_visible("Next round") and not tab.is_visible("New game")
  tab.click("Unmask note D")
  expect tab.is_visible("Next round") and tab.is_visible("New game")
}

test "a new game asks first, and then keeps only the signed writing" {
  tab = open_at("Confessions", played(second_round_voted()))
  before = tab.screen()
  tab.click("New game")
  tab.click("Cancel")
  expect tab.screen() == before
  tab.click("New game")
  tab.click("Start again")
  expect yet_to_write(tab) == everyone
  tab.click("Confessions")
  expect round(tab) == "Standings, round 1"
  expect standings(tab) == everyone.map(name => "1st | {name} | 0 | 0")
  expect room_and_page(tab) == "In total, the room has 0 and the page has 0."
  tab.click("Suspects")
  expect tab.texts(css(".suspect .size")) == ["387 words", "403 words", "392 words", "404 words"]
}

test "the question about a new game goes if another tab begins the next round" {
  tab = open_at("Confessions", played(voted()))
  tab.click("New game")
  expect tab.is_visible("Start a new game?")
  tab.store(:local, "party", json.encode(second_round(1)))
  expect not tab.is_visible("Start a new game?") and round(tab) == "Standings, round 2"
}

test "the dry run and the forgery bench work while notes are missing" {
  tab = open_at("Dry run", second_round(1))
  expect tab.count(css(".scrap")) == 14
  tab.click("Forgery")
  tab.type("Your forgery", sample.guests[2].unsigned)
  wait(1s)
  expect tab.is_visible("The page points to The Colonel.")
}

test "a new note has the booking form's gauge, and survives a reload while it's typed" {
  set_time_limit(180s)  // It types a whole sample, a key at a time.
  tab = open_at("Lineup", second_round(0))
  write_note(tab, "Pip", "")
  expect problems(tab) == [Refusal.nothing_unsigned.message]
  tab.type("Unsigned note", sample.guests[1].signed)
  expect tab.has_text(css(".gauge"), "It repeats 403 words of your signed writing")
  tab.type("Unsigned note", mots(80, thes: 11))
  tab.reload()
  expect tab.browser_messages() == ["Leave site?"]
    and tab.value("Unsigned note") == mots(80, thes: 11)
  expect tab.has_text(css(".gauge"), "too few little words")
  tab.click("Cancel")
  tab.click("Keep writing")
  tab.click("Seal the note")
  expect yet_to_write(tab) == ["Lady Ottoline", "The Colonel", "Aunt Dot"]

  // The next writer finds nothing of it.
  tab.click("Write Aunt Dot's note")
  expect tab.value("Unsigned note") == ""
  expect tab.stored(:session, "note form") is some(kept) and not kept.contains("mot1")
}

test "two tabs can take notes at once, but not two from one guest" {
  first = open_at("Lineup", second_round(1))
  second = open_own_party()
  for (name, other) in [("Pip", "The Colonel"), ("Aunt Dot", "Aunt Dot")] {
    first.click("Write {name}'s note")
    first.type("Unsigned note", "from the first tab")
    write_note(second, other, "from the second tab")
    first.click("Seal the note")
  }

  expect problems(first) == [Refusal.outdated.message]
  expect first.value("Unsigned note") == "from the first tab"
  second.click("Confessions")
  expect second.texts(css(".excerpt")).count(text => text == "from the second tab") == 2
}

test "a new note is refused, and kept, if another tab has renamed its author" {
  tab = open_at("Confessions", played(voted()))
  tab.click("Next round")
  tab.click("Write Pip's note")
  tab.type("Unsigned note", "an alibi")
  other = open_own_party()
  other.click("Edit Pip")
  other.type("Name", "Pippa")
  other.click("Take the print")
  tab.click("Seal the note")
  expect problems(tab)
    == ["This entry was changed in another tab. Copy what you need, cancel, and open it again."]
  expect tab.value("Unsigned note") == "an alibi"
  expect other.is_visible("Yet to write: Lady Ottoline, Pippa, The Colonel, Aunt Dot.")
}

test "a party that was saved with links in it is read by today's rules, and keeps its totals" {
  tab = open_own_party()
  tab.store(
    :local,
    "party",
    """
      \{"guests":[\{"name":"Ann","signed":"See https://example.com/the/end so","unsigned":"one"},
      \{"name":"Bo","signed":"but why","unsigned":"two"}],"notes":[\{"author":1},\{"author":0}],
      "round":2,"banked":\{"guests":[2,5],"room":1,"page":2},"deal":7}
      """,
  )
  expect tab.texts(css(".suspect .size")) == ["3 words", "2 words"]
  expect tab.texts(css(".writing b")) == ["so"]
  tab.click("Confessions")
  expect standings(tab) == ["1st | Bo | 0 | 5", "2nd | Ann | 0 | 2"]
  expect room_and_page(tab) == "In total, the room has 1 and the page has 2."
}
