import test_tabs { css, open_tab }
import ./evenings {
  booked, fill_ballot, open_at, played, room_and_page, standings, voted, with_ballot,
}
import ./players { run_print }
import ./sample
import ./writers { mots }

with test_tabs

test "points come as the notes are unmasked, and a reload changes nothing" {
  set_time_limit(180s)
  tab = open_at("Confessions", played(voted(), []))
  expect standings(tab) == sample.guests.map(guest => "1st | {guest.name} | 0 | 0")

  tab.click("Unmask note A")
  expect standings(tab) == [
    "1st | Lady Ottoline | 2 | 2", "1st | The Colonel | 2 | 2",
    "3rd | Pip | 0 | 0", "3rd | Aunt Dot | 0 | 0",
  ]

  for note in ["B", "C", "D"] { tab.click("Unmask note {note}") }
  expect standings(tab) == [
    "1st | The Colonel | 5 | 5", "2nd | Lady Ottoline | 3 | 3",
    "2nd | Aunt Dot | 3 | 3", "4th | Pip | 2 | 2",
  ]
  expect room_and_page(tab) == "In total, the room has 0 and the page has 3."
  expect tab.texts(css(".score dd")) == ["0", "3"]

  before = tab.screen()
  tab.reload()
  tab.click("Confessions")
  expect tab.screen() == before
}

test "a second ballot replaces the whole of the first" {
  set_time_limit(180s)
  tab = open_at("Lineup", voted())
  fill_ballot(tab, "Pip", ["", "", "Aunt Dot", ""])
  tab.click("Hand it in")
  tab.click("Run the print")
  tab.click("Close it and run")
  for note in ["B", "C", "D"] {
    tab.click("Note {note}")
    run_print(tab)
  }

  tab.click("Confessions")
  for note in ["A", "B", "C", "D"] { tab.click("Unmask note {note}") }
  expect standings(tab) == [
    "1st | The Colonel | 5 | 5", "2nd | Lady Ottoline | 2 | 2",
    "2nd | Pip | 2 | 2", "2nd | Aunt Dot | 2 | 2",
  ]
}

test "a note's twelfth little word is what lets its author score" {
  (thes, expected) = each(
    (
      11,
      [
        "1st | The Colonel | 2 | 2",
        "2nd | Lady Ottoline | 0 | 0",
        "2nd | Pip | 0 | 0",
        "2nd | Aunt Dot | 0 | 0",
      ],
    ),
    (
      12,
      [
        "1st | Pip | 3 | 3",
        "2nd | The Colonel | 2 | 2",
        "3rd | Lady Ottoline | 0 | 0",
        "3rd | Aunt Dot | 0 | 0",
      ],
    ),
  )

  var guests = sample.guests
  guests[1].unsigned = mots(thes)
  party =
    with_ballot(with_ballot(booked(guests), 0, [3, none, none, none]), 2, [1, none, none, none])
  expect standings(open_at("Confessions", played(party, [0]))) == expected.map(line => copy line)
}

test "the sample case has no standings" {
  tab = open_tab("/")
  tab.click("Confessions")
  expect tab.count(css(".file")) == 4 and tab.count(css(".standings")) == 0
}
