import json
import test_tabs { BrowserTab, css, open_tab }
import ./guest { Guest }
import ./parties { booked, booked_with, played, voted, with_ballot }
import ./players { fill_ballot, open_at, run_print }
import ./readouts { room_and_page, standings }
import ./sample
import ./writers { mots }

with test_tabs

test "points come as the notes are unmasked, and a reload changes nothing" {
  tab = open_at("Confessions", played(voted(), []))
  expect standings(tab) == sample.guests.map(guest => "1st | {guest.name} | 0 | 0")

  tab.click("Unmask note A")
  expect standings(tab) == [
    "1st | Lady Ottoline | 2 | 2", "1st | The Colonel | 2 | 2",
    "3rd | Pip | 0 | 0", "3rd | Aunt Dot | 0 | 0",
  ]

  for note in ["B", "C", "D"] { tab.click("Unmask note {note}") }
  expect standings(tab) == [
    "1st | The Colonel | 5 | 5", "2nd | Lady Ottoline | 3 | 3",
    "2nd | Aunt Dot | 3 | 3", "4th | Pip | 2 | 2",
  ]
  expect room_and_page(tab) == "In total, the room has 0 and the page has 3."
  expect tab.texts(css(".score dd")) == ["0", "3"]

  before = tab.screen()
  tab.reload()
  tab.click("Confessions")
  expect tab.screen() == before
}

test "a second ballot replaces the whole of the first" {
  tab = open_at("Lineup", voted())
  fill_ballot(tab, "Pip", ["", "", "Aunt Dot", ""])
  tab.click("Hand it in")
  tab.click("Run the print")
  tab.click("Close it and run")
  for note in ["B", "C", "D"] {
    tab.click("Note {note}")
    run_print(tab)
  }

  tab.click("Confessions")
  for note in ["A", "B", "C", "D"] { tab.click("Unmask note {note}") }
  expect standings(tab) == [
    "1st | The Colonel | 5 | 5", "2nd | Lady Ottoline | 2 | 2",
    "2nd | Pip | 2 | 2", "2nd | Aunt Dot | 2 | 2",
  ]
}

test "a note's twelfth little word is what lets its author score" {
  (thes, expected) = each(
    (
      11,
      [
        "1st | The Colonel | 2 | 2",
        "2nd | Lady Ottoline | 0 | 0",
        "2nd | Pip | 0 | 0",
        "2nd | Aunt Dot | 0 | 0",
      ],
    ),
    (
      12,
      [
        "1st | Pip | 3 | 3",
        "2nd | The Colonel | 2 | 2",
        "3rd | Lady Ottoline | 0 | 0",
        "3rd | Aunt Dot | 0 | 0",
      ],
    ),
  )

  unvoted = booked_with(Guest { ..sample.guests[1], unsigned: mots(80, thes) })
  party = with_ballot(with_ballot(unvoted, 0, [3, none, none, none]), 2, [1, none, none, none])
  expect standings(open_at("Confessions", played(party, [0]))) == expected.map(line => copy line)
}

fn winners(tab: BrowserTab) -> List<Text> { tab.texts(css("h2 + .winners")) }

test "a finished round names whoever scored most in it, whatever the totals are" {
  names_pip: List<Size?> = [1, none, none, none]
  var party = with_ballot(with_ballot(booked(), 2, names_pip), 0, names_pip)
  tab = open_at("Confessions", played(party, [0, 1, 2]))
  expect winners(tab) == []
  tab.click("Unmask note D")
  expect tab.texts(css("h2")) == ["The page wins."]
  expect winners(tab)
    == ["Lady Ottoline and The Colonel scored most this round, with 2 points each."]

  party = played(party)
  party.next_round(sample.seed)
  for guest in sample.guests {
    expect party.hand_in_note(guest.name, guest.unsigned, sample.seed) is none
  }

  tab.store(:local, "party", json.encode(played(with_ballot(party, 3, names_pip))))
  expect winners(tab) == ["Aunt Dot scored most this round, with 2 points."]
}

test "any number can tie for a round, but nobody wins it with 0" {
  tab = open_at("Confessions", played(booked()))
  expect tab.texts(css("h2")) == ["The page wins."] and winners(tab) == []

  // Pip names the wrong suspect for each of the others' notes.
  tab.store(:local, "party", json.encode(played(with_ballot(booked(), 1, [none, 1, 1, 1]))))
  expect winners(tab)
    == ["Lady Ottoline, The Colonel and Aunt Dot scored most this round, with 1 point each."]
}

test "the sample case has no standings" {
  tab = open_tab("/")
  tab.click("Confessions")
  expect tab.count(css(".file")) == 4 and tab.count(css(".standings")) == 0
}
