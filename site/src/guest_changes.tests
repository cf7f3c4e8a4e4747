// Tests of booking, changing and removing guests in the course of an evening.
import json
import test_tabs { BrowserTab, css }
import ./parties { booked, new_notes, played, second_round, second_round_voted, voted }
import ./players { book, open_at, open_own_party }
import ./readouts { room_and_page, round, standings, yet_to_write }
import ./sample
import ./words { words_of }
import ./writers { prose }

with test_tabs

const loses_the_round = "starts this round again, and loses its ballots, votes and points."

fn remove(tab: BrowserTab, name: Str) {
  tab.click("Remove {name}")
  tab.click("Remove")
}

test "a change after a finished round begins the next, and leaves the totals as they were" {
  tab = open_at("Suspects", played(second_round_voted()))
  tab.click("Edit Pip")
  expect tab.is_visible("Any change begins round 3, which takes a new note from everyone.")
  tab.type("Name", "Pippa")
  tab.type("Signed writing", words_of(sample.guests[1].signed)[..150].join(" "))
  tab.click("Take the print")
  book(tab, "Eve", prose("very", "eve", 300), prose("very", "note", 80))
  tab.click("Confessions")
  expect yet_to_write(tab) == ["Lady Ottoline", "Pippa", "The Colonel", "Aunt Dot"]
  expect round(tab) == "Standings, round 3"
    and standings(tab) == [
      "1st | Lady Ottoline | 0 | 6", "2nd | The Colonel | 0 | 5", "2nd | Aunt Dot | 0 | 5",
      "4th | Pippa | 0 | 4", "5th | Eve | 0 | 0",
    ]
  expect room_and_page(tab) == "In total, the room has 1 and the page has 3."
}

test "a note that's handed in with such a change counts for the new round, even if it's the old one" {
  tab = open_at("Suspects", played(voted()))
  tab.click("Edit Pip")
  tab.click("Take the print")
  expect yet_to_write(tab) == []

  tab.click("Edit Pip")
  tab.click("Write a new note")
  tab.type("Unsigned note", each("a fresh alibi", sample.guests[1].unsigned))
  tab.click("Take the print")
  expect yet_to_write(tab) == ["Lady Ottoline", "The Colonel", "Aunt Dot"]
}

test "removing a guest in an unfinished round restarts only that round" {
  tab = open_at("Confessions", played(second_round_voted(), [0]))
  expect standings(tab) == [
    "1st | The Colonel | 0 | 5", "1st | Aunt Dot | 2 | 5",
    "3rd | Pip | 2 | 4", "4th | Lady Ottoline | 0 | 3",
  ]

  tab.click("Suspects")
  tab.click("Remove Aunt Dot")
  expect tab.has_text(css("dialog"), loses_the_round)
  tab.click("Remove")
  tab.click("Confessions")
  expect tab.texts(css(".excerpt")).sorted()
    == new_notes[..3].map(text => copy text.trim()).sorted()
  expect tab.count(css(".waiting")) == 3 and round(tab) == "Standings, round 2"
  expect standings(tab)
    == ["1st | The Colonel | 0 | 5", "2nd | Lady Ottoline | 0 | 3", "3rd | Pip | 0 | 2"]
  expect room_and_page(tab) == "In total, the room has 0 and the page has 3."
  tab.click("Lineup")
  expect tab.is_visible("Nobody has handed one in.") and not tab.is_visible("Accused")
}

test "removing a guest after a finished round keeps what the others earned from them" {
  tab = open_at("Suspects", played(voted()))
  remove(tab, "Pip")
  book(tab, "Pip", sample.guests[1].signed, "back again")
  tab.click("Confessions")
  expect round(tab) == "Standings, round 2"
    and standings(tab) == [
      "1st | The Colonel | 0 | 5", "2nd | Lady Ottoline | 0 | 3",
      "2nd | Aunt Dot | 0 | 3", "4th | Pip | 0 | 0",
    ]
}

test "the form warns of a restart as soon as there's a ballot" {
  tab = open_at("Suspects", voted())
  tab.click("Book a suspect")
  expect tab.is_visible("Any change {loses_the_round}")
}

test "an edit form says whether its note is sealed, played or yet to be written" {
  tab = open_at("Suspects", played(booked(), [0, 1, 2]))
  tab.click("Edit Pip")
  expect tab.has_text(css(".sealed"), "The unsigned note is sealed.")
  for step in ["Cancel", "Confessions", "Unmask note D", "Suspects", "Edit Pip"] { tab.click(step) }
  expect tab.has_text(css(".sealed"), "The unsigned note has been played.")
  for step in ["Cancel", "Confessions", "Next round", "Suspects"] { tab.click(step) }
  expect tab.is_visible("Round 2 needs new notes.")
  tab.click("Edit Pip")
  expect tab.has_text(css(".sealed"), "This round's note is yet to be written.")
}

test "removing a guest warns that it begins the next round, or starts this one again" {
  deleted = "Their writing and their total will be deleted."
  tab = open_at("Suspects", played(booked()))
  tab.click("Remove Pip")
  expect tab.is_visible("{deleted} This begins round 2, which takes a new note from everyone.")
  for step in ["Cancel", "Confessions", "Next round", "Suspects", "Remove Pip"] { tab.click(step) }
  expect tab.is_visible("{deleted} This {loses_the_round}")
}

test "a guest who has yet to write can be changed, or removed to open the lineup" {
  tab = open_at("Suspects", second_round(3))
  for (name, renamed) in [("Pip", "Pippa"), ("Aunt Dot", "Dot")] {
    tab.click("Edit {name}")
    tab.type("Name", renamed)
    tab.click("Take the print")
  }

  expect yet_to_write(tab) == ["Dot"]
  remove(tab, "Dot")
  tab.click("Lineup")
  expect tab.count(css(".envelope")) == 3
}

test "a form that was left open doesn't bring a played note into the next round" {
  tab = open_at("Suspects", played(voted()))
  tab.click("Edit Pip")
  remove(open_own_party(), "Pip")
  tab.click("Take the print")
  expect yet_to_write(tab) == ["Lady Ottoline", "The Colonel", "Aunt Dot", "Pip"]
}

test "a form that was left open doesn't bring a played note into a new game" {
  tab = open_at("Suspects", played(voted()))
  tab.click("Edit Pip")
  other = open_own_party()
  for target in ["Confessions", "New game", "Start again", "Suspects"] { other.click(target) }
  is_renamed = each(false, true)
  if is_renamed {
    other.click("Edit Pip")
    other.type("Name", "Pippa")
    other.click("Take the print")
  } else {
    remove(other, "Pip")
  }

  tab.click("Take the print")
  pippa = if is_renamed { " Pippa," } else { "" }
  expect tab.is_visible("Yet to write: Lady Ottoline,{pippa} The Colonel, Aunt Dot, Pip.")
}

test "a form that was left open doesn't bring its note into a new party" {
  tab = open_at("Suspects", if each(true, false) { played(voted()) } else { voted() })
  tab.click("Edit Pip")
  other = open_own_party()
  other.click("Clear the party")
  other.click("Clear")
  if each(true, false) {
    book(other, "Aunt Dot", sample.guests[3].signed, "a new alibi")
  }

  tab.click("Take the print")
  expect tab.is_visible("Yet to write: Pip.")
}

test "a form that was left open brings its sealed note back into the same round" {
  tab = open_at("Suspects", voted())
  tab.click("Edit Pip")
  remove(open_own_party(), "Pip")
  if each(false, true) { tab.reload() }
  tab.click("Take the print")
  tab.click("Confessions")
  expect tab.texts(css(".excerpt")).sorted()
    == sample.guests.map(guest => copy guest.unsigned.trim()).sorted()
}

test "a form that an earlier version saved keeps its note only while its entry is there" {
  tab = open_own_party()
  notes = [1, 0, 3, 2].map(author => "\{\"author\":{author}}").join(",")
  tab.store(:local, "party", "\{\"guests\":{json.encode(sample.guests)},\"notes\":[{notes}]}")
  pip = json.encode(sample.guests[1])
  form = "\{\"editing\":{pip},\"typed\":{pip},\"is_sealed\":true,\"round\":1}"
  tab.store(:session, "booking form", form)
  tab.reload()
  is_removed = each(false, true)
  if is_removed { remove(open_own_party(), "Pip") }
  tab.type("Name", "Pippa")
  tab.click("Take the print")
  expect tab.is_visible("Examine Pippa")
    and yet_to_write(tab) == if is_removed { ["Pippa"] } else { [] }
}

test "clearing the party ends the evening, even when every guest has been removed" {
  tab = open_at("Suspects", second_round_voted())
  if each(true, false) {
    for guest in sample.guests { remove(tab, guest.name) }
  }

  tab.click("Clear the party")
  tab.click("Clear")
  expect tab.stored(:local, "party") is none
  book(tab, "Pip", "the end", "one")
  book(tab, "Aunt Dot", "but why", "two")
  tab.click("Confessions")
  expect round(tab) == "Standings, round 1"
  expect standings(tab) == ["1st | Pip | 0 | 0", "1st | Aunt Dot | 0 | 0"]
  expect room_and_page(tab) == "In total, the room has 0 and the page has 0."
}

test "a finished party that an earlier version saved opens as round 1, and can go on" {
  notes = [1, 0, 3, 2].map(author => "\{\"author\":{author},\"vote\":1,\"stage\":\"confessed\"}")
  tab = open_own_party()
  tab.store(
    :local,
    "party",
    "\{\"guests\":{json.encode(sample.guests)},\"notes\":[{notes.join(",")}]}",
  )
  tab.click("Confessions")
  expect round(tab) == "Standings, round 1" and tab.count(css(".author .stamp")) == 4
  tab.click("Next round")
  tab.click("Confessions")
  expect round(tab) == "Standings, round 2"
  expect room_and_page(tab) == "In total, the room has 1 and the page has 3."
}
