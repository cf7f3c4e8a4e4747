import json
import test_tabs { BrowserTab, css, open_tab, wait }
import ./guest { Guest }
import ./parties { booked, booked_with, played, second_round, voted, with_notes_added }
import ./party { Party }
import ./players { open_at, open_own_party, run_print }
import ./readouts { problems, room_and_page, round, standings, yet_to_write }
import ./refusals { Refusal }
import ./sample
import ./words { words_of }
import ./writers { mots, prose }

with test_tabs

const pip: Guest = sample.guests[1]
const in_note_order: List<Text> = ["Pip", "Lady Ottoline", "Aunt Dot", "The Colonel"]

fn offer(name: Str) -> Text { "Add to {name}'s signed writing" }

fn added(name: Str) -> Text { "This note was added to {name}'s signed writing." }

fn offers(tab: BrowserTab) -> List<Text> { tab.texts(css(".note-offer > :first-child")) }

fn only_pips_is_added(tab: BrowserTab) -> Bool {
  offers(tab) == [added("Pip")] + in_note_order[1..].map(name => offer(name))
}

fn card_sizes(tab: BrowserTab) -> List<Text> {
  tab.click("Suspects")
  tab.texts(css(".suspect .size"))
}

test "notes are offered only once the last is unmasked" {
  tab = open_at("Confessions", played(booked(), [0, 1, 2]))
  expect offers(tab) == []
  tab.click("Unmask note D")
  expect offers(tab) == in_note_order.map(name => offer(name))
}

test "a finished sample case offers no note" {
  tab = open_tab("/")
  tab.click("Lineup")
  for note in ["A", "B", "C", "D"] {
    tab.click("Note {note}")
    run_print(tab)
  }

  tab.click("Confessions")
  for note in ["A", "B", "C", "D"] { tab.click("Unmask note {note}") }
  expect tab.is_visible("The page wins.") and offers(tab) == []
}

test "an added note is signed writing at once, and the round stays where it is" {
  tab = open_at("Confessions", played(booked()))
  tab.click(offer("Pip"))
  expect only_pips_is_added(tab) and round(tab) == "Standings, round 1" and yet_to_write(tab) == []
  expect card_sizes(tab) == ["387 words", "509 words", "392 words", "404 words"]
  tab.click("Edit Pip")
  expect tab.value("Signed writing") == "{pip.signed}\n\n{pip.unsigned}"
  tab.click("Take the print")

  tab.click("Dry run")
  expect tab.texts(css(".track-record p"))
    == ["Of 15 held-back pieces, the page got 15 right and 0 wrong, and left 0 undecided."]
  expect tab.texts(css(".pile:nth-child(2) small"))
    == [1, 102, 203, 304, 405].map(from => "Words {from}–{from + 99}")

  tab.click("Forgery")
  tab.type("Your forgery", pip.unsigned)
  wait(1s)
  expect tab.texts(css(".left-out"))
    == ["Pip's print was taken without 106 words found in this passage too."]

  tab.reload()
  tab.click("Confessions")
  expect only_pips_is_added(tab)
}

test "all four can be added, and stay through the next round or a new game" {
  sizes: List<Text> = ["498 words", "509 words", "505 words", "509 words"]
  tab = open_at("Confessions", played(booked()))
  for name in ["The Colonel", "Pip", "Aunt Dot", "Lady Ottoline"] { tab.click(offer(name)) }
  expect offers(tab) == in_note_order.map(name => added(name)) and card_sizes(tab) == sizes
  tab.click("Dry run")
  expect tab.texts(css(".track-record p"))
    == ["Of 19 held-back pieces, the page got 18 right and 0 wrong, and left 1 undecided."]
  expect tab.texts(css(".pile h3")).last() == "Aunt Dot: 4 of 5"

  tab.click("Confessions")
  buttons: List<Text> = each(["Next round"], ["New game", "Start again"])
  for button in buttons { tab.click(button) }
  expect yet_to_write(tab).size == 4 and card_sizes(tab) == sizes
}

test "each round's notes are offered afresh" {
  var party = with_notes_added(played(booked()), [1])
  if each(true, false) { party.next_round(sample.seed) } else { party.new_game(sample.seed) }
  for guest in sample.guests {
    expect party.hand_in_note(guest.name, guest.unsigned, sample.seed) is none
  }

  tab = open_at("Confessions", played(party))
  expect offers(tab) == in_note_order.map(name => offer(name))
  tab.click(offer("Pip"))
  expect card_sizes(tab)[1] == "615 words"
}

// Has the other tab press Pip's button, while `behind` hears nothing of it.
fn add_pips_unheard(other: BrowserTab, behind: BrowserTab) {
  before = other.stored(:local, "party")
  other.click(offer("Pip"))
  after = other.stored(:local, "party")
  behind.store(:local, "party", before)
  behind.store(:local, "party", after, is_heard: false)
}

test "a note that's on offer in two tabs is added once" {
  first = open_at("Confessions", played(booked()))
  second = open_own_party()
  second.click("Confessions")
  add_pips_unheard(first, second)
  second.click(offer("Pip"))
  for tab in [first, second] {
    expect only_pips_is_added(tab) and problems(tab) == [] and card_sizes(tab)[1] == "509 words"
  }
}

test "a tab that's behind keeps the note that another added" {
  tab = open_at("Confessions", played(booked()))
  tab.store(:local, "party", json.encode(with_notes_added(played(booked()), [1])), is_heard: false)
  tab.click(offer("Aunt Dot"))
  expect card_sizes(tab) == ["387 words", "509 words", "392 words", "509 words"]
}

test "a tab that's a round behind adds nothing" {
  tab = open_at("Confessions", played(voted()))
  tab.store(:local, "party", json.encode(played(second_round())), is_heard: false)
  tab.click(offer("Pip"))
  expect round(tab) == "Standings, round 2" and card_sizes(tab)[1] == "403 words"
}

test "a form that was opened before a note was added can't save over it" {
  tab = open_at("Suspects", played(booked()))
  tab.click("Edit Pip")
  other = open_own_party()
  other.click("Confessions")
  other.click(offer("Pip"))
  tab.click("Take the print")
  expect problems(tab) == [Refusal.outdated.message] and card_sizes(other)[1] == "509 words"
}

fn padded_pip(extra: Size) -> Guest { Guest { ..pip, signed: "{pip.signed} {mots(extra)}" } }

test "a note can bring signed writing to 5,000 words" {
  tab = open_at("Confessions", played(booked_with(padded_pip(4491))))
  tab.click(offer("Pip"))
  expect only_pips_is_added(tab) and card_sizes(tab)[1] == "5,000 words"
}

test "a note that would take it to 5,001 is refused, and nothing changes" {
  tab = open_at("Confessions", played(booked_with(padded_pip(4492))))
  before = tab.stored(:local, "party")
  tab.click(offer("Pip"))
  expect problems(tab)
    == ["This note can't be added, since Pip's signed writing would go over 5,000 words."]
  expect offers(tab) == in_note_order.map(name => offer(name))
  expect tab.stored(:local, "party") == before and card_sizes(tab)[1] == "4,895 words"
}

test "an added note's repeats count as any others do, and a short note can be added" {
  (words, size, cautions) = each(
    (words_of(pip.signed)[..100].join(" "), "503 words", "100 words are repeats."),
    (words_of(pip.unsigned)[..40].join(" "), "443 words", ""),
  )

  tab = open_at("Confessions", played(booked_with(Guest { ..pip, unsigned: words })))
  tab.click(offer("Pip"))
  expect card_sizes(tab)[1] == size and tab.texts(css(".caution")).join(" ") == cautions
}

// The points, and what the lineup shows of each note.
fn round_as_shown(tab: BrowserTab) -> List<Text> {
  tab.click("Confessions")
  var shown = tab.texts(css(".summing-up, .answers, .earnings, .standings"))
  tab.click("Lineup")
  for note in ["A", "B"] {
    tab.click("Note {note}")
    shown.append(tab.texts(css(".finding, .likeness")))
  }

  shown
}

test "an added note changes none of its round's guesses or points" {
  // With her note in her sample, Ann would be named for Bo's, and he would score 2.
  guests = [
    Guest { name: "Ann", signed: prose("the", "ann", 200), unsigned: prose("very", "long", 2000) },
    Guest { name: "Bo", signed: prose("but", "bo", 200), unsigned: prose("very", "short", 80) },
  ]

  tab = open_at("Confessions", played(Party(guests, 1), [0, 1]))
  before = round_as_shown(tab)
  tab.click("Confessions")
  tab.click(offer("Ann"))
  expect round_as_shown(tab) == before
  tab.reload()
  expect round_as_shown(tab) == before

  tab.click("Confessions")
  tab.click("Next round")
  tab.click("Confessions")
  expect standings(tab) == ["1st | Ann | 0 | 0", "1st | Bo | 0 | 0"]
  expect room_and_page(tab) == "In total, the room has 0 and the page has 0."
}
