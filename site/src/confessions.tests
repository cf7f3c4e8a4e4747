import json
import random
import test_tabs { BrowserTab, css, open_tab }
import ./guest { Guest }
import ./party { Party }
import ./players { book, open_ann_and_bo, open_own_party, run_print }
import ./writers { prose }

with test_tabs

// The sample's notes are by Pip, Lady Ottoline, Aunt Dot and the Colonel. The page gets all but
// Aunt Dot's.
fn play_sample(votes: [Str]) -> BrowserTab {
  tab = open_tab("/")
  tab.click("Lineup")
  for number, vote in votes {
    if not vote.is_empty() { tab.click(vote) }
    run_print(tab)
    tab.click(if number == 3 { "Hear the confessions" } else { "Next note" })
  }

  tab
}

fn unmask(tab: BrowserTab, letters: Str) {
  for letter in letters.chars { tab.click("Unmask note {letter}") }
}

fn score(tab: BrowserTab) -> List<Text> { tab.texts(css(".score dd")) }

test "the score counts each right answer, as its note is unmasked" {
  tab = play_sample(["The Colonel", "", "Aunt Dot", "The Colonel"])
  expect score(tab) == ["0", "0"] and tab.texts(css(".author .stamp")) == []
  expect tab.texts(css(".file:first-child dd")) == ["The Colonel", "Pip"]
  unmask(tab, "C")
  expect score(tab) == ["1", "0"] and tab.texts(css("h2")) == ["Time to own up."]

  unmask(tab, "ABD")
  expect tab.texts(css(".author .stamp")) == ["Pip", "Lady Ottoline", "Aunt Dot", "The Colonel"]
  expect tab.texts(css(".answers dd")) == [
    "The Colonel ✗", "Pip ✓", "No vote", "Lady Ottoline ✓",
    "Aunt Dot ✓", "Undecided", "The Colonel ✓", "The Colonel ✓",
  ]
  expect score(tab) == ["2", "3"] and tab.texts(css("h2")) == ["The page wins."]
}

test "a room that's always right wins, and can play again from nothing" {
  tab = play_sample(["Pip", "Lady Ottoline", "Aunt Dot", "The Colonel"])
  unmask(tab, "ABCD")
  expect score(tab) == ["4", "3"] and tab.texts(css("h2")) == ["The room wins."]
  tab.click("Shuffle and play again")
  expect tab.is_visible("Who wrote it?") and not tab.is_visible("Accused")
  tab.click("Confessions")
  expect score(tab) == ["0", "0"]
}

expect result_of(2, 2) == "It's a draw."

test "a note that hasn't been through the lineup gives nothing away" {
  tab = play_sample(["Pip"])
  tab.click("Confessions")
  expect tab.count(css(".answers")) == 1 and tab.count(css(".waiting")) == 3
  tab.click("Back to the lineup")
  expect tab.texts(css(".envelope[aria-pressed=true]")) == ["Note B"]
}

test "nobody can be unmasked until the last note has been through the lineup" {
  tab = play_sample(["Pip"])
  for _ in ["B", "C", "D"] {
    tab.click("Confessions")
    expect tab.is_disabled("Unmask note A") and tab.texts(css("h2")) == ["Not yet."]
    tab.click("Back to the lineup")
    run_print(tab)
  }

  tab.click("Hear the confessions")
  unmask(tab, "A")
  expect tab.texts(css(".author .stamp")) == ["Pip"]
}

test "a party that an earlier version unmasked too soon is kept, and can be finished" {
  tab = open_own_party()
  tab.store(
    :local,
    "party",
    """
      \{"guests":[\{"name":"Ann","signed":"the end","unsigned":"one"},
      \{"name":"Bo","signed":"but why","unsigned":"two"}],
      "notes":[\{"author":1,"vote":1,"stage":"confessed"},\{"author":0,"stage":"open"}]}
      """,
  )
  tab.reload()
  tab.click("Lineup")
  run_print(tab)
  tab.click("Hear the confessions")
  unmask(tab, "B")
  expect tab.texts(css(".author .stamp")) == ["Bo", "Ann"] and score(tab) == ["1", "0"]
}

test "a party's own game is scored, and the score outlasts a reload" {
  tab = open_ann_and_bo()
  tab.click("Lineup")
  for onward in ["Next note", "Hear the confessions"] {
    tab.click("Ann")
    run_print(tab)
    tab.click(onward)
  }

  unmask(tab, "AB")
  tab.reload()
  tab.click("Confessions")
  expect score(tab) == ["1", "2"]
}

test "the page gets no point when it's fooled" {
  tab = open_own_party()
  book(tab, "Ann", prose("the", "ann", 300), prose("but", "disguise", 80))
  book(tab, "Bo", prose("but", "bo", 300), prose("but", "hidden", 80))
  tab.click("Lineup")
  run_print(tab)
  tab.click("Next note")
  run_print(tab)
  tab.click("Hear the confessions")
  unmask(tab, "AB")
  expect score(tab) == ["0", "1"] and tab.texts(css(".is-wrong dd")) == ["Bo ✗"]
}

type Move = accuse(number: Size, suspect: Seat) | run(Size) | unmask(Size) | reload

// Twelve moves at random, and then enough to play any game out.
fn random_game(seed: u64) -> List<Move> {
  var rng = random.new(seed), moves = List<Move>()
  for _ in 0..12 {
    number = rng.below(3)
    moves.push(match rng.below(8) {
      0..=3 => :accuse(number, rng.below(3))
      4 | 5 => :run(number)
      6 => :unmask(number)
      else => :reload
    })
  }

  moves + [:run(0), :run(1), :unmask(0), :run(2), :unmask(2), :unmask(0), :unmask(1)]
}

data ModelNote {
  author: Text,
  vote: Text = "No vote",
  is_run: Bool = false,
  is_unmasked: Bool = false,
}

// Each writes in their own style, so the page always guesses right.
const trio: List<Guest> = [("Ann", "the"), ("Bo", "but"), ("Cy", "very")].map(
  ((name, habit)) => Guest {
    name,
    signed: prose(habit, "{name}s", 200),
    unsigned: prose(habit, "{name}u", 80),
  }
)

fn make_move(tab: BrowserTab, edit model: List<ModelNote>, move: Move) {
  match move {
    :accuse(number, suspect) => {
      name = trio[suspect].name
      tab.click("Lineup")
      tab.click("Note {letter(number)}")
      tab.click(name)
      edit note = model[number]
      if not note.is_run {
        note.vote = if note.vote == name { "No vote" } else { name }
      }
    }
    :run(number) => {
      tab.click("Lineup")
      tab.click("Note {letter(number)}")
      expect tab.is_visible("Run the print") == not model[number].is_run
      if not model[number].is_run { tab.click("Run the print") }
      model[number].is_run = true
    }
    :unmask(number) => {
      button = "Unmask note {letter(number)}"
      is_allowed = model.all(note => note.is_run) and not model[number].is_unmasked
      expect (tab.is_visible(button) and tab.is_enabled(button)) == is_allowed
      if is_allowed {
        tab.click(button)
        model[number].is_unmasked = true
      }
    }
    :reload => tab.reload()
  }

  tab.click("Confessions")
}

fn expect_files(tab: BrowserTab, model: [ModelNote]) {
  unmasked = model.filter(note => note.is_unmasked)
  answers = model.filter(note => note.is_run).flat_map(note => {
    if not note.is_unmasked { return [note.vote, note.author] }
    mark = if note.vote == "No vote" { "" } else if note.vote == note.author { " ✓" } else { " ✗" }
    ["{note.vote}{mark}", "{note.author} ✓"]
  })

  expect tab.texts(css(".answers dd")) == answers
  expect tab.texts(css(".author .stamp")) == unmasked.map(note => note.author)
  expect score(tab) == ["{unmasked.count(note => note.vote == note.author)}", "{unmasked.size}"]
}

test "a game played from two tabs, in any order, agrees with a plain list" {
  set_time_limit(180s)  // It reads both tabs back after each move.
  moves = random_game(each(1, 2, 3, 4))
  tabs = [open_own_party(), open_own_party()]
  tabs[0].store(:local, "party", json.encode(Party(trio, 1)))
  for tab in tabs { tab.click("Confessions") }
  var model = tabs[0].texts(css(".excerpt")).map(text => ModelNote {
    author: (trio.first_where(guest => guest.unsigned == text) else panic("nobody wrote it")).name,
  })

  for turn, move in moves {
    make_move(tabs[turn % 2], edit model, move)
    for tab in tabs { expect_files(tab, model) }
  }
}
