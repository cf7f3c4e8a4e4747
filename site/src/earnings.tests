import test_tabs { BrowserTab, css }
import ./guest { Guest }
import ./parties { booked, booked_with, played, voted, with_ballot }
import ./players { open_at }
import ./sample
import ./writers { mots }

with test_tabs

// Each line of a note's points.
fn earnings(tab: BrowserTab, number: Size) -> List<Text> {
  file = ".file:nth-child({number + 1})"
  points = tab.texts(css("{file} .points"))
  reasons = tab.texts(css("{file} .why"))
  List.filled_by(reasons.size, line => "{reasons[line]} {points[line]}")
}

test "a note shows its answers, and who earned what, only once it's unmasked" {
  tab = open_at("Confessions", played(voted(), []))
  expect tab.count(css(".earnings")) == 0
  tab.click("Unmask note A")
  expect tab.count(css(".earnings")) == 1
    and earnings(tab, 0) == [
      "Lady Ottoline rightly named Pip. +2",
      "The Colonel rightly named Pip. +2",
      "Pip wrote it, and fooled nobody. Their own answer, The Colonel, doesn't count. 0",
    ]

  tab.click("Unmask note C")
  expect earnings(tab, 2)[3] == "Aunt Dot wrote it, and fooled 3 guests. +3"
  tab.click("Unmask note D")
  expect earnings(tab, 3) == [
    "Lady Ottoline wrongly named Aunt Dot. 0",
    "Pip rightly named The Colonel. +2",
    "The Colonel wrote it, and fooled 1 guest. +1",
  ]
}

test "a note with 11 little words earns its author nothing, and one with 12 can fool the page" {
  (thes, guess, authors) = each(
    (11, "Undecided", "Pip wrote it, but it has too few little words to earn anything. 0"),
    (12, "Lady Ottoline ✗", "Pip wrote it, and fooled 1 guest (+1) and the page (+2). +3"),
  )

  unvoted = booked_with(Guest { ..sample.guests[1], unsigned: mots(80, thes) })
  party = with_ballot(with_ballot(unvoted, 0, [3, none, none, none]), 2, [1, none, none, none])
  tab = open_at("Confessions", played(party, [0, 1]))
  expect tab.texts(css(".file:first-child dd"))[1] == guess
  expect earnings(tab, 0)
    == ["Lady Ottoline wrongly named Aunt Dot. 0", "The Colonel rightly named Pip. +2", authors]
  expect earnings(tab, 1)
    == ["The Colonel left it blank. 0", "Lady Ottoline wrote it, and fooled nobody. 0"]
}
