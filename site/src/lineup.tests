// The likenesses here were worked out by a separate program, from the formula in README.md.
import test_tabs { BrowserTab, css, open_tab, wait }
import ./players { book, open_ann_and_bo, open_own_party, run_print }
import ./readouts { covered, finding }
import ./writers { prose }

with test_tabs

fn open_lineup() -> BrowserTab {
  tab = open_tab("/")
  tab.click("Lineup")
  tab
}

test "the track record comes first, and nothing hints at the guess until the print is run" {
  tab = open_lineup()
  tab.click("Pip")
  expect tab.texts(css(".track-record p"))
    == ["Of 14 held-back pieces, the page got 14 right and 0 wrong, and left 0 undecided."]
  expect finding(tab) == [] and covered(tab) == [] and tab.count(css(".glow")) == 0
  expect not tab.has_text(css("main"), "% alike")
  expect tab.attribute(css(".candidate[aria-label=Pip]"), "style") == "--likeness: 0.0;"

  always(() => tab.is_visible(css(".track-record")), () => run_print(tab))
  expect finding(tab)
    == ["The page points to Pip.", "The prints are 94% alike, and the next best is 55%."]
  expect tab.texts(css(".likeness")) == ["34% alike", "94% alike", "55% alike", "36% alike"]
}

test "the print visits each suspect in turn, and then drifts to its closest match" {
  tab = open_lineup()
  tab.click("Run the print")
  wait(1s)
  for seat, name in ["Lady Ottoline", "Pip", "The Colonel", "Aunt Dot"] {
    expect covered(tab) == [name] and tab.count(css(".candidate .glow")) == seat + 1
    expect finding(tab) == []
    wait(1300ms)
  }

  wait(1s)
  expect covered(tab) == ["Pip"] and finding(tab)[0] == "The page points to Pip."
  expect tab.attribute(css(".mystery"), "style") is some(style) and style.contains("--slot: 2")
}

fn dark_patches(tab: BrowserTab) -> List<Int> {
  List
    .filled_by(32, patch => patch)
    .filter(patch => tab.count(css(".mystery .glow .differs:nth-child({patch + 1})")) == 1)
}

test "the print glows where it agrees with whichever suspect it's slid over" {
  tab = open_lineup()
  run_print(tab)
  expect dark_patches(tab) == [4, 11, 18]
  tab.click("The Colonel")
  expect covered(tab) == ["The Colonel"]
    and dark_patches(tab) == [0, 1, 2, 6, 11, 14, 15, 16, 17, 20, 24, 29, 30]
  expect finding(tab)[0] == "The page points to Pip."
}

test "a close match is undecided, and the print goes back to its own place" {
  tab = open_lineup()
  tab.click("Note C")
  tab.click("Run the print")
  wait(10s)
  expect covered(tab) == []
    and finding(tab) == [
      "The page is undecided.",
      "Aunt Dot (70%) and Lady Ottoline (67%) are too close to call. It takes a lead of 6 points.",
    ]
}

test "the print wavers between two close suspects before it gives up" {
  tab = open_lineup()
  tab.click("Note C")
  tab.click("Run the print")
  wait(5500ms)
  for name in ["Lady Ottoline", "Aunt Dot", "Lady Ottoline"] {
    expect covered(tab) == [name]
    wait(750ms)
  }

  expect covered(tab) == [] and finding(tab) == []
  wait(1500ms)
  expect finding(tab)[0] == "The page is undecided."
}

test "short writing is undecided, and the page says which was short" {
  tab = open_own_party()
  book(tab, "Ann", prose("the", "ann", 300), prose("the", "secret", 79))
  book(tab, "Bo", prose("but", "bo", 150), prose("but", "hidden", 80))
  tab.click("Lineup")
  run_print(tab)
  first = finding(tab)[1]
  tab.click("Next note")
  run_print(tab)
  expect [first, finding(tab)[1]].sorted() == [
    "Bo's print rests on 150 words, and it takes 200 to rule someone in or out.",
    "The passage has 79 words, and a verdict takes 80.",
  ]
}

test "a note that's in the signed writing is left out of the print, and the page says so" {
  tab = open_own_party()
  note = prose("but", "note", 400)
  book(tab, "Ann", "{prose("the", "ann", 200)} {note}", note)
  book(tab, "Bo", prose("but", "bo", 300), note)
  tab.click("Lineup")
  run_print(tab)
  expect finding(tab)[0] == "The page points to Bo."
  expect finding(tab)[2].starts_with("The test left out some signed words")
  expect not tab.has_text(css(".finding"), "Ann")

  tab.click("Next note")
  run_print(tab)
  tab.click("Hear the confessions")
  tab.click("Unmask note A")
  tab.click("Lineup")
  expect finding(tab)[2] == "Ann's print was taken without 400 words found in this passage too."
}

test "a vote can be changed or withdrawn, but not once the print is running" {
  tab = open_lineup()
  accused = css(".candidate[aria-pressed=true] strong")
  tab.click("Pip")
  tab.click("Pip")
  expect tab.texts(accused) == []
  tab.click("Pip")
  tab.click("Aunt Dot")
  tab.click("Run the print")
  tab.click("Pip")
  expect tab.texts(accused) == ["Aunt Dot"]
}

test "leaving in the middle of a sweep finishes that note, and leaves the next alone" {
  tab = open_lineup()
  tab.click("Run the print")
  wait(1s)
  tab.click("Note B")
  wait(10s)
  expect tab.is_visible("Who wrote it?") and tab.count(css(".glow")) == 0
  tab.click("Note A")
  expect finding(tab)[0] == "The page points to Pip."
}

test "a double click doesn't skip the sweep" {
  tab = open_lineup()
  tab.double_click("Run the print")
  expect tab.is_visible("Comparing ridges…")
}

test "after a reload, the game goes on from the next note" {
  tab = open_ann_and_bo()
  tab.click("Lineup")
  tab.click("Run the print")
  tab.reload()
  tab.click("Lineup")
  expect tab.texts(css(".envelope[aria-pressed=true]")) == ["Note B"]
}

test "the lineup survives losing its note to another tab" {
  tab = open_ann_and_bo()
  book(tab, "Cy", prose("very", "cy", 300), "short")
  tab.click("Lineup")
  tab.click("Note C")
  tab.click("Run the print")
  other = open_own_party()
  other.click("Remove Cy")
  other.click("Remove")
  wait(10s)
  expect tab.is_visible("Who wrote it?") and tab.texts(css(".candidate strong")) == ["Ann", "Bo"]
}

test "a suspect who was being inspected can be removed from another tab" {
  tab = open_own_party()

  // The notes are all the same, so note A still is after the shuffle.
  for name in ["Ann", "Bo", "Cy"] { book(tab, name, "by {name}", "it was me") }
  tab.click("Lineup")
  run_print(tab)
  tab.click("Cy")
  other = open_own_party()
  other.click("Remove Cy")
  other.click("Remove")
  other.click("Lineup")
  run_print(other)
  expect covered(tab) == [] and tab.texts(css(".evidence summary")) == ["Word by word, against Ann"]
}

test "a print can be run at once if another tab starts the game again, at any point in a sweep" {
  tab = open_own_party()

  // The notes are the same, so note A still is after the shuffle.
  for name in ["Ann", "Bo"] { book(tab, name, "by {name}", "it was me") }
  other = open_own_party()
  other.click("Edit Bo")
  other.type("Name", "Bob")
  tab.click("Lineup")
  tab.click("Run the print")
  wait(each(100ms, 2s, 3s))
  other.click("Take the print")
  tab.click("Run the print")
  expect tab.is_visible("Comparing ridges…") and covered(tab) == ["Ann"]
}
