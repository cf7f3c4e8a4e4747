import test_tabs { BrowserTab, css, wait }
import ./guest { Guest }
import ./parties { booked }
import ./players { book, open_ann_and_bo, open_at, open_own_party }
import ./readouts { drawing, problems }
import ./writers { mots, prose }

with test_tabs

fn names(tab: BrowserTab) -> List<Text> { tab.texts(css(".suspect strong")) }

test "booked suspects are kept after a reload, apart from the sample's" {
  tab = open_ann_and_bo()
  tab.reload()
  expect names(tab) == ["Ann", "Bo"]
  tab.click("Sample case")
  expect names(tab).size == 4
}

test "the same counts draw the same ridges under any name, and other counts don't" {
  tab = open_own_party()
  book(tab, "Ann", "The owl and the cat went to sea.", "one")
  book(tab, "Zebedee", "To the shops, and the big red bus!", "two")
  book(tab, "Bo", "The owl but the cat went to sea.", "three")
  cards = [1, 2, 3].map(card => drawing(tab, ".suspect:nth-child({card})"))
  expect cards[0].all(path => path is not none)
  expect cards[0] == cards[1] and cards[0] != cards[2]
  expect tab.count(css(".suspect .stamp")) == 3
}

test "a half-filled form says what's missing, and keeps what was typed" {
  tab = open_ann_and_bo()
  book(tab, " ann ", "my own words", "")
  expect problems(tab) == ["Someone has that name already."]
  tab.type("Name", "Cy")
  expect problems(tab) == ["Add an unsigned note."]
  tab.type("Unsigned note", "it wasn't me")
  tab.click("Take the print")
  expect names(tab) == ["Ann", "Bo", "Cy"]
}

test "a form that has several faults gives the first, from the top down" {
  tab = open_at("Suspects", booked())
  tab.click("Book a suspect")
  tab.type("Name", "W".repeat(25))
  tab.click("Take the print")
  expect problems(tab) == ["Keep the name to 24 letters."]
  tab.type("Name", "W".repeat(24))
  expect problems(tab) == ["Add some signed writing."]
  tab.paste("Signed writing", "a ".repeat(5001))
  expect problems(tab) == ["Add an unsigned note."]
  tab.type("Unsigned note", "x")
  expect problems(tab) == ["Keep each piece of writing to 5,000 words."]
  tab.type("Name", "")
  expect problems(tab) == ["Give a name."]
}

test "leaving a form asks first, unless it's untouched" {
  tab = open_own_party()
  tab.click("Book a suspect")
  tab.press("escape")
  expect not tab.is_visible("Take the print")

  tab.click("Book a suspect")
  tab.type("Signed writing", "an hour's work")
  tab.press("escape")
  tab.click("Keep writing")
  expect tab.value("Signed writing") == "an hour's work"
  tab.click("Cancel")
  tab.click("Throw it away")
  expect not tab.is_visible("Take the print") and names(tab) == []
}

test "the form counts words, and warns of a note that's copied from the signed writing" {
  tab = open_own_party()
  tab.click("Book a suspect")
  tab.paste("Signed writing", prose("the", "a", 150))
  tab.paste("Unsigned note", prose("the", "b", 79))
  expect tab.texts(css(".gauge")) == [
    "150 words. Add 50 more, or every verdict will be undecided.",
    "79 words. Add 1 more, or its verdict will be undecided and it will earn you nothing.",
  ]

  tab.type("Signed writing", "")
  tab.type("Unsigned note", "")
  tab.paste("Signed writing", prose("the", "a", 280))
  tab.paste("Unsigned note", prose("the", "a", 90))
  expect tab.texts(css(".gauge")) == [
    "280 words. Add 20 more for a proper dry run.",
    "90 words. It repeats 90 words of your signed writing, which won't count toward your print.",
  ]
}

test "the form warns of a note that has under 12 little words" {
  tab = open_own_party()
  tab.click("Book a suspect")
  tab.type("Unsigned note", mots(80, thes: 11))
  expect tab.texts(css(".gauge"))[1]
    == "91 words. It has too few little words, so its verdict will be undecided and it will earn you nothing. Add some ordinary English."
  tab.type("Unsigned note", mots(80, thes: 12))
  expect tab.texts(css(".gauge"))[1] == "92 words. That's enough, and more is better."
}

test "editing an entry keeps its note, and never shows it" {
  tab = open_ann_and_bo()
  tab.click("Edit Ann")
  expect tab.is_visible("Write a new note") and tab.count(css("textarea")) == 1
  tab.type("Name", "Annie")
  tab.click("Take the print")
  expect names(tab) == ["Annie", "Bo"]
  expect tab.stored(:local, "party") is some(saved) and saved.contains("secret79")

  tab.click("Edit Annie")
  tab.click("Write a new note")
  expect tab.value("Unsigned note") == ""
}

test "a text file is added to the signed writing, and any other file is refused" {
  tab = open_own_party()
  tab.add_file("diary.txt", "text/plain", "Dear diary".bytes)
  tab.add_file("photo.jpg", "image/jpeg", [255, 216, 255])
  tab.add_file("novel.txt", "text/plain", "word ".repeat(50_000).bytes)
  tab.click("Book a suspect")
  tab.type("Signed writing", "Hello")
  tab.drop_files(css(".signed"), ["diary.txt", "photo.jpg"])
  expect problems(tab) == ["photo.jpg isn't plain text. Copy the words from it instead."]
  tab.drop_files(css(".signed"), ["novel.txt"])
  expect problems(tab) == ["novel.txt is too long. Paste a part of it."]
  expect tab.value("Signed writing") == "Hello\n\nDear diary"
}

test "removing a suspect, or all of them, asks first" {
  tab = open_ann_and_bo()
  tab.click("Remove Ann")
  tab.click("Cancel")
  expect names(tab) == ["Ann", "Bo"]
  tab.click("Remove Ann")
  tab.click("Remove")
  expect names(tab) == ["Bo"]
  tab.click("Clear the party")
  tab.click("Clear")
  expect names(tab) == [] and tab.is_visible("How to play")
}

test "two tabs can each be booking someone at once" {
  first = open_own_party()
  second = open_own_party()
  first.click("Book a suspect")
  first.type("Name", "Ann")
  first.type("Signed writing", "one")
  first.type("Unsigned note", "two")
  book(second, "Bo", "three", "four")
  first.click("Take the print")
  expect names(first) == ["Bo", "Ann"] and names(second) == ["Bo", "Ann"]
}

test "a booking is refused, and kept, if another tab has filled the last seat" {
  seven = List.filled_by(7, seat => Guest { name: "Guest {seat}", signed: "one", unsigned: "two" })
  tab = open_at("Suspects", booked(seven))
  tab.click("Book a suspect")
  tab.type("Name", "Ann")
  tab.type("Signed writing", "the end")
  tab.type("Unsigned note", "one")
  book(open_own_party(), "Bo", "but why", "two")
  tab.click("Take the print")
  expect problems(tab) == ["The lineup has room for 8 suspects."] and tab.value("Name") == "Ann"
}

test "the form's print follows the signed writing, and is the one that goes on the card" {
  tab = open_own_party()
  tab.click("Book a suspect")
  core = css(".booking .fingerprint path:first-child")
  blank = tab.attribute(core, "d")
  tab.type("Name", "Ann")
  tab.type("Signed writing", "the the the")
  tab.type("Unsigned note", "but")
  wait(1s)
  previewed = tab.attribute(core, "d")
  tab.click("Take the print")
  expect previewed != blank and previewed == drawing(tab, ".suspect")[0]
}

test "a form that was left open doesn't undo another tab's edit" {
  (first, second) = (open_ann_and_bo(), open_own_party())
  first.click("Edit Ann")
  second.click("Edit Ann")
  second.click("Write a new note")
  second.type("Unsigned note", "a better alibi")
  second.click("Take the print")
  first.type("Name", "Annie")
  first.click("Take the print")
  expect first.stored(:local, "party") is some(saved) and saved.contains("a better alibi")
  expect first.has_text(css(".problem"), "changed in another tab")
    and first.value("Name") == "Annie"
}

test "a file that's refused is still reported when the next one is read" {
  tab = open_own_party()
  tab.add_file("diary.txt", "text/plain", "Dear diary".bytes)
  tab.add_file("essay.doc", "application/msword", [208, 207, 17])
  tab.click("Book a suspect")
  tab.drop_files(css(".signed"), ["essay.doc", "diary.txt"])
  expect problems(tab) == ["essay.doc isn't plain text. Copy the words from it instead."]
}

test "each file in a drop is either added or reported, whatever their order" {
  set_time_limit(180s)  // It runs in Chromium, which is slow on a busy machine.
  tab = open_own_party()
  tab.add_file("diary.txt", "text/plain", "Dear diary".bytes)
  tab.add_file("photo.jpg", "image/jpeg", [255, 216, 255])
  tab.add_file("novel.txt", "text/plain", "word ".repeat(50_000).bytes)
  tab.click("Book a suspect")
  files = ["diary.txt", "photo.jpg", "novel.txt"]
  for first in files {
    for second in files {
      dropped = [first, second]
      tab.type("Signed writing", "Hi")
      tab.drop_files(css(".signed"), dropped)
      refused = dropped.filter(name => name != "diary.txt")
      shown = problems(tab)
      expect shown.size == refused.size
      for at, name in refused { expect shown[at].starts_with(name) }
      expect tab.value("Signed writing") == "Hi" + "\n\nDear diary".repeat(2 - refused.size)
    }
  }
}

test "the form warns that the round will start again as soon as the room has voted" {
  warning = "Any change starts this round again, and loses its ballots, votes and points."
  tab = open_ann_and_bo()
  tab.click("Edit Ann")
  expect not tab.is_visible(warning)
  for target in ["Cancel", "Lineup", "Ann", "Suspects", "Edit Ann"] { tab.click(target) }
  expect tab.is_visible(warning)
}
