import test_tabs { css, open_tab }
import ./players { book, open_own_party }
import ./writers { prose }

with test_tabs

test "the dry run shows each piece's outcome, and adds them up" {
  tab = open_own_party()

  // Ann's first piece is in Bo's style, and Cy can't be told from Di.
  book(tab, "Ann", "{prose("but", "odd", 100)} {prose("the", "ann", 300)}", "one")
  book(tab, "Bo", prose("but", "bo", 300), "two")
  book(tab, "Cy", prose("very", "cy", 300), "three")
  book(tab, "Di", prose("very", "di", 250), "four")
  tab.click("Open the case")
  expect tab.texts(css(".track-record p"))
    == ["Of 12 held-back pieces, the page got 6 right and 1 wrong, and left 5 undecided."]
  expect tab.texts(css(".pile h3")) == ["Ann: 3 of 4", "Bo: 3 of 3", "Cy: 0 of 3", "Di: 0 of 2"]
  expect tab.texts(css(".pile:first-child .stamp")) == ["Wrong", "Right", "Right", "Right"]
  expect tab.texts(css(".pile:last-child small")) == ["Words 1–100", "Words 126–225"]
  expect ["right", "wrong", "undecided"].map(name => tab.count(css(".pips .is-{name}")))
    == [6, 1, 5]
}

test "the page says so when it couldn't test itself" {
  tab = open_own_party()
  book(tab, "Ann", "the end", "one")
  tab.click("Dry run")
  expect tab.is_visible("A lineup takes two.")
  tab.click("Go to the suspects")
  book(tab, "Bo", "but why", "two")
  tab.click("Dry run")
  expect tab.texts(css(".track-record p"))
    == ["No signed sample is long enough to hold a piece back, so the page is untested."]
}

// The likenesses were worked out by a separate program, with these 100 words cut from the sample.
test "a scrap opens to show the test that it was given" {
  tab = open_tab("/")
  tab.click("Dry run")
  tab.click("Pip, words 301–400: Right")
  expect tab.texts(css(".likeness")) == ["37% alike", "89% alike", "53% alike", "45% alike"]
  expect tab.texts(css(".left-out"))
    == ["Pip's print was taken without 100 words found in this passage too."]
  tab.click("Close")
  expect tab.count(css(".likeness")) == 0
}
