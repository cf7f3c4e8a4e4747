import test_tabs { css }
import ./parties { booked }
import ./players { forge, open_ann_and_bo, open_at }
import ./readouts { covered }
import ./sample
import ./writers { prose }

with test_tabs

test "a forgery's print moves to whoever it has come to resemble" {
  tab = open_ann_and_bo()
  tab.click("Forgery")
  expect tab.count(css(".glow")) == 0 and tab.is_visible(css(".track-record"))
  forge(tab, prose("but", "fake", 80))
  expect covered(tab) == ["Bo"] and tab.is_visible("The page points to Bo.")
  tab.click("Ann")
  expect covered(tab) == ["Ann"]

  forge(tab, prose("but", "fake", 30))
  expect covered(tab) == [] and tab.is_visible("The passage has 30 words, and a verdict takes 80.")
  forge(tab, prose("le", "faux", 100))
  expect tab.is_visible("The passage has hardly any little words. Is it ordinary English?")
}

test "a suspect's own writing can't be matched with itself" {
  tab = open_ann_and_bo()
  forge(tab, prose("the", "ann", 300))
  expect tab.texts(css(".finding p")) == [
    "Ann's print rests on 0 words, and it takes 200 to rule someone in or out.",
    "Ann's print was taken without 300 words found in this passage too.",
  ]
}

test "a forgery is still there after a look at the suspects" {
  tab = open_ann_and_bo()
  tab.click("Forgery")
  tab.type("Your forgery", "The end")
  tab.click("Suspects")
  tab.click("Forgery")
  expect tab.value("Your forgery") == "The end"
}

test "a link's little words don't sway a verdict" {
  link = "https://example.com/the-end-of-the-year-in-the-life-of-the-garden-of-the-house"
  tab = open_at("Forgery", booked())
  forge(tab, "{sample.guests[3].unsigned} {link}")
  expect tab.texts(css(".likeness")) == ["66% alike", "33% alike", "35% alike", "70% alike"]
  expect tab.is_visible("The page is undecided.")
}
