import test_tabs { css, open_tab }

with test_tabs

test "the sample's suspects each have a card, with their favorite words" {
  tab = open_tab("/")
  expect tab.texts(css(".suspect strong")) == ["Lady Ottoline", "Pip", "The Colonel", "Aunt Dot"]
  expect tab.texts(css(".suspect .size")) == ["387 words", "403 words", "392 words", "404 words"]
  expect tab.texts(css(".tells"))
    == ["the · of · which", "I · and · n't", "a · we · on", "you · is · very"]
}

test "choosing a word under the glass gives its count, and marks it in the writing" {
  tab = open_tab("/")
  expect tab.texts(css(".habit"))
    == ["“the” comes 71 times, or 18.3 in 100 words. Everyday English has about 5.2."]

  tab.click("Examine Pip")
  tab.click("so")
  expect tab.texts(css(".habit"))
    == ["“so” comes 14 times, or 3.5 in 100 words. Everyday English has about 0.4."]
  marked = tab.texts(css(".writing .marked"))
  expect marked.size == 14 and marked.all(word => word.lower_ascii() == "so")
  expect tab.count(css(".glass path:nth-child(16).marked")) == 1
}
