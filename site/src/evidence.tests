import test_tabs { css, open_tab }
import ./players { run_print }

with test_tabs

// Note A has "I" 14 times in 106 words. Pip has it 48 times in 403, and the Colonel 3 in 392.
test "the table gives each word's rates, for the suspect that the print lies over" {
  tab = open_tab("/")
  tab.click("Lineup")
  expect tab.count(css(".evidence")) == 0
  run_print(tab)
  tab.click("Word by word, against Pip")
  expect tab.texts(css(".evidence tr:has(i) td"))[..5] == ["I", "13.2", "11.9", "2.5", "Agree"]
  tab.click("The Colonel")
  expect tab.is_visible("Word by word, against The Colonel")
  expect tab.texts(css(".evidence tr:has(i) td"))[..5] == ["I", "13.2", "0.8", "2.5", "Differ"]
}

test "an undecided note is set against its closest suspect" {
  tab = open_tab("/")
  tab.click("Lineup")
  tab.click("Note C")
  run_print(tab)
  expect tab.is_visible("Word by word, against Aunt Dot")
}
