import json
import test_tabs { BrowserTab, css, open_tab }
import ./guest { Guest }
import ./parties { booked, typed, voted }
import ./party { Party }
import ./players { fill_ballot, open_at, open_own_party }
import ./readouts { problems }
import ./sample

with test_tabs

const question = "Close the ballot box?"

fn turnout(tab: BrowserTab) -> Text { tab.texts(css(".turnout"))[0] }

fn saved(tab: BrowserTab) -> Text? { tab.stored(:local, "party") }

test "a ballot has every note, and is sealed when it's handed in" {
  tab = open_at("Lineup", booked())
  expect turnout(tab) == "Nobody has handed one in."
  fill_ballot(tab, "The Colonel", ["Pip", "Lady Ottoline", "Lady Ottoline", "Pip"])
  expect tab.texts(css(".ballot .text"))
    == [1, 0, 3, 2].map(seat => copy sample.guests[seat].unsigned.trim())
  tab.type("Who wrote note D?", "Leave it blank")
  tab.click("Hand it in")
  expect turnout(tab) == "Handed in: The Colonel." and tab.count(css(".ballot")) == 0

  fill_ballot(tab, "Lady Ottoline", ["Pip", "Lady Ottoline", "The Colonel", "Aunt Dot"])
  tab.click("Hand it in")
  fill_ballot(tab, "Pip", ["The Colonel", "Aunt Dot", "Lady Ottoline", "The Colonel"])
  tab.click("Hand it in")
  tab.reload()
  tab.click("Lineup")
  expect turnout(tab) == "Handed in: Lady Ottoline, Pip, The Colonel."
  expect json.try_decode<Party>(saved(tab) else "") == voted()
}

test "a second ballot starts blank, and cancelling it keeps the first" {
  tab = open_at("Lineup", voted())
  for _ in 0..2 {
    tab.click("Pip's ballot")
    expect "ABCD".chars.list().all(note => tab.value("Who wrote note {note}?") == "")
    tab.type("Who wrote note C?", "Aunt Dot")
    tab.click("Cancel")
    tab.click("Throw it away")
  }

  expect saved(tab) == json.encode(voted())
}

test "leaving a ballot asks first, unless it's all blank" {
  tab = open_at("Lineup", booked())
  fill_ballot(tab, "Pip", ["Aunt Dot"])
  tab.press("escape")
  expect tab.is_visible("Throw away this ballot?")
  tab.click("Keep voting")
  expect tab.value("Who wrote note A?") == "3"
  tab.click("Cancel")
  tab.click("Throw it away")
  expect tab.count(css("dialog")) == 0 and turnout(tab) == "Nobody has handed one in."

  tab.click("Pip's ballot")
  tab.press("escape")
  expect tab.count(css("dialog")) == 0

  fill_ballot(tab, "Pip", ["Aunt Dot"])
  tab.type("Who wrote note A?", "Leave it blank")
  tab.click("Cancel")
  expect tab.count(css("dialog")) == 0
}

test "the first print asks if some haven't voted, and then closes the box" {
  tab = open_at("Lineup", voted())
  other = open_own_party()
  other.click("Lineup")
  fill_ballot(other, "Aunt Dot", ["Pip"])

  tab.click("Run the print")
  expect tab.is_visible(question)
    and tab.is_visible("The first print closes it. Yet to vote: Aunt Dot.")
  tab.click("Keep it open")
  expect tab.is_visible("Who wrote it?") and tab.is_visible("Aunt Dot's ballot")

  tab.click("Run the print")
  tab.click("Close it and run")
  expect tab.is_visible("Comparing ridges…") and not tab.is_visible("Aunt Dot's ballot")
  other.click("Hand it in")
  expect problems(other) == [BallotRefusal.closed.message]
  expect turnout(tab) == "Handed in: Lady Ottoline, Pip, The Colonel."

  tab.click("Note B")
  tab.click("Run the print")
  expect tab.is_visible("Comparing ridges…")
}

test "the first print doesn't ask if everyone has voted, or nobody has" {
  has_voters = each(true, false)
  tab = open_at("Lineup", if has_voters { voted() } else { booked() })
  if has_voters {
    tab.click("Aunt Dot's ballot")
    tab.click("Hand it in")
  }

  tab.click("Run the print")
  expect tab.is_visible("Comparing ridges…") and not tab.is_visible(question)
}

test "a ballot is refused if another tab has restarted the round, or cleared the party" {
  (button, answer) = each(("Remove Aunt Dot", "Remove"), ("Clear the party", "Clear"))
  tab = open_at("Lineup", voted())
  fill_ballot(tab, "Aunt Dot", ["Pip"])
  other = open_own_party()
  other.click(button)
  other.click(answer)
  tab.click("Hand it in")
  expect problems(tab) == [BallotRefusal.restarted.message]
  expect not (json.try_decode<Party>(saved(other) else "") else booked()).has_begun()
}

test "the question goes if another tab restarts the round, so a yes can't close the new box" {
  tab = open_at("Lineup", voted())
  tab.click("Run the print")
  expect tab.is_visible(question)

  // This seed gives the same shuffle, so only the deal tells the rounds apart.
  var restarted = voted()
  pip = sample.guests[1]
  expect restarted.book(typed(Guest { ..pip, name: "Pippa" }, editing: pip), sample.seed) is none
  tab.store(:local, "party", json.encode(restarted))
  expect not tab.is_visible(question) and tab.is_visible("Pippa's ballot")
}

test "two tabs can each be filling in a ballot at once" {
  first = open_at("Lineup", booked())
  second = open_own_party()
  second.click("Lineup")
  fill_ballot(first, "Pip", ["Pip"])
  fill_ballot(second, "Aunt Dot", ["Pip"])
  second.click("Hand it in")
  first.click("Hand it in")
  expect [first, second].all(tab => turnout(tab) == "Handed in: Pip, Aunt Dot.")
}

test "the sample case has no ballots" {
  tab = open_tab("/")
  tab.click("Lineup")
  expect not tab.screen().contains("allot")
}
