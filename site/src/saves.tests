// Tests that what's already in people's browsers still opens. The JSON is written out by hand, so
// that it doesn't follow a change to the types.
import test_tabs { BrowserTab, css }
import ./players { open_own_party }
import ./readouts { room_and_page, round, standings, yet_to_write }

with test_tabs

const finished_party: Text = [
  `{"guests":[{"name":"Ann","signed":"the end","unsigned":"one"},`,
  `{"name":"Bo","signed":"but why\n\ntwo","unsigned":"two"}],`,
  `"notes":[{"author":1,"vote":1,"stage":"confessed"},{"author":0,"stage":"confessed"}],`,
  `"ballots":[[0,[1,null]]],"round":2,"round_id":41,"banked":{"guests":[1,4],"room":1,"page":2},`,
  `"deal":7,"signed_before":[[1,"but why"]]}`,
].join("")

fn open_saved(party: Str) -> BrowserTab {
  tab = open_own_party()
  tab.store(:local, "party", party)
  tab.reload()
  tab
}

test "a saved party opens with its ballots, its added notes and its totals" {
  tab = open_saved(finished_party)
  expect tab.texts(css(".suspect .size")) == ["2 words", "3 words"]
  tab.click("Confessions")
  expect tab.is_visible("The room wins.")
  expect tab.is_visible("Ann scored most this round, with 2 points.")
  expect tab.texts(css(".note-offer"))
    == ["This note was added to Bo's signed writing.", "Add to Ann's signed writing"]
  expect round(tab) == "Standings, round 2"
  expect standings(tab) == ["1st | Bo | 0 | 4", "2nd | Ann | 2 | 3"]
  expect room_and_page(tab) == "In total, the room has 2 and the page has 2."
}

test "a saved party that no game could have led to is set aside" {
  (sound, broken) = each(
    (`"vote":1`, `"vote":2`),
    (`"ballots":[[0,`, `"ballots":[[2,`),
    (`[1,4]`, `[1,4,0]`),
    (`"author":0`, `"author":1`),
    (`"author":0,"stage":"confessed"`, `"author":0,"stage":"guessed"`),
    (`"unsigned":"one"`, `"unsigned":""`),
    (`but why\n\ntwo`, `but why`),
  )

  tab = open_saved(finished_party.replace(sound, broken))
  expect tab.count(css(".suspect")) == 0
  expect tab.is_visible(
    "The party that's saved here can't be read. Booking a suspect starts a new one."
  )
}

const ann = `{"name":"Ann","signed":"the end","unsigned":"one"}`

// Ann is alone in a round whose id is 41, and the booking form has these fields.
fn open_saved_form(fields: Str) -> BrowserTab {
  tab = open_saved(`{"guests":[` + ann + `],"notes":[{"author":0}],"round_id":41}`)
  tab.store(:session, "booking form", "\{{fields}}")
  tab.reload()
  tab
}

test "a saved form brings a removed guest's sealed note back only if it has this round's id" {
  round_id = each(41, 40, 0)
  tab = open_saved_form(
    "\"editing\":{ann},\"typed\":{ann},\"is_sealed\":true,\"round_id\":{round_id}"
  )
  expect tab.has_text(css(".sealed"), "The unsigned note is sealed.")
  other = open_own_party()
  other.click("Remove Ann")
  other.click("Remove")
  tab.click("Take the print")
  expect tab.is_visible("Examine Ann")
  expect yet_to_write(tab) == if round_id == 41 { [] } else { ["Ann"] }
}

test "a saved form opens with all that was typed in it, and leaves no copy once it's handed in" {
  (editing, names) = each(("", "Ann, Cy"), ("\"editing\":{ann},", "Cy"))
  typed = `"typed":{"name":"Cy ","signed":"and so","unsigned":"an alibi"}`
  tab = open_saved_form("{editing}{typed},\"is_sealed\":false,\"round_id\":41")

  // The second time, it's read back as this version saved it.
  for _ in 0..2 {
    expect ["Name", "Signed writing", "Unsigned note"].map(field => tab.value(field))
      == ["Cy ", "and so", "an alibi"]
    tab.reload()
  }

  tab.click("Take the print")
  expect tab.texts(css(".suspect strong")).join(", ") == names
  for key in tab.stored_keys(:session) {
    expect tab.stored(:session, key) is some(text) and not text.contains("an alibi")
  }
}
