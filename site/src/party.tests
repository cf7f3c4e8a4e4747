import ./parties { played, second_round, second_round_voted, typed, voted, with_notes_added }
import ./writers { prose }

fn guest(name: Str) -> Guest { Guest { name, signed: "by {name}", unsigned: "from nobody" } }

fn trio(seed: Size = 1) -> Party { Party([guest("Ann"), guest("Bo"), guest("Cy")], seed) }

fn names(party: Party) -> List<Text> { party.guests.map(one => one.name) }

test "the notes can come in any order" {
  orders = Set.of(List.filled_by(100, seed => trio(seed).notes.map(note => note.author)))
  expect orders.size == 6
}

test "a guest needs a name of their own, and both kinds of writing" {
  party = trio()
  expect party.refusal(typed(guest("Di"))) is none
  expect party.refusal(typed(guest(" "))) == Refusal.no_name
  expect party.refusal(typed(guest("é".repeat(24)))) is none
  expect party.refusal(typed(guest("é".repeat(25)))) == Refusal.long_name
  expect party.refusal(typed(guest("ANN"))) == Refusal.name_taken
  expect party.refusal(typed(guest("ANN"), editing: guest("Bo"))) == Refusal.name_taken
  expect party.refusal(typed(guest("ANN"), editing: guest("Ann"))) is none
  expect party.refusal(typed(Guest { ..guest("Di"), signed: "?!" })) == Refusal.nothing_signed
  expect party.refusal(typed(Guest { ..guest("Di"), unsigned: "" })) == Refusal.nothing_unsigned
  expect party.refusal(typed(Guest { ..guest("Di"), signed: "a ".repeat(5000) })) is none
  expect party.refusal(typed(Guest { ..guest("Di"), signed: "a ".repeat(5001) }))
    == Refusal.too_long
  expect party.refusal(typed(Guest { ..guest("Di"), unsigned: "a ".repeat(5001) }))
    == Refusal.too_long
}

test "a name can't look blank, or differ from another only in what can't be seen" {
  party = Party([guest("Mary Ann")], 1)
  expect party.refusal(typed(guest("Mary  Ann"))) == Refusal.name_taken
  expect party.refusal(typed(guest("\u{200b}"))) == Refusal.no_name
}

test "spacing and unseen characters make no new name, wherever they are" (marks: [u8; 4]) {
  unseen = ["", "\u{ad}", "\u{200b}", "\u{200e}", "\u{202c}", "\u{feff}"]
  blank = unseen[..] + [" ", "\t", "\u{a0}", "\u{2009}"]
  gaps = marks.map(mark => blank[Int(mark) % blank.size])
  inside = unseen[Int(marks[3]) % unseen.size]
  party = Party([guest("Mary Ann")], 1)
  expect party.refusal(typed(guest("{gaps[0]}Ma{inside}ry{gaps[1]} Ann{gaps[2]}")))
    == Refusal.name_taken
  expect party.refusal(typed(guest("{gaps[0]}Ma{inside}ry{gaps[1]} Anne{gaps[2]}"))) is none
  expect party.refusal(typed(guest(gaps.join("")))) == Refusal.no_name
}

test "a full party takes no more guests, but its own can be edited" {
  var party = Party(List.filled_by(8, n => guest("Guest {n}")), 1)
  expect party.book(typed(guest("Di")), 1) == Refusal.full
  expect party.book(typed(guest("Di"), editing: guest("Guest 7")), 1) is none
    and names(party)[7] == "Di"
}

test "changing the guests starts the game again, and saving one unchanged doesn't" {
  var party = trio()
  party.reveal_guess(0)
  expect party.book(BookingForm(guest("Bo"), party.round_id), 2) is none
    and party.notes[0].stage == :guessed
  party.dismiss("Bo", 2)
  expect names(party) == ["Ann", "Cy"] and party.notes.all(note => note.stage == :open)
}

test "a guest who was dismissed while being edited is booked afresh" {
  var party = trio()
  expect party.book(typed(guest("Di"), editing: guest("Gone")), 1) is none
    and names(party) == ["Ann", "Bo", "Cy", "Di"]
}

test "a note is voted on, then guessed, and confessed once the whole lineup is over" {
  var party = trio()
  party.confess(1)
  party.vote(1, 2)
  expect party.notes[1].stage == :open
  party.reveal_guess(1)
  party.vote(1, 0)
  party.reveal_guess(0)
  party.confess(1)
  expect party.notes.map(note => note.stage) == [Stage.guessed, :guessed, :open]
  party.reveal_guess(2)
  party.confess(1)
  party.reveal_guess(1)
  expect party.notes.map(note => note.stage) == [Stage.guessed, :confessed, :guessed]
  expect party.notes[1].vote == 2
}

fn ballot(party: Party, voter: Seat, answers: List<Seat?>) -> Ballot {
  Ballot { voter, answers, deal: party.deal }
}

test "a ballot replaces its voter's last one, and shows only with an unmasked note" {
  var party = trio()
  expect party.hand_in_ballot(ballot(party, 2, [0, 0, 0])) is none and party.has_begun()
  expect party.hand_in_ballot(ballot(party, 0, [1, none, 0])) is none
  expect party.hand_in_ballot(ballot(party, 2, [1, 2, none])) is none
  expect [0, 1, 2].map(seat => party.has_voted(seat)) == [true, false, true]
  for number in 0..3 { party.reveal_guess(number) }
  party.confess(1)
  expect party.exhibits().map(note => note.answers) == [[], [none, none, 2], []]
}

test "a ballot is refused after the first print, or if the notes have been dealt again" {
  var party = trio()
  late = ballot(party, 0, [1, 1, 1])
  party.reveal_guess(2)
  expect party.hand_in_ballot(late) == BallotRefusal.closed

  // The same seed gives the very same shuffle.
  expect party.book(typed(guest("Bob"), editing: guest("Bo")), 1) is none
  expect party.hand_in_ballot(late) == BallotRefusal.restarted and not party.has_begun()
}

test "a ballot that doesn't fit the lineup is refused" {
  var party = trio()
  for misfit in [
    ballot(party, 3, [0, 0, 0]),
    ballot(party, 0, [0, 0]),
    ballot(party, 0, [0, 3, 0]),
  ] {
    expect party.hand_in_ballot(misfit) is not none
  }
}

test "the next round banks a finished one once, and leaves an unfinished one alone" {
  var party = played(voted(), [0, 1, 2])
  party.next_round(1)
  party.new_game(1)
  expect party == played(voted(), [0, 1, 2])
  party.confess(3)
  for _ in 0..2 { party.next_round(1) }
  expect party.round == 2 and party.banked == Scores { guests: [3, 2, 5, 3], room: 0, page: 3 }
  expect party.guests.all(one => not one.has_note()) and not party.has_begun()
}

test "totals add up over the rounds, until a new game" {
  var party = played(second_round_voted())
  var other = copy party
  party.next_round(1)
  expect party.round == 3 and party.banked == Scores { guests: [6, 4, 5, 5], room: 1, page: 3 }
  other.new_game(1)
  expect other.round == 1 and other.banked == Scores {} and other.guests == party.guests
}

test "no note can be read, voted on or run until all are in" {
  var party = second_round(3)
  party.vote(0, 1)
  party.reveal_guess(0)
  expect party.hand_in_ballot(ballot(party, 0, [0, 0, 0, 0])) is not none
  expect party == second_round(3) and party.exhibits() == []
}

test "a new note has the usual limits, and can't replace one that's in" {
  var party = second_round(3)
  expect party.hand_in_note("Aunt Dot", "?!", 1) == Refusal.nothing_unsigned
  expect party.hand_in_note("Aunt Dot", "a ".repeat(5001), 1) == Refusal.too_long
  expect party.hand_in_note("Pip", "again", 1) == Refusal.outdated
  expect party.hand_in_note("Nobody", "hello", 1) == Refusal.outdated
  expect party.hand_in_note("Aunt Dot", "a ".repeat(5000), 1) is none and party.exhibits().size == 4
}

test "the new notes are shuffled when the last comes in" {
  waiting = second_round(3)
  orders = Set.of(List.filled_by(200, seed => {
    var party = copy waiting
    _ = party.hand_in_note("Aunt Dot", "hello", seed)
    party.notes.map(note => note.author)
  }))

  expect orders.size == 24
}

test "a finished round's note is added once, as it was written, to its own author's writing" (
  signed: Text,
  note: Text,
) {
  bo = Guest { name: "Bo", signed, unsigned: "{note}." }
  var party = played(Party([guest("Ann"), bo, guest("Cy")], 1), [0, 1, 2])
  expect party.add_to_signed(1, party.deal) is none
  expect party.add_to_signed(1, party.deal) == AddRefusal.not_on_offer
  expect party.guests == [guest("Ann"), Guest { ..bo, signed: "{signed}\n\n{note}." }, guest("Cy")]
  expect words_of(party.guests[1].signed) == words_of(signed) + words_of(bo.unsigned)
  expect [0, 1, 2].map(seat => party.is_note_added(seat)) == [false, true, false]
  expect json.try_decode<Party>(json.encode(party)) == party
}

test "a note isn't added before its round is finished, or on an earlier round's offer" {
  (party, author, deal) = each(
    (played(voted(), [0, 1, 2]), 1, voted().deal),
    (played(second_round()), 1, voted().deal),
    (played(voted()), 4, voted().deal),
  )

  var tried = copy party
  expect tried.add_to_signed(author, deal) == AddRefusal.not_on_offer and tried == party
}

test "a round is banked as it was played, though the added notes would change a guess" {
  // Ann's two styles are far apart, and Bo's disguise is in the one that only her note has.
  guests = [
    Guest { name: "Ann", signed: prose("the", "ann", 200), unsigned: prose("very", "long", 2000) },
    Guest { name: "Bo", signed: prose("but", "bo", 200), unsigned: prose("very", "short", 80) },
  ]

  var party = with_notes_added(played(Party(guests, 1), [0, 1]), [0])
  expect played(Party(party.guests, 1), [0, 1]).settled() == Scores { guests: [0, 2] }
  party.next_round(1)
  expect party.banked == Scores { guests: [0, 0] }
}
