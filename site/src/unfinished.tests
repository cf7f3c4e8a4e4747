import random
import ./guest { Guest }
import ./parties { played, typed }

// What another tab can do while a form is open.
type Move = book | remove(u8) | rename(u8) | finish | next_round | new_game | clear

// `rounds_ended` counts the rounds that have been finished or cleared away, in any game or party.
data Evening { party: Party, rng: random.Rng, rounds_ended: Int = 0, turn: Int = 0 }

fn Evening.make(edit self, move: Move) {
  @turn += 1
  (seed, name, size) = (@rng.below(1_000_000_000), "Guest {@turn}", @party.guests.size)
  match move {
    // One seat stays free, for the form.
    :book => if size < 7 {
      expect @party.book(typed(Guest { name, signed: "signed", unsigned: name }), seed) is none
    }
    :remove(pick) => if size > 0 {
      @party.dismiss(copy @party.guests[Int(pick) % size].name, seed)
    }
    :rename(pick) => if size > 0 {
      opened = open_form(@party, Int(pick) % size)
      expect @party.book(BookingForm { ..opened, name }, seed) is none
    }
    :finish => if size > 0 and not @party.is_finished() {
      for guest in copy @party.guests { _ = @party.hand_in_note(guest.name, name, seed) }
      @party = played(@party, List.filled_by(size, number => number))
      @rounds_ended += 1
    }
    :next_round => @party.next_round(seed)
    :new_game => @party.new_game(seed)
    :clear => (@party, @rounds_ended) = (Party([], 0), @rounds_ended + 1)
  }
}

fn open_form(party: Party, seat: Seat) -> BookingForm {
  BookingForm(party.guests[seat], party.round_id)
}

test "a sealed note comes along exactly while the round that it was written for goes on" (
  moves: List<Move>,
) {
  var evening = Evening { party: Party([], 0), rng: random.new(1) }

  // Each form that has been opened, with how many rounds had ended when its note's round began.
  var forms = List<(BookingForm, Int)>()
  for move in [Move.book][..] + moves {
    evening.make(move)
    party = evening.party
    if not party.guests.is_empty() {
      forms.push((open_form(party, 0), evening.rounds_ended - Int(party.is_finished())))
    }

    for (opened, began) in forms {
      var saved = copy party
      saved.dismiss(opened.name, 1)
      expect saved.book(opened, 1) is none
      expect saved.guests.last()?.unsigned
        == if began == evening.rounds_ended { opened.editing?.unsigned } else { "" }
    }
  }
}
