// Plays random evenings against a plain scorekeeper, who goes by names and writes points down as
// each note is unmasked. Only the page's guess and the shuffle come from the real code.
import json
import random
import ./booking_form { BookingForm }
import ./comparison { compare }
import ./guest { Guest }
import ./parties { typed }
import ./party { Ballot, Party }
import ./points { Reading }
import ./scores { Scores }
import ./words { words_of }
import ./writers { prose, signed }

const habits = ["the", "but", "very"]

// `ballot` has the name that they gave for each note, or "" for a blank.
data Player { guest: Guest, ballot: List<Text> = [], round: Int = 0, earlier: Int = 0 }

data Keeper {
  players: List<Player> = [],
  round: Int = 1,
  votes: Map<Int, Text> = Map(),
  run: Set<Int> = Set(),
  unmasked: Set<Int> = Set(),
  added: Set<Text> = Set(),
  room: Player = Player { guest: nobody },
  page: Player = Player { guest: nobody },
}

const nobody = Guest { name: "", signed: "", unsigned: "" }

fn Keeper.is_ready(self) -> Bool { @players.all(player => player.guest.unsigned != "") }

fn Keeper.is_finished(self) -> Bool { @players.size > 0 and @unmasked.size == @players.size }

// A finished round's points are kept and its notes go, and an unfinished one's are the other way.
fn Keeper.leave_round(edit self) {
  is_kept = @is_finished()
  if is_kept { @round += 1 }
  for edit player in @players { close_account(edit player, is_kept) }
  close_account(edit @room, is_kept)
  close_account(edit @page, is_kept)
  (@votes, @run, @unmasked, @added) = (Map(), Set(), Set(), Set())
}

fn close_account(edit player: Player, is_kept: Bool) {
  if is_kept {
    (player.earlier, player.guest.unsigned) = (player.earlier + player.round, "")
  }

  (player.round, player.ballot) = (0, [])
}

fn Keeper.unmask(edit self, number: Size, text: Str) {
  writer =
    @players.find_where(player => player.guest.unsigned == text) else panic("nobody wrote it")
  author = copy @players[writer].guest.name
  guess =
    compare(words_of(text), signed(@players.map(player => words_of(player.guest.signed)))).guess()
  var for_author = if guess is some(seat) and seat != writer { 2 } else { 0 }
  for edit player in @players {
    answer = player.ballot.get(number) else ""
    if player.guest.name == author or answer == "" { continue }
    if answer == author { player.round += 2 } else { for_author += 1 }
  }

  if words_of(text).size >= 80 { @players[writer].round += for_author }
  if guess == writer { @page.round += 1 }
  if @votes.get(number) == author { @room.round += 1 }
  @unmasked.add(number)
}

// A note in anyone's style, which is sometimes a word too short. No two are the same.
fn new_note(edit rng: random.Rng, turn: Int) -> Text {
  prose(habits[rng.below(3)], "n{turn}x", if rng.below(4) == 0 { 79 } else { 80 })
}

fn new_guest(edit rng: random.Rng, turn: Int) -> Guest {
  Guest {
    name: "Guest {turn}",
    signed: prose(habits[turn % 3], "s{turn}x", 200),
    unsigned: new_note(edit rng, turn),
  }
}

fn change_guests(edit party: Party, edit keeper: Keeper, edit rng: random.Rng, turn: Int) {
  fresh = new_guest(edit rng, turn)
  size = keeper.players.size
  keeper.leave_round()
  if size < 2 or (size < 4 and rng.below(3) == 0) {
    expect party.book(typed(fresh), turn) is none
    keeper.players.push(Player { guest: fresh })
    return
  }

  seat = rng.below(size)
  was = copy party.guests[seat]
  match rng.below(3) {
    0 => {
      party.dismiss(was.name, turn)
      keeper.players.remove(seat)
    }
    1 => {
      expect party.book(typed(fresh, editing: was), turn) is none
      keeper.players[seat].guest = fresh
    }
    else => {
      sealed = BookingForm {
        ..BookingForm(was, party.round_id),
        name: fresh.name,
        signed: fresh.signed,
      }

      expect party.book(sealed, turn) is none
      keeper.players[seat].guest = Guest { ..fresh, unsigned: keeper.players[seat].guest.unsigned }
    }
  }
}

// No sample here comes near the limit on words.
fn add_note(edit party: Party, edit keeper: Keeper, seat: Size) {
  is_taken = party.add_to_signed(seat, party.deal) is none
  expect is_taken
    == (keeper.is_finished() and not keeper.added.has(keeper.players[seat].guest.name))
  if not is_taken { return }
  keeper.added.add(copy keeper.players[seat].guest.name)
  edit author = keeper.players[seat].guest
  author.signed += "\n\n{author.unsigned}"
}

// Most moves are tried whether they're allowed or not.
fn play(edit party: Party, edit keeper: Keeper, edit rng: random.Rng, turn: Int) {
  size = keeper.players.size
  if size > 0 and rng.below(if keeper.is_finished() { 2 } else { 20 }) == 0 {
    return add_note(edit party, edit keeper, rng.below(size))
  }

  if size < 2 or rng.below(if keeper.is_finished() { 3 } else { 40 }) == 0 {
    return change_guests(edit party, edit keeper, edit rng, turn)
  }

  (number, seat) = (rng.below(size), rng.below(size))
  name = copy keeper.players[seat].guest.name
  match rng.below(12) {
    0..=2 => {
      answers: List<Size?> =
        List.filled_by(size, _ => if rng.below(4) == 0 { none } else { some(rng.below(size)) })
      is_taken = party.hand_in_ballot(Ballot { voter: seat, answers, deal: party.deal }) is none
      expect is_taken == (keeper.is_ready() and keeper.run.size == 0)
      if is_taken {
        names = answers.map(answer => if answer is some(at) {
          copy keeper.players[at].guest.name
        } else {
          ""
        })

        keeper.players[seat].ballot = names
      }
    }
    3 => {
      party.vote(number, seat)
      if keeper.is_ready() and not keeper.run.has(number) { keeper.votes[number] = name }
    }
    4 | 5 => {
      party.reveal_guess(number)
      if keeper.is_ready() { keeper.run.add(number) }
    }
    6..=8 => {
      party.confess(number)
      if keeper.run.size == size and not keeper.unmasked.has(number) {
        keeper.unmask(number, party.exhibits()[number].text)
      }
    }
    9 | 10 => {
      text = new_note(edit rng, turn)
      is_taken = party.hand_in_note(name, text, turn) is none
      expect is_taken == (keeper.players[seat].guest.unsigned == "")
      if is_taken { keeper.players[seat].guest.unsigned = text }
    }
    else => {
      is_new_game = rng.below(5) == 0
      if is_new_game { party.new_game(turn) } else { party.next_round(turn) }
      if not keeper.is_finished() { return }
      keeper.leave_round()
      if is_new_game {
        keeper = Keeper { players: keeper.players.map(player => Player { guest: player.guest }) }
      }
    }
  }
}

fn expect_to_agree(party: Party, keeper: Keeper) {
  expect party.round == keeper.round and party.guests == keeper.players.map(player => player.guest)
  expect (party.banked.room, party.banked.page) == (keeper.room.earlier, keeper.page.earlier)
  for seat, player in keeper.players { expect party.banked.at(seat) == player.earlier }
  notes = party.exhibits()
  expect notes.size == if keeper.is_ready() { keeper.players.size } else { 0 }
  for number, note in notes {
    expect note.answers.is_empty() != keeper.unmasked.has(number)
  }
}

fn expect_round_to_agree(party: Party, keeper: Keeper) {
  samples = signed(party.played_with().map(guest => words_of(guest.signed)))
  notes = party.exhibits()
  scores =
    Scores.of_round(notes, notes.map(note => Reading.of(compare(words_of(note.text), samples))))
  expect scores == Scores {
    guests: keeper.players.map(player => player.round),
    room: keeper.room.round,
    page: keeper.page.round,
  }

  best = keeper.players.map(player => player.round).max()
  expect scores.winners().map(seat => party.guests[seat].name)
    == keeper.players
      .filter(player => player.round == best and best != 0)
      .map(player => player.guest.name)
}

test "a random evening agrees with a plain scorekeeper, and can be saved at any point" {
  var rng = random.new(u64(each(1..=20))), party = Party([], 0), keeper = Keeper {}, turn = 0
  while keeper.round < 5 {
    turn += 1
    (unmasked, added) = (keeper.unmasked.size, keeper.added.size)
    play(edit party, edit keeper, edit rng, turn)
    expect_to_agree(party, keeper)
    if keeper.unmasked.size > unmasked or keeper.added.size > added {
      expect_round_to_agree(party, keeper)
    }

    if turn % 10 == 0 { expect json.try_decode<Party>(json.encode(party)) == party }
  }
}
