// Adds up the points of a round and of an evening, and ranks the guests.
import json { Json }
import ./exhibit { Exhibit }
import ./points { Reading, earned, right_answers }
import ./verdict { Seat }

// `guests` goes by seat, and anyone who's past its end has scored nothing.
pub data Scores { guests: List<Int> = [], room: Int = 0, page: Int = 0 }
pub Scores is Json

pub fn Scores.at(self, seat: Seat) -> Int { @guests.get(seat) else 0 }

pub fn Scores.plus(self, other: Scores) -> Scores {
  claim result.guests.size == max(@guests.size, other.guests.size)
  claim every seat: Seat { result.at(seat) == @at(seat) + other.at(seat) }
  claim result.room == @room + other.room and result.page == @page + other.page

  Scores {
    guests: List.filled_by(
      max(@guests.size, other.guests.size),
      seat => @at(seat) + other.at(seat),
    ),
    room: @room + other.room,
    page: @page + other.page,
  }
}

// There's a note for each guest, and a reading for each note.
pub fn Scores.of_round(notes: [Exhibit], readings: [Reading]) -> Scores {
  require readings.size == notes.size
  claim result.guests.size == notes.size
  claim every seat, scored in result.guests {
    scored == range_list(0, notes.size).sum(number => earned(seat, notes[number], readings[number]))
  }

  claim result.room >= 0 and result.page >= 0 and every scored in result.guests { scored >= 0 }
  claim result.room == range_list(0, notes.size)
    .count(number => notes[number].vote is some(seat) and notes[number].author == seat)
  claim result.page == range_list(0, notes.size)
    .count(number => readings[number].guess is some(seat) and notes[number].author == seat)

  Scores {
    guests: List.filled_by(notes.size, seat => earned_from_all(seat, notes, readings)),
    room: right_answers(notes.map(note => note.vote), notes),
    page: right_answers(readings.map(reading => reading.guess), notes),
  }
}

fn earned_from_all(seat: Seat, notes: [Exhibit], readings: [Reading]) -> Int {
  proved require readings.size == notes.size
  claim result
    == range_list(0, notes.size).sum(number => earned(seat, notes[number], readings[number]))
  claim result >= 0

  var total = 0
  for number, note in notes { total += earned(seat, note, readings[number]) }
  total
}

// The guests who scored most, in booking order. There are none if nobody scored.
pub fn Scores.winners(self) -> List<Seat> {
  claim every seat: Seat {
    result.has(seat) == (@at(seat) > 0 and every scored in @guests { scored <= @at(seat) })
  }

  claim every place in 1..result.size { result[place - 1] < result[place] }

  everyone: List<Seat> = List.filled_by(@guests.size, seat => seat)
  everyone.filter(seat => @at(seat) > 0 and @guests.all(scored => scored <= @at(seat)))
}

pub data Standing { seat: Seat, place: Int }

// The highest total comes first. Ties share a place, and are in booking order.
pub fn Scores.ranking(self, seats: Size) -> List<Standing> {
  claim result.size == seats
  claim every seat in 0..seats {
    any row in result { row.seat == seat }
  }

  claim every row in result {
    row.seat < seats
      and row.place == 1 + range_list(0, seats).count(other => @at(other) > @at(row.seat))
  }

  claim every line in 1..seats {
    (above, below) = (result[line - 1].seat, result[line].seat)
    @at(above) > @at(below) or (@at(above) == @at(below) and above <= below)
  }

  everyone: List<Seat> = List.filled_by(seats, seat => seat)
  everyone
    .sorted_by(seat => (-@at(seat), seat))
    .map(seat => Standing { seat, place: 1 + everyone.count(other => @at(other) > @at(seat)) })
}
