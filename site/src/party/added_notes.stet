// Adding a finished round's note to its author's signed writing.
part of party

fn with_paragraph(text: Str, paragraph: Str) -> Text {
  claim result == text + "\n\n" + paragraph

  "{text}\n\n{paragraph}"
}

pub fn Party.is_note_added(self, author: Seat) -> Bool { @signed_before.has(author) }

// The guests as they were before any of this round's notes was added to signed writing. The notes
// are tested against these, since a longer sample could change a guess that has been scored.
pub fn Party.played_with(self) -> List<Guest> {
  claim result.size == @guests.size and every seat, guest in result {
    guest == Guest { ..@guests[seat], signed: @signed_before.get(seat) else @guests[seat].signed }
  }

  List.filled_by(@guests.size, seat => {
    guest = @guests[seat]
    Guest { ..guest, signed: @signed_before.get(seat) else guest.signed }
  })
}

// Adds a played note to its author's signed writing. `deal` is the party's when it was offered.
pub fn Party.add_to_signed(edit self, author: Seat, deal: Int) -> AddRefusal? {
  spec is_on_offer = (old self).is_finished()
    and deal == old @deal
    and author < old @guests.size
    and not (old self).is_note_added(author)

  claim (result == AddRefusal.not_on_offer) == not is_on_offer
  claim if is_on_offer {
    was = (old @guests)[author]
    (result is none) == (words_of(with_paragraph(was.signed, was.unsigned)).size <= 5000)
  }

  claim if result is not none { identical(self, old self) }

  // It goes at the end of its author's writing, and nowhere else.
  claim @guests.size == old @guests.size and every seat, was in old @guests {
    if result is none and seat == author {
      @guests[seat] == Guest { ..was, signed: with_paragraph(was.signed, was.unsigned) }
        and @is_note_added(seat)
    } else {
      @guests[seat] == was and @is_note_added(seat) == (old self).is_note_added(seat)
    }
  }

  // The round goes on as it was played, and nobody gains or loses a point.
  claim identical(self, Party { ..old self, guests: @guests, signed_before: @signed_before })
  claim @exhibits() == (old self).exhibits() and @settled() == (old self).settled()

  if not @is_finished() or deal != @deal or @is_note_added(author) { return :not_on_offer }
  guest = @guests.get(author) else return :not_on_offer
  longer = with_paragraph(guest.signed, guest.unsigned)
  if words_of(longer).size > max_words { return :too_long }
  @signed_before[author] = guest.signed
  @guests[author].signed = longer
  none
}
