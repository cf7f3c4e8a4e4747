// Why the party turns something down, and what the players are told.
import ./guest { max_guests, max_name_length }

// These are for a booking or a new round's note.
pub table Refusal  | message: Str {
  no_name          | "Give a name."
  long_name        | "Keep the name to {max_name_length} letters."
  name_taken       | "Someone has that name already."
  nothing_signed   | "Add some signed writing."
  nothing_unsigned | "Add an unsigned note."
  too_long         | "Keep each piece of writing to 5,000 words."
  full             | "The lineup has room for {max_guests} suspects."
  outdated         | "This entry was changed in another tab. Copy what you need, cancel, and open it again."
}

pub table BallotRefusal | message: Str {
  restarted             | "The round was started again in another tab, so this ballot can't be counted."
  closed                | "A print was run in another tab, which closed the box, so this ballot can't be counted."
}

// A note is `not_on_offer` if it has been added, or its round is unfinished or has given way.
pub type AddRefusal = not_on_offer | too_long
