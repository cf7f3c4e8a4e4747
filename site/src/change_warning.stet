// Warns of what booking, changing or removing a guest will do to the round.
import ./party { Party }

// `subject` begins the sentence, and names the change.
pub fn change_warning(subject: Str, party: Party) -> Text {
  if party.is_finished() {
    "{subject} begins round {party.round + 1}, which takes a new note from everyone."
  } else {
    "{subject} starts this round again, and loses its ballots, votes and points."
  }
}
