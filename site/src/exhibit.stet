// What the screens and the scoring are told about a note.
import json { Json }
import ./verdict { Seat }

// A note is `open` until the page has guessed, and its author is a secret until it's `confessed`.
pub type Stage = open | guessed | confessed
Stage is Json

// A note as the room may know it. It has no `author` and no `answers` until it's unmasked. Then
// `answers` has the suspect whom each guest named, or none for a blank or a missing ballot.
pub data Exhibit { text: Text, vote: Seat?, stage: Stage, author: Seat?, answers: List<Seat?> = [] }

// Notes are known by letters, beginning with A.
pub fn letter(number: Size) -> Char { Char(u8('A') + u8(number)) }
