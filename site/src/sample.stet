// A made-up party to try the page on. Its four writers were invented for this page, and their
// habits are laid on thick. Aunt Dot's note begins in an imitation of Lady Ottoline.
import ./guest { Guest }

const ottoline_signed: Str = embed "sample/ottoline_signed.txt"
const ottoline_unsigned: Str = embed "sample/ottoline_unsigned.txt"
const pip_signed: Str = embed "sample/pip_signed.txt"
const pip_unsigned: Str = embed "sample/pip_unsigned.txt"
const colonel_signed: Str = embed "sample/colonel_signed.txt"
const colonel_unsigned: Str = embed "sample/colonel_unsigned.txt"
const dot_signed: Str = embed "sample/dot_signed.txt"
const dot_unsigned: Str = embed "sample/dot_unsigned.txt"

pub const guests: List<Guest> = [
  Guest { name: "Lady Ottoline", signed: ottoline_signed, unsigned: ottoline_unsigned },
  Guest { name: "Pip", signed: pip_signed, unsigned: pip_unsigned },
  Guest { name: "The Colonel", signed: colonel_signed, unsigned: colonel_unsigned },
  Guest { name: "Aunt Dot", signed: dot_signed, unsigned: dot_unsigned },
]

// This shuffle puts a plain case first, and Aunt Dot's disguise later.
pub const seed = 0
