// The little words that the page counts. Their order fixes where each one lies on a print.
import ./words { is_link }

// `usual` is a rough figure for how often everyday English has the word, in 10,000 words. It's
// fixed, and not worked out from the party, so that nobody's print depends on who else came.
pub data LittleWord { label: Text, usual: Int }

pub const word_count = 32

// A little word's position in the list.
pub type WordIndex = Int where 0 <= it < word_count

pub const little_words: List<LittleWord> = [
  ("the", 520), ("and", 290), ("I", 250), ("of", 240), ("but", 60), ("to", 270), ("a", 250),
  ("you", 110), ("in", 160), ("it", 150), ("that", 140), ("was", 100), ("is", 90), ("for", 80),
  ("with", 70), ("so", 40), ("n't", 55), ("on", 65), ("my", 60), ("as", 55), ("we", 55),
  ("have", 55), ("be", 55), ("not", 50), ("at", 45), ("this", 45), ("or", 30), ("if", 30),
  ("which", 22), ("just", 22), ("then", 18), ("very", 15),
].map(((label, usual)) => LittleWord { label, usual })

const indexes: Map<Text, WordIndex> = index_by_spelling()

fn index_by_spelling() -> Map<Text, WordIndex> {
  var found = Map<Text, WordIndex>()
  for index, word in little_words { found[word.label.lower_ascii()] = index }
  found
}

// Which little word a spelling counts as, if any. "An" counts as "a", "can't" and "shouldn't've"
// count as "n't", and any other contraction counts as its first part, so "I'm" is an "I".
pub fn little_word(spelling: Str) -> WordIndex? {
  if is_link(spelling) { return none }
  if spelling == "an" { return indexes.get("a") }
  if spelling.ends_with("n't") or spelling.contains("n't'") { return indexes.get("n't") }
  (stem, _) = spelling.cut('\'')
  indexes.get(stem)
}
