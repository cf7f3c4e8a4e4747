import ./comparison { compare }
import ./exhibit { Stage }
import ./writers { signed, writing }

const note_words: List<Text> = writing("but", "note", 100)

fn report_at(stage: Stage, samples: [List<Text>]) -> Report {
  note = Exhibit { text: "", vote: none, stage, author: if stage == :confessed { 0 } else { none } }
  cards = signed(samples)
    .map(sample => CardFacts { print: Print.of(sample.words), measure: sample.measure() })
  Report.on_note(note, compare(note_words, signed(samples)), cards)
}

test "a print that lost words is drawn whole until the note is unmasked" {
  samples = [writing("but", "a", 200) + note_words[..8], writing("the", "b", 200)]
  for stage in [Stage.open, :guessed] {
    sealed = report_at(stage, samples)
    expect sealed.suspects[0].print.tally.total == 208 and sealed.hides_echoes
  }

  full = report_at(:confessed, samples)
  expect full.suspects[0].print.tally.total == 200 and full.suspects[0].left_out == 8
}

test "a sample is called short only if its card shows that it is" {
  robbed = writing("but", "a", 199) + note_words
  expect report_at(:guessed, [robbed, writing("the", "b", 200)]).conclusion
    == :someone_fell_thin(:too_short)
  expect report_at(:guessed, [robbed, writing("the", "b", 199)]).conclusion
    == :told(:undecided(:thin_sample(1, :too_short)))
  expect report_at(:confessed, [robbed, writing("the", "b", 199)]).conclusion
    == :told(:undecided(:thin_sample(0, :too_short)))
}

// A sample that's long enough, and has just `little` little words.
fn sparse(tag: Str, little: Size) -> List<Text> {
  writing("of", tag, 2 * little) + writing("mot", "{tag}x", 240)
}

test "a sample is said to lack little words only if its card shows that it does" {
  robbed = sparse("a", 29) + note_words[..8]
  expect report_at(:guessed, [robbed, sparse("b", 30)]).conclusion
    == :someone_fell_thin(:too_few_little_words)
  expect report_at(:guessed, [robbed, sparse("b", 29)]).conclusion
    == :told(:undecided(:thin_sample(1, :too_few_little_words)))
  expect report_at(:confessed, [robbed, sparse("b", 29)]).conclusion
    == :told(:undecided(:thin_sample(0, :too_few_little_words)))
}
