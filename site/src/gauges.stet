// The line under a field of writing, which says how much there is and what it still needs.
import ./dry_run { piece_words }
import ./echoes { without_echoes }
import ./guest { max_words }
import ./minimums { passage_minimum, sample_minimum }
import ./repeats { Measure, Writing }

// With this many words, a sample is still long enough when a piece is held back.
const testable_words: Int = sample_minimum.words + piece_words

pub view SignedGauge(signed: List<Text>) {
  live measure = Writing.of(signed).measure()

  <Gauge measure={@measure} goal={testable_words} advice={signed_advice(signed, @measure)}/>
}

pub view NoteGauge(signed: List<Text>, note: List<Text>) {
  live measure = Writing.of(note).measure()

  <Gauge
    measure={@measure}
    goal={passage_minimum.words}
    advice={note_advice(signed, note, @measure)}
  />
}

view Gauge(measure: Measure, goal: Int, advice: Str) {
  <p class="gauge">
    <progress aria-hidden="true" max={goal} value={min(measure.words, goal)}></progress>
    "{describe(measure)}. {advice}"
  </p>
}

fn describe(measure: Measure) -> Text {
  if measure.repeats == 0 { return measure.words.with_noun("word", "words") }
  "{measure.words.with_noun("word counts", "words count")}, and {measure.repeats.with_commas()} words are repeats"
}

// Repeats don't count toward a minimum, but they do count toward the limit.
fn signed_advice(signed: [Text], measure: Measure) -> Text {
  if signed.size > max_words { return "That's {signed.size - max_words} too many." }
  if sample_minimum.shortfall(measure) is some(how) {
    return match how {
      :too_short =>
        "Add {sample_minimum.words - measure.words} more, or every verdict will be undecided."
      :too_few_little_words => "It has too few little words, so every verdict will be undecided. Add some ordinary English."
    }
  }

  if measure.words < testable_words {
    return "Add {testable_words - measure.words} more for a proper dry run."
  }

  "That's enough, and more is better."
}

fn note_advice(signed: [Text], note: [Text], measure: Measure) -> Text {
  if note.size > max_words { return "That's {note.size - max_words} too many." }
  if passage_minimum.shortfall(measure) is some(how) {
    return match how {
      :too_short => "Add {passage_minimum.words - measure.words} more, or its verdict will be undecided and it will earn you nothing."
      :too_few_little_words => "It has too few little words, so its verdict will be undecided and it will earn you nothing. Add some ordinary English."
    }
  }

  repeated = signed.size - without_echoes(signed, note).size
  if repeated > 0 {
    return "It repeats {repeated} words of your signed writing, which won't count toward your print."
  }

  "That's enough, and more is better."
}
