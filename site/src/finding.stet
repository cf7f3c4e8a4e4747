// Puts a verdict into words.
import ./minimums { passage_minimum, sample_minimum }
import ./repeats { Measure }
import ./report { Report }
import ./verdict { Doubt, Seat, min_lead }

pub view Finding(report: Report, names: List<Text>) {
  <div class="finding">
    if report.guess() is some(seat) {
      <h3>"The page points to " <em>{names[seat]}</em> "."</h3>
    } else {
      <h3>"The page is " <em>"undecided"</em> "."</h3>
    }
    <p>{describe_conclusion(report, names)}</p>
    if report.hides_echoes {
      <p class="left-out">
        "The test left out some signed words that are in this note too. "
        "To keep whose they are a secret, the prints are shown whole until the note is unmasked."
      </p>
    }
    for seat, candidate in report.suspects key seat {
      if candidate.left_out > 0 {
        <p class="left-out">
          "{names[seat]}'s print was taken without {candidate.left_out.with_noun("word", "words")} "
          "found in this passage too."
        </p>
      }
    }
  </div>
}

fn describe_conclusion(report: Report, names: [Text]) -> Text {
  match report.conclusion {
    :told(:named(seat)) => describe_lead(report, seat)
    :told(:undecided(doubt)) => describe_doubt(report, names, doubt)
    :someone_fell_thin(:too_short) => "Someone's print rests on too few words, and it takes {sample_minimum.words} to rule them in or out."
    :someone_fell_thin(:too_few_little_words) => "Someone's sample has too few little words, and it takes {sample_minimum.little_words} to rule them in or out."
  }
}

fn describe_lead(report: Report, leader: Seat) -> Text {
  var others = report.suspects.map(candidate => candidate.likeness)
  best = others.remove(leader)
  "The prints are {best}% alike, and the next best is {others.max() else 0}%."
}

fn describe_doubt(report: Report, names: [Text], doubt: Doubt) -> Text {
  candidates = report.suspects
  match doubt {
    :too_few_suspects => "A lineup takes two suspects."
    :thin_passage(:too_short) => "The passage has {describe_words(report.passage_measure)}, and a verdict takes {passage_minimum.words}.{describe_repeats(report.passage_measure)}"
    :thin_passage(:too_few_little_words) => if report.passage_measure.repeats == 0 {
      "The passage has hardly any little words. Is it ordinary English?"
    } else {
      "Apart from {report.passage_measure.repeats.with_commas()} words that are repeats, the passage has hardly any little words. Is it ordinary English?"
    }
    :thin_sample(seat, :too_short) => "{names[seat]}'s print rests on {describe_words(candidates[seat].measure)}, and it takes {sample_minimum.words} to rule someone in or out.{describe_repeats(candidates[seat].measure)}"
    :thin_sample(seat, :too_few_little_words) => "{names[seat]}'s sample has too few little words. It takes {sample_minimum.little_words} to rule someone in or out, and it has {describe_little_words(candidates[seat].measure)}."
    :close_match(leader, rival) => "{names[leader]} ({candidates[leader].likeness}%) and {names[rival]} ({candidates[rival].likeness}%) are too close to call. It takes a lead of {min_lead} points."
  }
}

fn describe_words(measure: Measure) -> Text {
  if measure.repeats == 0 { return measure.words.with_noun("word", "words") }
  measure.words.with_noun("word that counts", "words that count")
}

fn describe_little_words(measure: Measure) -> Text {
  if measure.repeats == 0 { return "{measure.little_words}" }
  "{measure.little_words} apart from {measure.repeats.with_commas()} words that are repeats"
}

fn describe_repeats(measure: Measure) -> Text {
  if measure.repeats == 0 {
    ""
  } else {
    " Another {measure.repeats.with_commas()} words are repeats."
  }
}
