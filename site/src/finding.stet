// Puts a verdict into words.
import ./report { Report }
import ./verdict { Doubt, Seat, min_lead, min_passage_words, min_sample_words }

pub view Finding(report: Report, names: List<Text>) {
  <div class="finding">
    match report.conclusion {
      :told(:named(seat)) => {
        <h3>"The page points to " <em>{names[seat]}</em> "."</h3>
        <p>{describe_lead(report, seat)}</p>
      }
      :told(:undecided(doubt)) => {
        <h3>"The page is " <em>"undecided"</em> "."</h3>
        <p>{describe_doubt(report, names, doubt)}</p>
      }
      :someone_fell_short => {
        <h3>"The page is " <em>"undecided"</em> "."</h3>
        <p>
          "Someone's print rests on too few words, and it takes {min_sample_words} to rule them in or out."
        </p>
      }
    }
    if report.hides_echoes {
      <p class="left-out">
        "The test left out some signed words that are in this note too. "
        "To keep whose they are a secret, the prints are shown whole until the note is unmasked."
      </p>
    }
    for seat, candidate in report.suspects key seat {
      if candidate.left_out > 0 {
        <p class="left-out">
          "{names[seat]}'s print was taken without {candidate.left_out.with_noun("word", "words")} "
          "found in this passage too."
        </p>
      }
    }
  </div>
}

fn describe_lead(report: Report, leader: Seat) -> Text {
  var others = report.suspects.map(candidate => candidate.likeness)
  best = others.remove(leader)
  "The prints are {best}% alike, and the next best is {others.max() else 0}%."
}

fn describe_doubt(report: Report, names: [Text], doubt: Doubt) -> Text {
  candidates = report.suspects
  match doubt {
    :too_few_suspects => "A lineup takes two suspects."
    :short_passage => "The passage has {report.passage.tally.total.with_noun("word", "words")}, and a verdict takes {min_passage_words}."
    :few_little_words => "The passage has hardly any little words. Is it ordinary English?"
    :short_sample(seat) => "{names[seat]}'s print rests on {candidates[seat].print.tally.total.with_noun("word", "words")}, and it takes {min_sample_words} to rule someone in or out."
    :close_match(leader, rival) => "{names[leader]} ({candidates[leader].likeness}%) and {names[rival]} ({candidates[rival].likeness}%) are too close to call. It takes a lead of {min_lead} points."
  }
}
