// Puts a verdict into words.
import ./comparison { Comparison }
import ./verdict { Doubt, Seat, min_lead, min_passage_words, min_sample_words }

pub view Finding(comparison: Comparison, names: List<Text>) {
  <div class="finding">
    match comparison.verdict {
      :named(seat) => {
        <h3>"The page points to " <em>{names[seat]}</em> "."</h3>
        <p>{describe_lead(comparison, seat)}</p>
      }
      :undecided(doubt) => {
        <h3>"The page is " <em>"undecided"</em> "."</h3>
        <p>{describe_doubt(comparison, names, doubt)}</p>
      }
    }
    for seat, candidate in comparison.candidates key seat {
      if candidate.left_out > 0 {
        <p class="left-out">
          "{names[seat]}'s print was taken without {candidate.left_out.with_noun("word", "words")} "
          "found in this passage too."
        </p>
      }
    }
  </div>
}

fn describe_lead(comparison: Comparison, leader: Seat) -> Text {
  var others = comparison.candidates.map(candidate => candidate.likeness)
  best = others.remove(leader)
  "The prints are {best}% alike, and the next best is {others.max() else 0}%."
}

fn describe_doubt(comparison: Comparison, names: [Text], doubt: Doubt) -> Text {
  candidates = comparison.candidates
  match doubt {
    :too_few_suspects => "A lineup takes two suspects."
    :short_passage => "The passage has {comparison.passage.tally.total.with_noun("word", "words")}, and a verdict takes {min_passage_words}."
    :few_little_words => "The passage has hardly any little words. Is it ordinary English?"
    :short_sample(seat) => "{names[seat]}'s print rests on {candidates[seat].print.tally.total.with_noun("word", "words")}, and it takes {min_sample_words} to rule someone in or out."
    :close_match(leader, rival) => "{names[leader]} ({candidates[leader].likeness}%) and {names[rival]} ({candidates[rival].likeness}%) are too close to call. It takes a lead of {min_lead} points."
  }
}
