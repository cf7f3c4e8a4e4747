// A finished comparison, whose print can be slid over any suspect to see how they differ.
import ./comparison { Comparison }
import ./evidence { Evidence }
import ./light_table { LightTable, Sweep }
import ./state
import ./verdict { Seat }

pub view Examination(comparison: Comparison, title: Str) {
  var chosen: Seat? = none

  // A passage that has no words has nothing to agree with.
  live has_words = comparison.passage.tally.total > 0
  live sweep = if @has_words { Sweep.finished(comparison, @chosen) } else { Sweep {} }

  task follow_new_verdict {
    restart on comparison

    @chosen = none
  }

  <LightTable
    comparison={comparison}
    names={state.names}
    title={title}
    sweep={@sweep}
    on.choose={@chosen = value}
  />
  if @has_words {
    <Evidence comparison={comparison} names={state.names} over={@sweep.over}/>
  }
}
