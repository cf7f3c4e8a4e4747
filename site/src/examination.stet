// A finished comparison, whose print can be slid over any suspect to see how they differ.
import ./evidence { Evidence }
import ./light_table { LightTable, Sweep }
import ./report { Report }
import ./state
import ./verdict { Seat }

pub view Examination(report: Report, title: Str) {
  var chosen: Seat? = none

  // A passage that has no words has nothing to agree with.
  live has_words = report.passage.tally.total > 0
  live sweep = if @has_words { Sweep.finished(report, @chosen) } else { Sweep {} }

  task follow_new_verdict {
    restart on report

    @chosen = none
  }

  <LightTable
    report={report}
    names={state.names}
    title={title}
    sweep={@sweep}
    on.choose={@chosen = value}
  />
  if @has_words {
    <Evidence report={report} names={state.names} over={@sweep.over}/>
  }
}
