// A place to try any passage against the suspects, and watch its print move as it's typed.
import ./comparison { compare }
import ./echoes { phrase_words }
import ./examination { Examination }
import ./finding { Finding }
import ./minimums { passage_minimum }
import ./report { Report }
import ./state
import ./track_record { TrackRecordLine }
import ./unfinished
import ./words { words_of }

var settled_draft = ""

// Comparing takes too long to do at every key, so it waits for a pause.
task settle {
  restart on unfinished.forgery

  await sleep(250ms)
  @settled_draft = unfinished.forgery
}

pub view Forgery() {
  live report = Report.full(compare(words_of(@settled_draft), state.samples))

  <section class="screen">
    <div class="bench">
      <div class="pad">
        <h2>"Can you " <em>"frame"</em> " someone?"</h2>
        <textarea
          class="paper"
          aria-label="Your forgery"
          value={unfinished.forgery}
          on.input={unfinished.keep_forgery(value)}
          placeholder="Write in a suspect's voice, or paste anything at all, and watch where its print goes."
        ></textarea>
      </div>
      <div class="panel">
        <div role="status">
          if @report.passage.tally.total == 0 {
            <p class="muted">
              "Write at least {passage_minimum.words} words. Any {phrase_words} in a row that you take from a suspect are left out of their print."
            </p>
          } else {
            <Finding report={@report} names={state.names}/>
          }
        </div>
        <TrackRecordLine/>
      </div>
    </div>
    <Examination report={@report} title="Forgery"/>
  </section>
}
