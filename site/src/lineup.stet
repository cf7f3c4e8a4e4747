// The game itself. The players accuse someone of a note, and then the page has its turn.
import icons { Icon }
import ./ballot_box { BallotBox, confirm_closing, is_half_voted }
import ./evidence { Evidence }
import ./exhibit { Exhibit, letter }
import ./finding { Finding }
import ./light_table { LightTable, Sweep }
import ./marked_text { MarkedText }
import ./report { Report }
import ./screens
import ./state
import ./track_record { TrackRecordLine }
import ./verdict { Seat }

pub view Lineup() {
  var chosen: Size = first_open_note() else 0

  // The chosen note may have been removed from another tab.
  live number: Size = if @chosen < state.exhibits.size { @chosen } else { 0 }

  fn move_on() {
    @chosen = first_open_note() else return screens.go_to(:confessions)
    screens.go_to(:lineup)
  }

  <section class="screen">
    if state.is_own { <BallotBox/> }
    <div class="row" role="group" aria-label="Notes">
      for at, note in state.exhibits key at {
        <button class="envelope" aria-pressed={at == @number} on.click={@chosen = at}>
          <Icon name={if note.stage == :open { icons.mail } else { icons.mail_open }}/>
          "Note {letter(at)}"
        </button>
      }
    </div>
    if state.exhibits.get(@number) is some(note) {
      // A hearing remembers seats and may be asking a question, so it starts over if another tab
      // deals the notes again.
      <Hearing
        key="{@number} {state.party.deal} {state.names.size} {note.text}"
        number={@number}
        note={note}
        on.next={move_on()}
      />
    }
  </section>
}

fn first_open_note() -> Size? { state.exhibits.find_where(note => note.stage == :open) }

type Phase = voting | sweeping | revealed

view Hearing(number: Size, note: Exhibit, on.next) {
  var moving = Sweep {}
  var inspected: Seat? = none
  var is_asking = false

  live report: Report = state.reports[number]
  live phase: Phase = if note.stage == :open {
    :voting
  } else if run_print.running {
    :sweeping
  } else {
    :revealed
  }

  live sweep = match @phase {
    :voting => Sweep {}
    :sweeping => @moving
    :revealed => Sweep.finished(@report, @inspected)
  }

  // The vote is locked first, so leaving in the middle of a sweep doesn't buy a second one.
  action run_print() {
    restart if running

    state.reveal_guess(number)
    @inspected = none
    Window.scroll_into_view("light-table")
    for (sweep, pause) in choreography(@report) {
      @moving = sweep
      await sleep(pause)
    }

    Window.scroll_into_view("controls")
  }

  fn choose(seat: Seat) {
    match @phase {
      :voting => state.vote(number, if note.vote == seat { none } else { seat })
      :sweeping => {}
      :revealed => @inspected = seat
    }
  }

  // A task stops with its view, which takes the question away if the round is restarted meanwhile.
  task ask_first {
    run while @is_asking

    if await confirm_closing() { run_print() }
    @is_asking = false
  }

  fn advance() {
    match @phase {
      :voting => if is_half_voted() { @is_asking = true } else { run_print() }
      :sweeping => run_print.stop()
      :revealed => on.next()
    }
  }

  <div class="hearing">
    <article class="note paper" tabindex="0" aria-label="The unsigned note">
      <MarkedText text={note.text}/>
    </article>
    <div class="table">
      <LightTable
        report={@report}
        names={state.names}
        title="Note {letter(number)}"
        sweep={@sweep}
        accused={note.vote}
        on.choose={choose(value)}
      />
    </div>
    <div id="controls" class="controls panel">
      <div role="status">
        match @phase {
          :voting => <Prompt vote={note.vote}/>
          :sweeping => {
            <h3>"Comparing ridges…"</h3>
            <p>"They glow where a word is used in the same way."</p>
          }
          :revealed => <Finding report={@report} names={state.names}/>
        }
      </div>
      <TrackRecordLine/>

      // One button serves each phase, so it keeps the focus. A double click counts once.
      <button class="primary" on.click={if event.click_count < 2 { advance() }}>
        match @phase {
          :voting => "Run the print"
          :sweeping => "Skip ahead"
          :revealed => if first_open_note() is none { "Hear the confessions" } else { "Next note" }
        }
      </button>
    </div>
  </div>
  if @phase == :revealed {
    <Evidence report={@report} names={state.names} over={@sweep.over}/>
  }
}

view Prompt(vote: Seat?) {
  <h3>"Who wrote it?"</h3>
  match vote {
    none => <p>"Read it aloud, and pick a suspect's print to accuse them."</p>
    some(seat) => <p>"You accuse {state.names[seat]}. Now see what the page thinks."</p>
  }
}

// The moves of a sweep, each with the time that it takes. The print visits every suspect, wavers if
// two are close, and drifts to the page's guess, or back to its own place if there's none.
fn choreography(report: Report) -> List<(Sweep, Duration)> {
  everyone = report.suspects.size
  var moves = List<(Sweep, Duration)>()
  for seat in 0..everyone {
    moves.push((Sweep { over: seat, scanned: seat }, 600ms))
    moves.push((Sweep { over: seat, scanned: seat + 1 }, 700ms))
  }

  if report.conclusion is :told(:undecided(:close_match(leader, rival))) {
    for seat in [rival, leader, rival] {
      moves.push((Sweep { over: seat, scanned: everyone }, 750ms))
    }
  }

  moves.push((Sweep { ..Sweep.finished(report), is_drifting: true }, 1500ms))
  moves
}
