// The suspects' prints in a row, with a mystery print that slides over them.
import ./fingerprint { Fingerprint }
import ./print { Agreement }
import ./report { Report }
import ./verdict { Seat }

// Where the mystery print is, and what it has shown so far.
pub data Sweep {
  // The suspect whom it lies over, or none if it's in its own place.
  over: Seat? = none,

  // This many suspects, from the left, show their glow and their likeness.
  scanned: Size = 0,

  // The last move, to the closest match, is a slow one.
  is_drifting: Bool = false,
}

// The end of a sweep, with the print at rest on the page's guess or on a suspect who was chosen.
pub fn Sweep.finished(report: Report, chosen: Seat? = none) -> Sweep {
  over = if chosen is none { report.guess() } else { chosen }
  Sweep { over, scanned: report.suspects.size }
}

// `accused` is the suspect whom the players have voted for.
pub view LightTable(
  report: Report,
  names: List<Text>,
  title: Str,
  sweep: Sweep,
  accused: Seat? = none,
  on.choose: Seat,
) {
  fn glow_on(seat: Seat?) -> List<Agreement> {
    scanned = seat else return []
    candidate = report.suspects.get(scanned) else return []
    if scanned >= sweep.scanned { return [] }
    candidate.glow
  }

  // The mystery print's own place is slot 0, and the suspects follow.
  live slot = sweep.over.map(seat => seat + 1) else 0

  <div id="light-table" class="light-table" style.--slots={names.size + 1}>
    <div class="slot home"><span class="outline"></span><strong>{title}</strong></div>
    for seat, candidate in report.suspects key seat {
      name = names.get(seat) else continue
      <button
        class="slot candidate plain"
        class.covered={sweep.over == seat}
        style.--likeness={if seat < sweep.scanned { F64(candidate.likeness) / 100.0 } else { 0.0 }}
        aria-label={name}
        aria-pressed={accused == seat}
        aria-describedby="likeness-{seat}"
        on.click={on.choose(seat)}
      >
        <Fingerprint bends={candidate.print.bends} label="{name}'s print" glow={glow_on(seat)}/>
        <strong>{name}</strong>
        <span id="likeness-{seat}" class="likeness">
          if seat < sweep.scanned { "{candidate.likeness}% alike" }
        </span>
        if accused == seat { <span class="stamp">"Accused"</span> }
      </button>
    }
    <div class="slot mystery" class.drifting={sweep.is_drifting} style.--slot={@slot}>
      <Fingerprint
        bends={report.passage.bends}
        label="The mystery print"
        glow={glow_on(sweep.over)}
      />
    </div>
  </div>
}
