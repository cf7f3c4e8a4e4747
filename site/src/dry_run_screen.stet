// Shows each held-back piece, and whether the page knew whose it was.
import icons { Icon }
import widgets/dialog
import ./dry_run { Trial, max_piece_repeats, piece_words }
import ./examination { Examination }
import ./finding { Finding }
import ./fingerprint { Fingerprint }
import ./report { Report }
import ./screens { Onward }
import ./state
import ./track_record { TrackRecordLine }

pub view DryRun() {
  <section class="screen">
    <hgroup>
      <h2>"Can the page be " <em>"trusted"</em> "?"</h2>
      <p>
        "It tears {piece_words} words out of a signed sample, takes the suspect's print again "
        "without them, and tries to say whose the scrap is. Then it puts that back and tears out "
        "another. Pick a scrap to see its test."
        if not state.is_own {
          " These four are caricatures, so expect your friends to be harder."
        }
      </p>
    </hgroup>
    <div class="panel summary">
      <TrackRecordLine/><Onward to={:lineup}>"Bring in the notes"</Onward>
    </div>
    <div class="piles">
      for seat, guest in state.guests key seat {
        <Pile
          name={guest.name}
          trials={state.trials.filter(trial => trial.author == seat)}
          skipped={state.skipped[seat]}
        />
      }
    </div>
  </section>
}

view Pile(name: Str, trials: List<Trial>, skipped: Int) {
  <section class="pile">
    <h3>"{name}: {trials.count(trial => trial.outcome() == :right)} of {trials.size}"</h3>
    if skipped > 0 {
      <p class="muted">
        "{skipped.with_noun("piece was", "pieces were")} skipped as repeats. "
        "A piece isn't tried if over {max_piece_repeats} of its words repeat earlier writing."
      </p>
    } else if trials.is_empty() {
      <p class="muted">"There's too little writing to tear a piece from."</p>
    }
    <ul>
      for trial in trials key trial.from { <Scrap trial={trial} name={name}/> }
    </ul>
  </section>
}

view Scrap(trial: Trial, name: Str) {
  var is_open = false
  live report = Report.full(trial.comparison)
  live range = "{trial.from + 1}–{trial.from + piece_words}"
  live title = "{name}, words {@range}"

  <li>
    <button
      class="scrap paper plain"
      aria-label="{@title}: {trial.outcome().label}"
      on.click={@is_open = true}
    >
      <Fingerprint bends={trial.comparison.passage.bends} label={@title}/>
      <span class="stamp is-{trial.outcome().name}">{trial.outcome().label}</span>
      <small>"Words {@range}"</small>
    </button>
    if @is_open {
      <dialog.Dialog class="trial" aria-label={@title} on.close={@is_open = false}>
        <div class="screen">
          <header>
            <h3>{@title}</h3>
            <button class="ghost icon" aria-label="Close" on.click={@is_open = false}>
              <Icon name={icons.x}/>
            </button>
          </header>
          <Finding report={@report} names={state.names}/>
          <Examination report={@report} title="The scrap"/>
        </div>
      </dialog.Dialog>
    }
  </li>
}
