// Shows each held-back piece, and whether the page knew whose it was.
import ./dry_run { Trial, piece_words }
import ./fingerprint { Fingerprint }
import ./screens { Onward }
import ./state
import ./track_record { TrackRecordLine }

pub view DryRun() {
  <section class="screen">
    <hgroup>
      <h2>"Can the page be " <em>"trusted"</em> "?"</h2>
      <p>
        "It tears {piece_words} words out of a signed sample, takes the suspect's print again "
        "without them, and tries to say whose the scrap is. Then it puts that back and tears out "
        "another."
        if not state.is_own {
          " These four are caricatures, so expect your friends to be harder."
        }
      </p>
    </hgroup>
    <div class="panel summary">
      <TrackRecordLine/><Onward to={:lineup}>"Bring in the notes"</Onward>
    </div>
    <div class="piles">
      for seat, guest in state.guests key seat {
        <Pile name={guest.name} trials={state.trials.filter(trial => trial.author == seat)}/>
      }
    </div>
  </section>
}

view Pile(name: Str, trials: List<Trial>) {
  <section class="pile">
    <h3>"{name}: {trials.count(trial => trial.outcome() == :right)} of {trials.size}"</h3>
    if trials.is_empty() {
      <p class="muted">"There's too little writing to tear a piece from."</p>
    }
    <ul>
      for trial in trials key trial.from { <Scrap trial={trial}/> }
    </ul>
  </section>
}

view Scrap(trial: Trial) {
  live words = "Words {trial.from + 1}–{trial.from + piece_words}"

  <li class="scrap paper">
    <Fingerprint bends={trial.comparison.passage.bends} label={@words}/>
    <span class="stamp is-{trial.outcome().name}">{trial.outcome().label}</span>
    <small>{@words}</small>
  </li>
}
