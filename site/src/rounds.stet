// What leads from one round to the next: the buttons at its end, and the call for new notes.
import icons { Icon }
import widgets/dialog
import ./booking { NewNote }
import ./screens
import ./state
import ./unfinished { NoteForm }

pub view PlayOn() {
  var is_asking = false

  // A task stops with its view, which takes the question away if another tab plays on meanwhile.
  task ask_for_new_game {
    run while @is_asking

    detail =
      "Every total goes back to 0. The signed writing is kept, and everyone writes a new note."
    if await dialog.confirm(
      "Start a new game?",
      detail,
      accept: "Start again",
      is_destructive: true,
    ) {
      state.new_game()
      screens.go_to(:lineup)
    }

    @is_asking = false
  }

  fn next_round() {
    state.next_round()
    screens.go_to(:lineup)
  }

  <button class="primary" on.click={next_round()}>"Next round"</button>
  <button on.click={@is_asking = true}>"New game"</button>
}

pub view NotesWanted() {
  live writers = state.guests.filter(guest => not guest.has_note()).map(guest => guest.name)

  <section class="notes-wanted panel" tabindex="-1">
    <h3>"Round {state.party.round} needs new notes."</h3>
    <p role="status">
      "They stay sealed until all are in. "
      <span class="yet-to-write">"Yet to write: {@writers.join(", ")}."</span>
    </p>
    <div class="names">
      for name in @writers {
        <button
          aria-label="Write {name}'s note"
          on.click={unfinished.keep_note(NoteForm { author: name })}
        >
          <Icon name={icons.pencil}/>{name}
        </button>
      }
    </div>
  </section>
}

// The page's frame draws this, so it comes back after a reload, whichever screen it was opened on.
pub view OpenNote() {
  if unfinished.note is some(open) {
    <NewNote start={open} on.close={unfinished.keep_note(none)}/>
  }
}
