// The page's frame.
import icons { Icon }
import router
import widgets/dialog
import widgets/tabs
import ./ballot_box { OpenBallot }
import ./confessions { Confessions }
import ./dry_run_screen { DryRun }
import ./forgery { Forgery }
import ./lineup { Lineup }
import ./party { Party }
import ./rounds { NotesWanted, OpenNote }
import ./screens { Screen, TooFewSuspects, switch_party }
import ./state
import ./suspects { Suspects }
import ./unfinished

// No guest is removed, and no total is zeroed, unless the players have said yes.
claim before state.dismiss(_) { dialog.confirm returned true }
claim before state.dismiss_everyone() { dialog.confirm returned true }
claim before state.new_game() { dialog.confirm returned true }

// New code can't get around those, unless it's inside one of the functions that are listed
// here.
claim never uses Party.dismiss except [state.dismiss]
claim never uses Party.new_game except [state.new_game]

claim never uses Storage.set except [
  state.show_party,
  state.book,
  state.dismiss,
  state.dismiss_everyone,
  state.hand_in_ballot,
  state.vote,
  state.reveal_guess,
  state.confess,
  state.add_to_signed,
  state.next_round,
  state.new_game,
  state.hand_in_note,
  unfinished.keep_form,
  unfinished.keep_note,
  unfinished.keep_forgery,
]

task guard_writing {
  run while unfinished.has_typing or state.is_unsaved

  await router.ask_before_leaving("Leave without saving what you've written?")
}

view Page() {
  <div id="top" class="desk dark">
    <header class="masthead">
      <h1><Icon name={icons.fingerprint_pattern}/>"The Telltale Little Words"</h1>
      <div class="segmented" role="group" aria-label="Party">
        <button aria-pressed={not state.is_own} on.click={switch_party(false)}>
          "Sample case"
        </button>
        <button aria-pressed={state.is_own} on.click={switch_party(true)}>"Your party"</button>
      </div>
    </header>
    <main>
      <tabs.Tabs
        id="steps"
        aria-label="Steps"
        items={Screen.all}
        selected={screens.screen}
        on.select={screens.select(value)}
      >
        view label(screen) { {screen.title} }
      </tabs.Tabs>
      <tabs.Panel id="steps">
        <div id="screen" tabindex="-1"><CurrentScreen/></div>
      </tabs.Panel>
    </main>
    <OpenBallot/>
    <OpenNote/>
    <dialog.ConfirmDialog/>
  </div>
}

view CurrentScreen() {
  match screens.screen {
    :suspects => <Suspects/>
    _ if state.guests.size < 2 => <TooFewSuspects/>
    :dry_run => <DryRun/>
    :lineup if not state.party.has_every_note() => <NotesWanted/>
    :lineup => <Lineup/>
    :confessions => <Confessions/>
    :forgery => <Forgery/>
  }
}
