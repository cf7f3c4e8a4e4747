// The page's frame.
import icons { Icon }
import widgets/dialog
import ./state
import ./suspects { Suspects }

view Page() {
  <div class="desk dark">
    <header class="masthead">
      <h1><Icon name={icons.fingerprint_pattern}/>"The Telltale Little Words"</h1>
      <div class="segmented" role="group" aria-label="Party">
        <button aria-pressed={not state.is_own} on.click={state.show_party(false)}>
          "Sample case"
        </button>
        <button aria-pressed={state.is_own} on.click={state.show_party(true)}>"Your party"</button>
      </div>
    </header>
    <main><Suspects/></main>
    <dialog.ConfirmDialog/>
  </div>
}
