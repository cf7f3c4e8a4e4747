// Which screen is showing, and the buttons that lead from one to the next.
import icons { Icon }
import ./state

pub table Screen | title: Str {
  suspects       | "Suspects"
  dry_run        | "Dry run"
  lineup         | "Lineup"
  confessions    | "Confessions"
  forgery        | "Forgery"
}

pub var screen = Screen.suspects

pub fn select(next: Screen) { @screen = next }

// The button that was pressed goes with its screen, so the focus and the view return to the top.
pub fn go_to(next: Screen) {
  @screen = next
  Window.focus("screen")
  Window.scroll_to("top")
}

pub fn switch_party(is_own: Bool) {
  state.show_party(is_own)
  go_to(:suspects)
}

pub view Onward(to: Screen, children: view()) {
  <button class="primary" on.click={go_to(to)}>children() <Icon name={icons.arrow_right}/></button>
}

// What every later screen shows until there's a lineup to work with.
pub view TooFewSuspects() {
  <section class="screen">
    <hgroup>
      <h2>"A lineup takes two."</h2>
      <p>"Book at least two suspects, and then come back."</p>
    </hgroup>
    <div class="row"><Onward to={:suspects}>"Go to the suspects"</Onward></div>
  </section>
}
