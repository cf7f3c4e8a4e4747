// The page's frame.
import icons { Icon }
import ./suspects { Suspects }

view Page() {
  <div class="desk dark">
    <header class="masthead">
      <h1><Icon name={icons.fingerprint_pattern}/>"The Telltale Little Words"</h1>
    </header>
    <main><Suspects/></main>
  </div>
}
