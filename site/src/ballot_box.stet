// Each guest's secret ballot, and the box that shows who has handed one in.
import icons { Icon }
import widgets/dialog
import ./exhibit { letter }
import ./form_dialog { FormDialog }
import ./party { Ballot }
import ./refusals { BallotRefusal }
import ./state
import ./verdict { Seat }

// A ballot keeps the suspects and the notes that it was opened on, whatever another tab does.
data Paper { voter: Seat, names: List<Text>, texts: List<Text>, deal: Int }

var paper: Paper? = none

fn open_ballot(voter: Seat) {
  texts = state.exhibits.map(note => note.text)
  @paper = Paper { voter, names: state.names, texts, deal: state.party.deal }
}

pub view BallotBox() {
  live is_open = state.party.is_box_open()

  <section class="ballot-box panel" aria-label="Ballots">
    <p role="status">
      if @is_open {
        <b>"Secret ballots."</b>
        " Before the first print is run, take the device and choose your name. "
      } else {
        <b>"The ballot box is closed."</b> " "
      }
      <span class="turnout">{describe_turnout()}</span>
    </p>
    if @is_open {
      <div class="names">
        for seat, name in state.names key seat {
          <button aria-label="{name}'s ballot" on.click={open_ballot(seat)}>
            <Icon name={if state.party.has_voted(seat) { icons.check } else { icons.pencil }}/>
            {name}
          </button>
        }
      </div>
    }
  </section>
}

fn describe_turnout() -> Text {
  voters = names_of_those(have_voted: true)
  if voters.is_empty() { "Nobody has handed one in." } else { "Handed in: {voters.join(", ")}." }
}

fn names_of_those(have_voted: Bool) -> List<Text> {
  List
    .filled_by(state.names.size, seat => seat)
    .filter(seat => state.party.has_voted(seat) == have_voted)
    .map(seat => state.names[seat])
}

// Whether a print would close the box on some of the guests, when others have voted.
pub fn is_half_voted() -> Bool {
  state.party.is_box_open() and 0 < names_of_those(have_voted: true).size < state.names.size
}

pub fn confirm_closing() -> Bool {
  await dialog.confirm(
    "Close the ballot box?",
    "The first print closes it. Yet to vote: {names_of_those(have_voted: false).join(", ")}.",
    accept: "Close it and run",
    decline: "Keep it open",
  )
}

// The page's frame draws this, so it stays to give its reason even if the lineup has gone.
pub view OpenBallot() {
  if @paper is some(open) { <BallotPaper sheet={open} on.close={@paper = none}/> }
}

view BallotPaper(sheet: Paper, on.close) {
  var answers: List<Seat?> = List.filled(sheet.texts.size, none)
  var refusal: BallotRefusal? = none

  fn hand_in() {
    @refusal =
      state.hand_in_ballot(Ballot { voter: sheet.voter, answers: @answers, deal: sheet.deal })
    if @refusal is none { on.close() }
  }

  <FormDialog
    class="ballot"
    aria-label="Ballot"
    contents={:ballot}
    is_touched={@answers.any(answer => answer is not none)}
    submit_label="Hand it in"
    refusal={@refusal?.message}
    on.submit={hand_in()}
    on.close={on.close()}
  >
    <h2>"{sheet.names[sheet.voter]}'s ballot"</h2>
    <p>
      "Everyone else, look away! Naming a note's author earns you 2 points, unless it's your own. "
      "Handing this in seals it, and replaces any ballot that you handed in before."
    </p>
    for number, text in sheet.texts key number {
      <div class="question">
        <h3>"Note {letter(number)}"</h3>
        <p class="text" tabindex="0">{text.trim()}</p>
        <label>
          "Who wrote note {letter(number)}?"
          <select autocomplete="off" value={edit @answers[number]}>
            <option value="">"Leave it blank"</option>
            for seat, name in sheet.names key seat { <option value="{seat}">{name}</option> }
          </select>
        </label>
      </div>
    }
  </FormDialog>
}
