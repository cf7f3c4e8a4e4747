// Unmasks the authors one at a time, and keeps score. This comes after the whole lineup, so that
// nobody can get the last note by elimination.
import ./comparison { Outcome, outcome_of }
import ./earnings { Earnings }
import ./exhibit { Exhibit, letter }
import ./fingerprint { Fingerprint }
import ./note_offer { NoteOffer }
import ./rounds { NotesWanted, PlayOn }
import ./screens { Onward }
import ./standings { Standings }
import ./state
import ./verdict { Seat }

pub view Confessions() {
  live notes = state.exhibits
  live room = state.scores.room
  live page = state.scores.page
  live is_over = state.party.is_finished()
  live rule: Text = if state.is_own {
    "The room and the page get a point for each right answer."
  } else {
    "Each right answer is a point."
  }

  <section class="screen">
    <div class="summing-up">
      <hgroup role="status">
        if @is_over {
          <h2>{result_of(@room, @page)}</h2>
          if state.is_own { <Winners/> }
          <p>"{@rule} This is a party trick, and proves nothing about anyone."</p>
        } else if not state.party.is_lineup_over() {
          <h2>"Not " <em>"yet"</em> "."</h2>
          <p>"Nobody is unmasked until every note has been through the lineup."</p>
        } else {
          <h2>"Time to " <em>"own up"</em> "."</h2>
          <p>"Unmask the notes one at a time. {@rule}"</p>
        }
      </hgroup>
      <dl class="score panel">
        <div><dt>"The room"</dt><dd>{@room}</dd></div>
        <div><dt>"The page"</dt><dd>{@page}</dd></div>
      </dl>
    </div>
    if state.party.has_every_note() {
      <ul class="files" tabindex="-1" aria-label="Notes">
        for number, note in @notes key number { <Confession number={number} note={note}/> }
      </ul>
    } else {
      <NotesWanted/>
    }
    if state.is_own { <Standings/> }
    <div class="row">
      if not state.party.is_lineup_over() {
        <Onward to={:lineup}>"Back to the lineup"</Onward>
      }
      if @is_over {
        if state.is_own {
          <PlayOn/>
        } else {
          <button class="primary" on.click={screens.switch_party(true)}>
            "Play with your friends"
          </button>
          <button on.click={play_again()}>"Shuffle and play again"</button>
        }
        <button on.click={screens.go_to(:forgery)}>"Try a forgery"</button>
      }
    </div>
  </section>
}

fn result_of(room: Int, page: Int) -> Str {
  if room > page {
    "The room wins."
  } else if page > room {
    "The page wins."
  } else {
    "It's a draw."
  }
}

view Winners() {
  live seats = state.scores.winners()
  live names = @seats.map(seat => state.names[seat])

  if @seats.first() is some(first) {
    points = state.scores.at(first).with_noun("point", "points")
    <p class="winners">
      <b>{list_of(@names)}</b>
      " scored most this round, with {points}{if @seats.size > 1 { " each" } else { "" }}."
    </p>
  }
}

fn list_of(names: [Text]) -> Text {
  if names.size < 3 { return names.join(" and ") }
  "{names[..names.size - 1].join(", ")} and {names[names.size - 1]}"
}

fn play_again() {
  state.restart_sample()
  screens.go_to(:lineup)
}

view Confession(number: Size, note: Exhibit) {
  <li class="file paper">
    <div class="exhibit">
      <Fingerprint
        bends={state.reports[number].passage.bends}
        label="Note {letter(number)}'s print"
      />
      <div>
        <h3>"Note {letter(number)}"</h3>
        <p class="excerpt">{note.text.trim()}</p>
      </div>
    </div>
    if note.stage == :open {
      <p class="waiting">"This one hasn't been through the lineup."</p>
    } else {
      <dl class="answers">
        <Answer who="The room" guess={note.vote} note={note} otherwise="No vote"/>
        <Answer
          who="The page"
          guess={state.reports[number].guess()}
          note={note}
          otherwise="Undecided"
        />
      </dl>
      <div class="author" role="status">
        if note.author is some(author) {
          <span class="stamp">{state.names[author]}</span>
        } else {
          <button
            class="primary"
            disabled={not state.party.is_lineup_over()}
            on.click={state.confess(number)}
          >
            "Unmask note {letter(number)}"
          </button>
        }
      </div>
      if state.is_own and note.author is some(author) {
        <Earnings note={note} author={author} reading={state.readings[number]}/>
        if state.party.is_finished() {
          <NoteOffer key={state.party.deal} author={author} deal={state.party.deal}/>
        }
      }
    }
  </li>
}

view Answer(who: Str, guess: Seat?, note: Exhibit, otherwise: Str) {
  live outcome: Outcome = if note.author is some(author) {
    outcome_of(guess, author)
  } else {
    :undecided
  }

  <div class="is-{@outcome.name}">
    <dt>{who}</dt>
    <dd>
      if guess is some(seat) { "{state.names[seat]}" } else { "{otherwise}" }
      match @outcome {
        :right => " ✓"
        :wrong => " ✗"
        :undecided => {}
      }
    </dd>
  </div>
}
