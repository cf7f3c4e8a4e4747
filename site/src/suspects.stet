// The first screen, which has a card for each suspect and one print enlarged.
import icons { Icon }
import widgets/dialog
import ./booking { Booking }
import ./booking_form { BookingForm }
import ./change_warning { change_warning }
import ./fingerprint { Fingerprint }
import ./guest { Guest, max_guests }
import ./little_words { little_words }
import ./minimums { sample_minimum }
import ./print { Print }
import ./repeats { Measure }
import ./rounds { NotesWanted }
import ./screens { Onward }
import ./specimen { Specimen }
import ./state
import ./unfinished
import ./verdict { Seat }

pub view Suspects() {
  var chosen_name: Text? = none
  live chosen: Seat = state.party.seat_of(@chosen_name) else 0

  // On a phone, the enlarged print is below the cards.
  fn examine(guest: Guest) {
    @chosen_name = guest.name
    await next_draw()
    Window.scroll_into_view("specimen")
  }

  <div class="suspects">
    <div class="roster">
      <Introduction/>
      if state.is_unreadable {
        <p role="status">
          "The party that's saved here can't be read. Booking a suspect starts a new one."
        </p>
      }
      if not state.party.has_every_note() { <NotesWanted/> }
      <ul class="cards" tabindex="-1" aria-label="Suspects">
        for seat, guest in state.guests key seat {
          <SuspectCard
            guest={guest}
            print={state.cards[seat].print}
            measure={state.cards[seat].measure}
            is_chosen={seat == @chosen}
            on.choose={await examine(guest)}
          />
        }
        if state.is_own and state.guests.size < max_guests {
          <li class="vacancy">
            <button
              class="plain"
              on.click={unfinished.keep_form(BookingForm(none, state.party.round_id))}
            >
              <Icon name={icons.plus}/>"Book a suspect"
            </button>
          </li>
        }
      </ul>
      <div class="row">
        if state.guests.size >= 2 { <Onward to={:dry_run}>"Open the case"</Onward> }
        if not state.is_own {
          <button on.click={state.show_party(true)}>"Play with your friends"</button>
        } else if not state.guests.is_empty() or state.party.round > 1 or state.is_unreadable {
          <button class="ghost" on.click={await dismiss_everyone()}>"Clear the party"</button>
        }
      </div>
    </div>
    if state.guests.get(@chosen) is some(guest) {
      <Specimen key={guest.name} guest={guest}/>
    } else {
      <HowToPlay/>
    }
  </div>
  if unfinished.form is some(open) {
    <Booking start={open} on.close={unfinished.keep_form(none)}/>
  }
}

view Introduction() {
  <hgroup>
    if state.is_own {
      <h2>"Round up the " <em>"usual"</em> " suspects."</h2>
      <p>
        "Pass this device around. It takes 2 to {max_guests} friends, and what they write "
        "stays in this browser."
      </p>
    } else {
      <h2>"You can hide your name, but not your " <em>"the"</em> "."</h2>
      <p>
        "Nobody notices how often they write " <i>"the"</i> ", " <i>"but"</i> " and " <i>"of"</i>
        ". This page does, and bends a fingerprint to each writer's habits. Tonight a trifle has "
        "vanished, and these four have each left an unsigned note. Whose is whose?"
      </p>
    }
  </hgroup>
}

view HowToPlay() {
  <section class="rules paper">
    <h3>"How to play"</h3>
    <ol>
      <li>
        <b>"Sign something."</b> " Each friend pastes 300 words or more of their own writing."
      </li>
      <li><b>"Leave a note."</b> " While the others look away, they write 80 more, unsigned."</li>
      <li>
        <b>"Point the finger."</b>
        " Each casts a secret ballot. Then read the notes aloud, and agree on whom to accuse."
      </li>
      <li>
        <b>"Confess."</b>
        " Score for every friend you spot or fool, and see if the room beats the page. Then play another round."
      </li>
    </ol>
  </section>
}

fn dismiss(name: Text) {
  detail = "Their writing and their total will be deleted. {change_warning("This", state.party)}"
  if await dialog.confirm("Remove {name}?", detail, accept: "Remove", is_destructive: true) {
    state.dismiss(name)
  }
}

fn dismiss_everyone() {
  detail = "Everyone's writing, ballots and points will be deleted from this browser."
  if await dialog.confirm("Clear the party?", detail, accept: "Clear", is_destructive: true) {
    state.dismiss_everyone()
  }
}

view SuspectCard(guest: Guest, print: Print, measure: Measure, is_chosen: Bool, on.choose) {
  live favorites = print.favorites(3).map(word => little_words[word].label)

  <li class="suspect paper">
    <button
      class="plain"
      aria-label="Examine {guest.name}"
      aria-pressed={is_chosen}
      on.click={on.choose()}
    >
      <Fingerprint bends={print.bends} label="{guest.name}'s print"/>
      <strong>{guest.name}</strong>
    </button>
    <p class="tells">{@favorites.join(" · ")}</p>
    <p class="size">{print.tally.total.with_noun("word", "words")}</p>
    if measure.repeats > 0 {
      <p class="caution">"{measure.repeats.with_commas()} words are repeats."</p>
    }
    match sample_minimum.shortfall(measure) {
      some(:too_short) => <span class="stamp">"Too short"</span>
      some(:too_few_little_words) => {
        <p class="caution">"It has too few little words, so every verdict will be undecided."</p>
      }
      none => {}
    }
    if state.is_own {
      <div class="tools light">
        <button
          class="ghost icon small"
          aria-label="Edit {guest.name}"
          on.click={unfinished.keep_form(BookingForm(guest, state.party.round_id))}
        >
          <Icon name={icons.pencil}/>
        </button>
        <button
          class="ghost icon small"
          aria-label="Remove {guest.name}"
          on.click={await dismiss(guest.name)}
        >
          <Icon name={icons.trash}/>
        </button>
      </div>
    }
  </li>
}
