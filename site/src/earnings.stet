// Who earned what from an unmasked note, and why.
import ./exhibit { Exhibit }
import ./points { Disguise, Reading, earned, for_fooling_a_guest, for_fooling_the_page }
import ./state
import ./verdict { Seat }

pub view Earnings(note: Exhibit, author: Seat, reading: Reading) {
  <ul class="earnings" aria-label="Points">
    for voter, answer in note.answers key voter {
      if voter != author and state.party.has_voted(voter) {
        <Earning seat={voter} points={earned(voter, note, reading)}>
          {describe_answer(answer, author)}
        </Earning>
      }
    }
    <Earning seat={author} points={earned(author, note, reading)}>
      {describe_disguise(Disguise.of(author, note.answers, reading))}
      if note.answers[author] is some(suspect) {
        " Their own answer, {state.names[suspect]}, doesn't count."
      }
    </Earning>
  </ul>
}

view Earning(seat: Seat, points: Int, children: view()) {
  <li class.has-points={points > 0}>
    <span class="why"><b>{state.names[seat]}</b> " " children()</span>
    <span class="points">
      if points > 0 { "+{points}" } else { "0" }
    </span>
  </li>
}

fn describe_answer(answer: Seat?, author: Seat) -> Text {
  suspect = answer else return "left it blank."
  "{if suspect == author { "rightly" } else { "wrongly" }} named {state.names[suspect]}."
}

fn describe_disguise(disguise: Disguise) -> Text {
  match disguise {
    :unjudged(:too_short) => "wrote it, but it's too short to earn anything."
    :unjudged(:too_few_little_words) =>
      "wrote it, but it has too few little words to earn anything."
    :fooled(0, false) => "wrote it, and fooled nobody."
    :fooled(0, true) => "wrote it, and fooled the page."
    :fooled(guests, false) => "wrote it, and fooled {guests.with_noun("guest", "guests")}."
    :fooled(guests, true) => "wrote it, and fooled {guests.with_noun("guest", "guests")} (+{guests * for_fooling_a_guest}) and the page (+{for_fooling_the_page})."
  }
}
