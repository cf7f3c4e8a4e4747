// The first screen, which has a card for each suspect and one print enlarged.
import ./fingerprint { Fingerprint }
import ./guest { Guest }
import ./little_words { little_words }
import ./sample
import ./specimen { Specimen }
import ./verdict { Seat, min_sample_words }

pub view Suspects() {
  var chosen: Seat = 0

  <div class="suspects">
    <div class="roster">
      <hgroup>
        <h2>"You can hide your name, but not your " <em>"the"</em> "."</h2>
        <p>
          "Nobody notices how often they write " <i>"the"</i> ", " <i>"but"</i> " and " <i>"of"</i>
          ". This page does. It bends a fingerprint to each friend's habits, and then guesses who "
          "wrote the unsigned notes."
        </p>
      </hgroup>
      <ul class="cards">
        for seat, guest in sample.guests key seat {
          <Card guest={guest} is_chosen={seat == @chosen} on.choose={@chosen = seat}/>
        }
      </ul>
    </div>
    if sample.guests.get(@chosen) is some(guest) { <Specimen key={guest.name} guest={guest}/> }
  </div>
}

view Card(guest: Guest, is_chosen: Bool, on.choose) {
  live print = guest.print()
  live favorites = @print.favorites(3).map(word => little_words[word].label)

  <li class="suspect paper">
    <button
      class="plain"
      aria-label="Examine {guest.name}"
      aria-pressed={is_chosen}
      on.click={on.choose()}
    >
      <Fingerprint bends={@print.bends} label="{guest.name}'s print"/>
      <strong>{guest.name}</strong>
    </button>
    <p class="tells">{@favorites.join(" · ")}</p>
    <p class="size">{@print.tally.total.with_noun("word", "words")}</p>
    if @print.tally.total < min_sample_words { <span class="stamp">"Too short"</span> }
  </li>
}
