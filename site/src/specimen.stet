// One suspect's print under the magnifying glass, with each word on the patch that it bends.
import ./fingerprint { Fingerprint }
import ./fingertip { patch_centers }
import ./guest { Guest }
import ./little_words { WordIndex, little_words }
import ./marked_text { MarkedText }
import ./tally { Tally }

pub view Specimen(guest: Guest) {
  var chosen: WordIndex? = none
  live print = guest.print()
  live word: WordIndex = @chosen else (@print.favorites(1).first() else 0)

  <section id="specimen" class="specimen paper" aria-label="Under the glass">
    <h3>{guest.name} <small>"under the glass"</small></h3>
    <fieldset class="glass" aria-label="Little words">
      <Fingerprint bends={@print.bends} label="{guest.name}'s print, enlarged" marked={@word}/>
      for index, center in patch_centers key index {
        <label
          style.left="{50.0 + 100.0 * center.x / fingerprint.width}%"
          style.top="{50.0 + 100.0 * center.y / fingerprint.height}%"
          on.pointerenter={@chosen = index}
        >
          <input type="radio" name="word" checked={@word == index} on.change={@chosen = index}/>
          {little_words[index].label}
        </label>
      }
    </fieldset>
    <p class="habit" role="status">{describe_habit(@print.tally, @word)}</p>
    <div class="source" tabindex="0" role="group" aria-label="Signed writing">
      <MarkedText text={guest.signed} marked={@word}/>
    </div>
  </section>
}

fn describe_habit(tally: Tally, word: WordIndex) -> Text {
  little = little_words[word]
  "“{little.label}” comes {tally.counts[word].with_noun("time", "times")}, or "
    + "{tally.rate(word).to_fixed(1)} in 100 words. "
    + "Everyday English has about {(F64(little.usual) / 100.0).to_fixed(1)}."
}
