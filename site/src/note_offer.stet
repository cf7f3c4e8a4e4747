// Offers to add a finished round's note to its author's signed writing.
import ./guest { max_words }
import ./refusals { AddRefusal }
import ./state
import ./verdict { Seat }

pub view NoteOffer(author: Seat, deal: Int) {
  var refusal: AddRefusal? = none
  live writing = "{state.names[author]}'s signed writing"

  <div class="note-offer" role="status">
    if state.party.is_note_added(author) {
      <p class="added">"This note was added to {@writing}."</p>
    } else {
      // These appear at the last unmasking, so the second half of a double click could land on one.
      <button on.click={if event.click_count < 2 { @refusal = state.add_to_signed(author, deal) }}>
        "Add to {@writing}"
      </button>

      // Any other refusal brings this tab up to date, which takes the offer away.
      if @refusal == AddRefusal.too_long {
        <p class="problem">
          "This note can't be added, since {@writing} would go over {max_words.with_commas()} words."
        </p>
      }
    }
  </div>
}
