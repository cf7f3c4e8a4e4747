// The forms in which a friend hands in their writing, and each later round's note.
import icons { Icon }
import uploads
import ./booking_form { BookingForm }
import ./dry_run { piece_words }
import ./echoes { without_echoes }
import ./fingerprint { Fingerprint }
import ./form_dialog { FormDialog }
import ./guest { max_words }
import ./minimums { passage_minimum, sample_minimum }
import ./print { Print }
import ./refusals { Refusal }
import ./repeats { Measure, Writing }
import ./state
import ./unfinished { NoteForm }
import ./words { words_of }

// With this many words, a sample is still long enough when a piece is held back.
const testable_words: Int = sample_minimum.words + piece_words

// No text within the limit on words is likely to be this large.
const max_file_bytes = 200_000

pub view Booking(start: BookingForm, on.close) {
  var draft: BookingForm = start
  var has_tried = false
  var file_problems = List<Text>()

  live refusal: Refusal? = if @has_tried { state.party.refusal(@draft) } else { none }

  live warning: Text? = if state.party.has_begun() {
    "Any change {effect_of_a_change()}"
  } else {
    none
  }

  live signed_words = words_of(@draft.signed)
  live signed_measure = Writing.of(@signed_words).measure()

  // Tracing a print takes too long to do at every key, so the preview waits for a pause.
  var preview = Print.of(@signed_words)

  task follow_typing {
    restart on @draft.signed

    await sleep(150ms)
    @preview = Print.of(@signed_words)
  }

  task keep_typing {
    restart on @draft

    unfinished.keep_form(@draft)
  }

  fn save() {
    @has_tried = true
    if state.book(@draft) is none { on.close() }
  }

  action add_files(files: List<File>) {
    queue if running

    @file_problems = []
    for file in files {
      if Files.size(file) > max_file_bytes {
        @file_problems.push("{Files.name(file)} is too long. Paste a part of it.")
      } else if await Files.read_text(file) is some(text) {
        signed = @draft.signed
        @draft.signed = if signed.is_blank() { text } else { "{signed}\n\n{text}" }
      } else {
        @file_problems.push("{Files.name(file)} isn't plain text. Copy the words from it instead.")
      }
    }
  }

  <FormDialog
    class="booking"
    aria-label="Booking form"
    contents={:writing}
    is_touched={@draft.is_touched()}
    submit_label="Take the print"
    refusal={@refusal?.message}
    warning={@warning}
    on.submit={save()}
    on.close={on.close()}
  >
    <div class="fields">
      <h2>
        if @draft.editing is none { "Book a suspect" } else { "Change an entry" }
      </h2>
      <label>"Name" <input autofocus autocomplete="off" value={edit @draft.name}/></label>
      <uploads.DropZone class="signed" on.files={add_files(value)}>
        <label>
          "Signed writing"
          <textarea
            value={edit @draft.signed}
            placeholder="Paste a few of your own emails, posts or diary entries, in English."
          ></textarea>
        </label>
        <Gauge
          measure={@signed_measure}
          goal={testable_words}
          advice={signed_advice(@signed_words, @signed_measure)}
        />
        <uploads.FileButton class="small" accept=".txt,.md,text/plain" on.files={add_files(value)}>
          <Icon name={icons.file_text}/>
          "Add a text file"
        </uploads.FileButton>
        for at, problem in @file_problems key at { <p class="problem" role="alert">{problem}</p> }
      </uploads.DropZone>
      if @draft.new_note is some(note) {
        <NoteField
          text={note}
          signed={@signed_words}
          has_focus={@draft.editing is not none}
          on.input={@draft.new_note = value}
        />
      } else {
        <div class="sealed">
          <Icon name={icons.mail}/>
          if @draft.sealed_note().is_empty() {
            "This round's note is yet to be written."
          } else if state.party.is_finished() {
            "The unsigned note has been played."
          } else {
            "The unsigned note is sealed."
          }
          <button type="button" class="small" on.click={@draft.new_note = ""}>
            "Write a new note"
          </button>
        </div>
      }
    </div>
    <figure class.blank={@signed_words.is_empty()}>
      <Fingerprint bends={@preview.bends} label="The print so far"/>
      <figcaption>"Your signed writing bends these ridges as you type."</figcaption>
    </figure>
  </FormDialog>
}

// The end of a sentence that warns of booking, changing or removing a guest.
pub fn effect_of_a_change() -> Text {
  if state.party.is_finished() {
    "begins round {state.party.round + 1}, which takes a new note from everyone."
  } else {
    "starts this round again, and loses its ballots, votes and points."
  }
}

pub view NewNote(start: NoteForm, on.close) {
  var draft: NoteForm = start
  var refusal: Refusal? = none

  // Another tab may have removed or renamed the author, and the note is then refused.
  live signed_words: List<Text> = match state.party.seat_of(@draft.author) {
    some(seat) => state.samples[seat].words
    none => []
  }

  task keep_typing {
    restart on @draft

    @refusal = none
    unfinished.keep_note(@draft)
  }

  fn save() {
    @refusal = state.hand_in_note(@draft.author, @draft.text)
    if @refusal is none { on.close() }
  }

  <FormDialog
    class="booking new-note"
    aria-label="New note"
    contents={:writing}
    is_touched={@draft.is_touched()}
    submit_label="Seal the note"
    refusal={@refusal?.message}
    on.submit={save()}
    on.close={on.close()}
  >
    <div class="fields">
      <h2>"{@draft.author}'s new note"</h2>
      <NoteField
        text={@draft.text}
        signed={@signed_words}
        has_focus={true}
        on.input={@draft.text = value}
      />
    </div>
  </FormDialog>
}

// `signed` has the words of its author's signed writing.
view NoteField(text: Str, signed: List<Text>, has_focus: Bool, on.input: Text) {
  live words = words_of(text)
  live measure = Writing.of(@words).measure()

  <label>
    "Unsigned note"
    <textarea
      autofocus={has_focus}
      value={text}
      on.input={on.input(value)}
      placeholder="Everyone else, look away! Write something new. Stuck? Explain where you were when the trifle vanished."
    ></textarea>
  </label>
  <Gauge
    measure={@measure}
    goal={passage_minimum.words}
    advice={note_advice(signed, @words, @measure)}
  />
}

view Gauge(measure: Measure, goal: Int, advice: Str) {
  <p class="gauge">
    <progress aria-hidden="true" max={goal} value={min(measure.words, goal)}></progress>
    "{describe(measure)}. {advice}"
  </p>
}

fn describe(measure: Measure) -> Text {
  if measure.repeats == 0 { return measure.words.with_noun("word", "words") }
  "{measure.words.with_noun("word counts", "words count")}, and {measure.repeats.with_commas()} words are repeats"
}

// Repeats don't count toward a minimum, but they do count toward the limit.
fn signed_advice(signed: [Text], measure: Measure) -> Text {
  if signed.size > max_words { return "That's {signed.size - max_words} too many." }
  if sample_minimum.shortfall(measure) is some(how) {
    return match how {
      :too_short =>
        "Add {sample_minimum.words - measure.words} more, or every verdict will be undecided."
      :too_few_little_words => "It has too few little words, so every verdict will be undecided. Add some ordinary English."
    }
  }

  if measure.words < testable_words {
    return "Add {testable_words - measure.words} more for a proper dry run."
  }

  "That's enough, and more is better."
}

fn note_advice(signed: [Text], note: [Text], measure: Measure) -> Text {
  if note.size > max_words { return "That's {note.size - max_words} too many." }
  if passage_minimum.shortfall(measure) is some(how) {
    return match how {
      :too_short => "Add {passage_minimum.words - measure.words} more, or its verdict will be undecided and it will earn you nothing."
      :too_few_little_words => "It has too few little words, so its verdict will be undecided and it will earn you nothing. Add some ordinary English."
    }
  }

  repeated = signed.size - without_echoes(signed, note).size
  if repeated > 0 {
    return "It repeats {repeated} words of your signed writing, which won't count toward your print."
  }

  "That's enough, and more is better."
}
