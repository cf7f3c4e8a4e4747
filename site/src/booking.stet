// The forms in which a friend hands in their writing, and each later round's note.
import icons { Icon }
import uploads
import ./booking_form { BookingForm }
import ./change_warning { change_warning }
import ./fingerprint { Fingerprint }
import ./form_dialog { FormDialog }
import ./print { Print }
import ./refusals { Refusal }
import ./state
import ./unfinished { NoteForm }
import ./words { words_of }
import ./gauges { NoteGauge, SignedGauge }

// No text within the limit on words is likely to be this large.
const max_file_bytes = 200_000

pub view Booking(start: BookingForm, on.close) {
  var draft: BookingForm = start
  var has_tried = false
  var file_problems = List<Text>()

  live refusal: Refusal? = if @has_tried { state.party.refusal(@draft) } else { none }

  live warning: Text? = if state.party.has_begun() {
    change_warning("Any change", state.party)
  } else {
    none
  }

  live signed_words = words_of(@draft.signed)

  // Tracing a print takes too long to do at every key, so the preview waits for a pause.
  var preview = Print.of(@signed_words)

  task follow_typing {
    restart on @draft.signed

    await sleep(150ms)
    @preview = Print.of(@signed_words)
  }

  task keep_typing {
    restart on @draft

    unfinished.keep_form(@draft)
  }

  fn save() {
    @has_tried = true
    if state.book(@draft) is none { on.close() }
  }

  action add_files(files: List<File>) {
    queue if running

    @file_problems = []
    for file in files {
      if Files.size(file) > max_file_bytes {
        @file_problems.push("{Files.name(file)} is too long. Paste a part of it.")
      } else if await Files.read_text(file) is some(text) {
        signed = @draft.signed
        @draft.signed = if signed.is_blank() { text } else { "{signed}\n\n{text}" }
      } else {
        @file_problems.push("{Files.name(file)} isn't plain text. Copy the words from it instead.")
      }
    }
  }

  <FormDialog
    class="booking"
    aria-label="Booking form"
    contents={:writing}
    is_touched={@draft.is_touched()}
    submit_label="Take the print"
    refusal={@refusal?.message}
    warning={@warning}
    on.submit={save()}
    on.close={on.close()}
  >
    <div class="fields">
      <h2>
        if @draft.editing is none { "Book a suspect" } else { "Change an entry" }
      </h2>
      <label>"Name" <input autofocus autocomplete="off" value={edit @draft.name}/></label>
      <uploads.DropZone class="signed" on.files={add_files(value)}>
        <label>
          "Signed writing"
          <textarea
            value={edit @draft.signed}
            placeholder="Paste a few of your own emails, posts or diary entries, in English."
          ></textarea>
        </label>
        <SignedGauge signed={@signed_words}/>
        <uploads.FileButton class="small" accept=".txt,.md,text/plain" on.files={add_files(value)}>
          <Icon name={icons.file_text}/>
          "Add a text file"
        </uploads.FileButton>
        for at, problem in @file_problems key at { <p class="problem" role="alert">{problem}</p> }
      </uploads.DropZone>
      if @draft.new_note is some(note) {
        <NoteField
          text={note}
          signed={@signed_words}
          has_focus={@draft.editing is not none}
          on.input={@draft.new_note = value}
        />
      } else {
        <div class="sealed">
          <Icon name={icons.mail}/>
          if @draft.sealed_note().is_empty() {
            "This round's note is yet to be written."
          } else if state.party.is_finished() {
            "The unsigned note has been played."
          } else {
            "The unsigned note is sealed."
          }
          <button type="button" class="small" on.click={@draft.new_note = ""}>
            "Write a new note"
          </button>
        </div>
      }
    </div>
    <figure class.blank={@signed_words.is_empty()}>
      <Fingerprint bends={@preview.bends} label="The print so far"/>
      <figcaption>"Your signed writing bends these ridges as you type."</figcaption>
    </figure>
  </FormDialog>
}

pub view NewNote(start: NoteForm, on.close) {
  var draft: NoteForm = start
  var refusal: Refusal? = none

  // Another tab may have removed or renamed the author, and the note is then refused.
  live signed_words: List<Text> = match state.party.seat_of(@draft.author) {
    some(seat) => state.samples[seat].words
    none => []
  }

  task keep_typing {
    restart on @draft

    @refusal = none
    unfinished.keep_note(@draft)
  }

  fn save() {
    @refusal = state.hand_in_note(@draft.author, @draft.text)
    if @refusal is none { on.close() }
  }

  <FormDialog
    class="booking new-note"
    aria-label="New note"
    contents={:writing}
    is_touched={@draft.is_touched()}
    submit_label="Seal the note"
    refusal={@refusal?.message}
    on.submit={save()}
    on.close={on.close()}
  >
    <div class="fields">
      <h2>"{@draft.author}'s new note"</h2>
      <NoteField
        text={@draft.text}
        signed={@signed_words}
        has_focus={true}
        on.input={@draft.text = value}
      />
    </div>
  </FormDialog>
}

// `signed` has the words of its author's signed writing.
view NoteField(text: Str, signed: List<Text>, has_focus: Bool, on.input: Text) {
  live words = words_of(text)

  <label>
    "Unsigned note"
    <textarea
      autofocus={has_focus}
      value={text}
      on.input={on.input(value)}
      placeholder="Everyone else, look away! Write something new. Stuck? Explain where you were when the trifle vanished."
    ></textarea>
  </label>
  <NoteGauge signed={signed} note={@words}/>
}
