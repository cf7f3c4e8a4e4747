// The frame of every form: its dialog, its buttons, and the question before anything is thrown
// away.
import widgets/dialog

pub table Contents | question: Str                   | decline: Str {
  writing          | "Throw away what you've typed?" | "Keep writing"
  ballot           | "Throw away this ballot?"       | "Keep voting"
}

// Cancel and Escape ask first if the form `is_touched`. A `refusal` takes the `warning`'s place.
pub view FormDialog(
  contents: Contents,
  is_touched: Bool,
  submit_label: Str,
  refusal: Str?,
  warning: Text? = none,
  on.submit,
  on.close,
  children: view(),
  ...dialog,
) {
  action cancel() {
    skip if running

    if not is_touched or await confirm_throwing_away(contents) { await on.close() }
  }

  <dialog.AlertDialog class="form-dialog light" on.close={cancel()} ...>
    <form on.submit={on.submit()}>
      children()
      <footer>
        if refusal is some(reason) {
          <p class="problem" role="alert">{reason}</p>
        } else if warning is some(text) {
          <p>{text}</p>
        }
        <button type="button" on.click={cancel()}>"Cancel"</button>
        <button class="primary">{submit_label}</button>
      </footer>
    </form>
  </dialog.AlertDialog>
}

fn confirm_throwing_away(contents: Contents) -> Bool {
  await dialog.confirm(
    contents.question,
    accept: "Throw it away",
    decline: contents.decline,
    is_destructive: true,
  )
}
