// What the dialogs that have a form share: their frame, their advice and their check on other tabs.
import calls
import widgets/dialog
import ../rules/drafts { Mistake }

// If `submit` fails, its advice shows until the next input. Otherwise it closes the dialog itself,
// unless it has asked a question and been told no.
pub view FormDialog(
  label: Str,
  title: Str,
  submit_label: Str = "Save",
  submit: later fn() fails Mistake | calls.CallError,
  on.close,
  children: view(),
  other_button: view() = view() {},
) {
  var advice = ""

  fn try_to_submit() {
    await submit() catch Mistake(mistake) { @advice = mistake.advice }
  }

  <dialog.AlertDialog aria-label={label} on.close={on.close()}>
    <form on.submit={await try_to_submit()} on.input={@advice = ""}>
      <h2>{title}</h2>
      children()
      if not @advice.is_empty() { <p class="alert danger" role="alert">{@advice}</p> }
      <footer>
        other_button()
        <button type="button" on.click={on.close()}>"Cancel"</button>
        <button class="primary">{submit_label}</button>
      </footer>
    </form>
  </dialog.AlertDialog>
}

pub view RemoveButton(...button) {
  <button type="button" class="ghost danger apart" ...>"Remove"</button>
}

// Remembers what a form was about when it opened. The form is modal, so only another tab can change
// that. Pass just what the form depends on, so that other changes don't stop it from saving.
pub helper since_opened<T: Copy + Equal + Owned>(subject: T, advice: Str) {
  var opened_with = subject

  pub fn refuse_if_changed() {
    if subject != @opened_with { fail Mistake { advice } }
  }
}
