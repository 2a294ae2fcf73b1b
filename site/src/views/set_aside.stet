// The button that sets a closed attempt aside, or takes that back, and the dialog that asks why.
import widgets/dialog
import ../desk
import ../rules/attempt { Attempt, Reason }

// `name` is the place's, and `at` counts its closed attempts from 0.
pub view SetAsideButton(name: Str, number: Int, place: Size, at: Size, attempt: Attempt) {
  var is_asking = false
  live is_aside = attempt.set_aside is not none
  live label = if @is_aside { "Take back setting aside" } else { "Set aside" }

  fn save(reason: Reason?) { desk.change(it => it.set_aside(number, place, at, reason)) }

  <button
    class="link"
    aria-label="{name}, attempt {at + 1}: {@label}"
    on.click={if @is_aside { save(none) } else { @is_asking = true }}
  >
    {@label}
  </button>
  if @is_asking {
    <ReasonForm
      ordinal={at + 1}
      attempt={attempt}
      on.give={save(value)}
      on.close={@is_asking = false}
    />
  }
}

view ReasonForm(ordinal: Int, attempt: Attempt, on.give: Reason, on.close) {
  var opened_with = attempt
  var typed = ""
  var advice = ""

  fn confirm() {
    if attempt != @opened_with {
      @advice = "Another tab has changed this attempt. Press Cancel, and look at it again."
      return
    }

    reason = Reason.of(@typed.trim()) else {
      @advice = "Say what was wrong with this measurement."
      return
    }

    on.give(reason)
    on.close()
  }

  <dialog.AlertDialog aria-label="Set an attempt aside" on.close={on.close()}>
    <form on.submit={confirm()} on.input={@advice = ""}>
      <h2>"Set attempt {ordinal} aside"</h2>
      <p>
        "This is for an attempt that was measured wrongly. It stays in the report with your reason, but its failures no longer stand."
      </p>
      <label>"Reason"<input autofocus autocomplete="off" value={edit @typed}/></label>
      if not @advice.is_empty() { <p class="alert danger" role="alert">{@advice}</p> }
      <footer>
        <button type="button" on.click={on.close()}>"Cancel"</button>
        <button class="primary">"Set it aside"</button>
      </footer>
    </form>
  </dialog.AlertDialog>
}
