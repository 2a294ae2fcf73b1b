// The button that sets a closed attempt aside, or takes that back, and the dialog that asks why.
import ../desk
import ../rules/attempt { Attempt, Reason }
import ../rules/drafts { Mistake }
import ../rules/requirement { Place }
import ./form_dialog { FormDialog, since_opened }

// `name` is the place's, and `at` counts its closed attempts from 0.
pub view SetAsideButton(name: Str, place: Place, at: Size, attempt: Attempt) {
  var is_asking = false
  live is_aside = attempt.set_aside is not none
  live label = if @is_aside { "Take back setting aside" } else { "Set aside" }

  fn save(reason: Reason?) {
    desk.change(it => it.set_aside(place.number, place.index, at, reason))
  }

  <button
    class="link"
    aria-label="{name}, attempt {at + 1}: {@label}"
    on.click={if @is_aside { save(none) } else { @is_asking = true }}
  >
    {@label}
  </button>
  if @is_asking {
    <ReasonForm
      ordinal={at + 1}
      attempt={attempt}
      on.give={save(value)}
      on.close={@is_asking = false}
    />
  }
}

view ReasonForm(ordinal: Int, attempt: Attempt, on.give: Reason, on.close) {
  var typed = ""

  // Another tab may go on with the current attempt, so this is only the closed one.
  live watch = since_opened(
    attempt,
    "Another tab has changed this attempt. Press Cancel, and look at it again.",
  )

  fn confirm() {
    @watch.refuse_if_changed()
    reason = Reason.of(@typed.trim())
      else fail Mistake { advice: "Say what was wrong with this measurement." }
    on.give(reason)
    on.close()
  }

  <FormDialog
    label="Set an attempt aside"
    title="Set attempt {ordinal} aside"
    submit_label="Set it aside"
    submit={confirm}
    on.close={on.close()}
  >
    <p>
      "This is for an attempt that was measured wrongly. It stays in the report with your reason, but its failures no longer stand."
    </p>
    <label>"Reason"<input autofocus autocomplete="off" value={edit @typed}/></label>
  </FormDialog>
}
