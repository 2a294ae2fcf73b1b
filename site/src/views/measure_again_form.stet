// The dialog that closes a place's current attempt, and opens the next.
import locale
import time
import widgets/dialog
import ../desk
import ../navigation
import ../rules/attempt { Closing, Why, hindrances }
import ../rules/demand { Demand }
import ../rules/feature { Feature }
import ../rules/wording

table meaning(why: Why) -> Str {
  :reworked  => "The part was changed."
  :rechecked => "The part wasn't changed, so any failure still stands."
}

pub view MeasureAgainForm(
  number: Int,
  place: Size,
  name: Text,
  demand: Demand,
  feature: Feature,
  on.close,
) {
  // All that decides which attempt is closed, and what it keeps.
  live shown = (copy name, copy demand, copy feature, copy desk.inspection.gauges)
  var opened_with = @shown
  var why: Why? = none
  var remark = ""
  var advice = ""

  fn confirm() {
    if @shown != @opened_with {
      @advice = "Another tab has changed this place or a gauge. Press Cancel, and look at it again."
      return
    }

    chosen = @why else {
      @advice = "Say whether the part was reworked, or is only being rechecked."
      return
    }

    unjudged = hindrances(demand, feature, desk.inspection.gauges, chosen)
    if not unjudged.is_empty() {
      @advice = wording.recheck_refusal(unjudged)
      return
    }

    now = Clock.now()
    date = locale.local_date(now) else time.date(now)
    closing = Closing { why: chosen, remark: @remark.trim(), date }
    desk.change(it => it.measure_again(number, place, closing))
    on.close()

    // A note's first control is "Conforms", which an Enter too many would press.
    start = if demand is :note { ".current" } else { ".fields input" }
    navigation.focus_reading("#place-{place} {start}", 0)
  }

  <dialog.AlertDialog aria-label="Measure again" on.close={on.close()}>
    <form on.submit={confirm()} on.input={@advice = ""}>
      <h2>"Measure again: {name}"</h2>
      <p>
        "Attempt {feature.current_attempt()} will be closed and kept as it is, and the next one starts blank. This can't be undone."
      </p>
      <fieldset>
        <legend>"Why is it being measured again?"</legend>
        for choice in Why.all {
          <label>
            <input
              type="radio"
              name="why"
              aria-label={choice.label}
              aria-describedby="meaning-{choice.name}"
              checked={@why == some(choice)}
              on.change={@why = choice}
            />
            <span>
              <strong>"{choice.label}. "</strong>
              <span id="meaning-{choice.name}">{meaning(choice)}</span>
            </span>
          </label>
        }
      </fieldset>
      <label>"Remark"<input autocomplete="off" placeholder="Optional" value={edit @remark}/></label>
      if not @advice.is_empty() { <p class="alert danger" role="alert">{@advice}</p> }
      <footer>
        <button type="button" on.click={on.close()}>"Cancel"</button>
        <button class="primary">"Close this attempt"</button>
      </footer>
    </form>
  </dialog.AlertDialog>
}
