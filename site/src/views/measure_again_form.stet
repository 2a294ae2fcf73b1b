// The dialog that closes a place's current attempt, and opens the next.
import locale
import time
import ../desk
import ../rules/attempt { Closing, Why, hindrances }
import ../rules/demand { Demand }
import ../rules/drafts { Mistake }
import ../rules/feature { Feature }
import ../rules/requirement { Place }
import ../rules/wording
import ./form_dialog { FormDialog, since_opened }

table meaning(why: Why) -> Str {
  :reworked  => "The part was changed."
  :rechecked => "The part wasn't changed, so any failure still stands."
}

pub view MeasureAgainForm(
  place: Place,
  demand: Demand,
  feature: Feature,
  on.new_attempt,
  on.close,
) {
  var why: Why? = none
  var remark = ""
  live name = wording.place_name(place, demand is :hole(_))

  // This is all that decides which attempt is closed, and what it keeps.
  live watch = since_opened(
    (copy @name, copy demand, copy feature, copy desk.inspection.gauges),
    "Another tab has changed this place or a gauge. Press Cancel, and look at it again.",
  )

  fn confirm() {
    @watch.refuse_if_changed()
    chosen = @why
      else fail Mistake { advice: "Say whether the part was reworked, or is only being rechecked." }
    unjudged = hindrances(demand, feature, desk.inspection.gauges, chosen)
    if not unjudged.is_empty() { fail Mistake { advice: wording.recheck_refusal(unjudged) } }

    now = Clock.now()
    date = locale.local_date(now) else time.date(now)
    closing = Closing { why: chosen, remark: @remark.trim(), date }
    desk.change(it => it.measure_again(place.number, place.index, closing))
    on.close()
    on.new_attempt()
  }

  <FormDialog
    label="Measure again"
    title="Measure again: {@name}"
    submit_label="Close this attempt"
    submit={confirm}
    on.close={on.close()}
  >
    <p>
      "Attempt {feature.current_attempt()} will be closed and kept as it is, and the next one starts blank. This can't be undone."
    </p>
    <fieldset>
      <legend>"Why is it being measured again?"</legend>
      for choice in Why.all {
        <label>
          <input
            type="radio"
            name="why"
            aria-label={choice.label}
            aria-describedby="meaning-{choice.name}"
            checked={@why == some(choice)}
            on.change={@why = choice}
          />
          <span>
            <strong>"{choice.label}. "</strong>
            <span id="meaning-{choice.name}">{meaning(choice)}</span>
          </span>
        </label>
      }
    </fieldset>
    <label>"Remark"<input autocomplete="off" placeholder="Optional" value={edit @remark}/></label>
  </FormDialog>
}
