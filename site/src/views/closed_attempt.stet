// All that a closed attempt keeps. Its children go at the end of its heading.
import ../rules/attempt { Attempt }
import ../rules/attempt_wording
import ../rules/feature { Followup }
import ./marks { VerdictBadge }

pub view ClosedAttempt(
  ordinal: Int,
  attempt: Attempt,
  has_reasons: Bool = false,
  children: view() = view() {},
) {
  <div class="attempt">
    <div class="heading">
      <p>
        <strong>"Attempt {ordinal}"</strong>
        " · {attempt.closing.why.label} on {attempt.closing.date}"
        if attempt.set_aside is not none { " · " <strong>"Set aside"</strong> }
      </p>
      children()
    </div>
    for at, kept in attempt.results key at {
      <div class="kept">
        <VerdictBadge verdict={kept.finding.verdict()}/>
        <div>
          <p>{attempt_wording.line(attempt, kept)}</p>
          if has_reasons {
            <small class="muted">{attempt_wording.figures(attempt, kept).reason}</small>
          }
          if kept.followup != Followup {} { <p>{attempt_wording.followup_line(kept.followup)}</p> }
        </div>
      </div>
    }
    if not attempt.closing.remark.is_blank() { <p>"Remark: {attempt.closing.remark}"</p> }
    if attempt.set_aside is some(reason) { <p>"Reason for setting aside: {reason}"</p> }
  </div>
}
