// One failure in the report, with all that an engineer needs to decide what to do about it.
import ../desk
import ../rules/feature { Disposition, Entry, Followup }
import ../rules/finding { Finding }
import ../rules/report { Outcome }
import ../rules/wording
import ./feature_section { go_to_place }
import ./marks { Callout }
import ./plots { Plot }

pub view FailureSection(ordinal: Int, failure: Outcome) {
  // A failure that stands is shown with the figures of the attempt that found it.
  live finding = failure.check.standing?.finding else failure.check.finding
  Outcome { place, check, attempt, followup } = failure

  <section class="failure" data-verdict="failed">
    <header>
      <h4>"Failure {ordinal}: {wording.subject(place, check.aspect)}"</h4>
      <button class="link" on.click={go_to_place(place.number, place.index)}>
        "No. {wording.reference(place)}"
      </button>
    </header>
    <div class="evidence">
      <dl>
        if desk.inspection.requirement(place.number) is some(requirement) {
          <dt>"Drawing"</dt>
          <dd><Callout demand={requirement.demand} places={place.count}/></dd>
          if not requirement.location.is_empty() {
            <dt>"Sheet and zone"</dt>
            <dd>{requirement.location}</dd>
          }
        }
        <dt>"Allowed"</dt>
        <dd>{wording.allowed(@finding)}</dd>
        <dt>
          if check.standing is some(it) { "Found in attempt {it.attempt}" } else { "Found" }
        </dt>
        <dd class="found">{wording.measured(@finding)}</dd>
        <dt>"Checked with"</dt>
        <dd>{wording.checked_with(@finding)}</dd>
        <dt>"Why it fails"</dt>
        <dd>
          if check.standing is some(it) { "{wording.standing_reason(it)} " }
          {wording.reason_in_full(@finding)}
        </dd>
        if check.standing is not none {
          <dt>"Attempt {attempt} (current)"</dt>
          <dd><CurrentFinding finding={check.finding}/></dd>
        }
      </dl>
      <Plot finding={@finding}/>
    </div>
    <FollowupFields ordinal={ordinal} failure={failure}/>
    <PrintedFollowup followup={followup}/>
  </section>
}

view CurrentFinding(finding: Finding) {
  "{wording.on_its_own(finding)} "
  if finding is not :missing(_) {
    "Found {wording.comparison(finding)}, with {wording.checked_with(finding)}. "
  }
  {wording.reason_in_full(finding)}
}

view FollowupFields(ordinal: Int, failure: Outcome) {
  live followup = failure.followup

  fn save(changed: Followup) {
    entry = Entry.followup(failure.check.aspect.side, changed)
    desk.change(it => it.enter(failure.place.number, failure.place.index, entry))
  }

  <div class="followup screen-only">
    <label>
      "Nonconformance no."
      <input
        aria-label="Failure {ordinal}: Nonconformance no."
        value={@followup.record_number}
        on.input={save(Followup { ..@followup, record_number: value })}
      />
    </label>
    <label>
      "Disposition"
      <select
        aria-label="Failure {ordinal}: Disposition"
        value={@followup.disposition}
        on.change={save(Followup { ..@followup, disposition: value })}
      >
        for choice in Disposition.all { <option value={choice.name}>{choice.label}</option> }
      </select>
    </label>
    <label class="remarks">
      "Cause and action"
      <textarea
        rows="1"
        aria-label="Failure {ordinal}: Cause and action"
        value={@followup.remarks}
        on.input={save(Followup { ..@followup, remarks: value })}
      ></textarea>
    </label>
  </div>
}

// On paper, a field would cut off what doesn't fit in it.
view PrintedFollowup(followup: Followup) {
  <dl class="printed">
    <dt>"Nonconformance no."</dt>
    <dd>{followup.record_number}</dd>
    <dt>"Disposition"</dt>
    <dd>{followup.disposition.label}</dd>
    <dt>"Cause and action"</dt>
    <dd>{followup.remarks}</dd>
  </dl>
}
