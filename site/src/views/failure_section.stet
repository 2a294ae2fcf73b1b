// One failure in the report, with all that an engineer needs to decide what to do about it.
import ../desk
import ../navigation
import ../rules/report { Outcome }
import ../rules/wording
import ./marks { Callout }
import ./plots { Plot }

pub view FailureSection(ordinal: Int, failure: Outcome) {
  <section class="failure" data-verdict="failed">
    <header>
      <h4>"Failure {ordinal}: {wording.subject(failure)}"</h4>
      <button class="link" on.click={navigation.measure_place(failure.number, failure.place)}>
        "No. {wording.reference(failure)}"
      </button>
    </header>
    <div class="evidence">
      <dl>
        if desk.inspection.requirement(failure.number) is some(requirement) {
          <dt>"Drawing"</dt>
          <dd><Callout demand={requirement.demand} places={failure.places}/></dd>
          if not requirement.location.is_empty() {
            <dt>"Sheet and zone"</dt>
            <dd>{requirement.location}</dd>
          }
        }
        <dt>"Allowed"</dt>
        <dd>{wording.allowed(failure.finding)}</dd>
        <dt>"Found"</dt>
        <dd class="found">{wording.measured(failure.finding)}</dd>
        <dt>"Checked with"</dt>
        <dd>{wording.checked_with(failure.finding)}</dd>
        <dt>"Why it fails"</dt>
        <dd>{wording.reason(failure.finding)}</dd>
      </dl>
      <Plot finding={failure.finding}/>
    </div>
  </section>
}
