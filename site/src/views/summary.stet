// Which part this is, and how its results stand.
import ../desk
import ../rules/report { with_verdict }
import ../rules/verdict { Verdict }
import ./marks { CopyBadge, VerdictIcon }

pub view Summary() {
  <div class="summary screen-only">
    <hgroup>
      <h1>{desk.inspection.part.title()}</h1>
      <p>{desk.inspection.part.identity()}</p>
    </hgroup>
    if desk.is_example { <span class="badge primary">"An example to try"</span> }
    if desk.inspection.copy_number is some(number) {
      <CopyBadge number={number}/>
    }
    <dl class="tally">
      for verdict in Verdict.all {
        count = with_verdict(desk.outcomes, verdict).size
        <div data-verdict={verdict} class.is-zero={count == 0}>
          <dt><VerdictIcon verdict={verdict}/>{verdict.label}</dt>
          <dd>"{count}"</dd>
        </div>
      }
    </dl>
  </div>
}
