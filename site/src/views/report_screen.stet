// The report, laid out as the sheet of paper that it prints as.
import icons { Icon }
import ../desk
import ../drawing
import ../rules/inspection { Part }
import ../rules/report { histories, overall, with_verdict }
import ../rules/verdict { Verdict }
import ../rules/wording
import ../transfer
import ./drawing_panel { BalloonedDrawing }
import ./earlier_attempts { EarlierAttempts }
import ./failure_section { FailureSection }
import ./marks { VerdictIcon }
import ./outcome_table { OutcomeTable }

pub view ReportScreen() {
  live verdict = overall(desk.outcomes)
  live failures = with_verdict(desk.outcomes, :failed)
  live earlier = histories(desk.inspection)
  live reworked = @earlier.count(it => it.was_reworked())

  <div class="tools row screen-only">
    <button on.click={transfer.download_results()}>
      <Icon name={icons.download}/>"Download CSV"
    </button>
    <button class="primary" on.click={Window.print()}>
      <Icon name={icons.printer}/>"Print or save as PDF"
    </button>
  </div>
  <article class="report panel">
    <h2>"First Part Inspection Report"</h2>
    <Identity part={desk.inspection.part}/>
    <div class="conclusion" data-verdict={@verdict}>
      <VerdictIcon verdict={@verdict}/>
      <div>
        <strong>{wording.conclusion(@verdict)}</strong>
        <p>{wording.grounds(desk.outcomes)}</p>
        if @reworked > 0 {
          <p>"{@reworked.with_noun("place was", "places were")} reworked."</p>
        }
      </div>
    </div>
    if not @failures.is_empty() { <h3>"Failures ({@failures.size})"</h3> }
    for at, failure in @failures
        key (failure.place.number, failure.place.index, failure.check.aspect) {
      <FailureSection ordinal={at + 1} failure={failure}/>
    }
    <Group title="Too close to call" verdict={:too_close}/>
    <Group title="Not measured" verdict={:open}/>
    <Group title="Passes" verdict={:passed}/>
    if not @earlier.is_empty() { <h3>"Earlier attempts"</h3> }
    for history in @earlier key (history.place.number, history.place.index) {
      <EarlierAttempts history={history}/>
    }
    if drawing.has_picture {
      <h3>"Drawing"</h3>
      <BalloonedDrawing/>
    }
    <div class="signatures">
      <p>"Inspected by, and date"</p>
      <p>"Reviewed by, and date"</p>
    </div>
  </article>
}

view Identity(part: Part) {
  <dl class="identity">
    <Fact label="Part name" text={part.name}/>
    <Fact label="Part number" text={part.number}/>
    <Fact label="Revision" text={part.revision}/>
    <Fact label="Serial number" text={part.serial}/>
    <Fact label="Inspector" text={part.inspector}/>
    <Fact label="Date" text={part.date.map(date => "{date}") else ""}/>
  </dl>
}

view Fact(label: Str, text: Str) {
  <div>
    <dt>{label}</dt>
    <dd>
      if text.is_blank() { <em class="muted">"Not given"</em> } else { {text} }
    </dd>
  </div>
}

view Group(title: Str, verdict: Verdict) {
  live outcomes = with_verdict(desk.outcomes, verdict)

  if not @outcomes.is_empty() {
    <h3>"{title} ({@outcomes.size})"</h3>
    <div class="group-{verdict.name}">
      <OutcomeTable label={title} verdict={verdict} outcomes={@outcomes}/>
    </div>
  }
}
