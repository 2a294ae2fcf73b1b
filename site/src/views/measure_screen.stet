// The form for one requirement, with a section for each place that it covers.
import icons { Icon }
import ../desk
import ../navigation
import ../rules/clearing { places_to_clear }
import ../rules/report { outcomes_of, overall }
import ../rules/requirement { Requirement }
import ./feature_section { FeatureSection, focus_place }
import ./marks { Balloon, Callout }
import ./requirement_form { ChangeRequirementForm }
import ./requirement_list { RequirementList }

pub view MeasureScreen() {
  if navigation.requirement is some(requirement) {
    <div class="measure">
      <aside class="panel" aria-label="Requirement to measure">
        <RequirementList current={Int(requirement.number)} on.pick={navigation.measure(value)}/>
      </aside>
      <Sheet key={requirement.number} requirement={requirement}/>
    </div>
  } else {
    <div class="panel empty">
      <p>"There's nothing to measure yet."</p>
      <button on.click={navigation.show(:requirements)}>"Enter the requirements"</button>
    </div>
  }
}

view Sheet(requirement: Requirement) {
  live outcomes = outcomes_of(requirement, desk.inspection.gauges)
  live entered = @outcomes.count(it => it.check.finding is not :missing(_))

  <article class="sheet">
    <header>
      <Balloon number={requirement.number} verdict={overall(@outcomes)}/>
      <hgroup>
        <h2 id="measuring" tabindex="-1">{requirement.title}</h2>
        <p><Callout demand={requirement.demand} places={requirement.features.size}/></p>
        if not requirement.location.is_empty() { <p>"On the drawing: {requirement.location}"</p> }
      </hgroup>
      <p class="progress muted">"{@entered} of {@outcomes.size.with_noun("result")} entered"</p>
      <ClearButton requirement={requirement}/>
      <EditButton requirement={requirement}/>
    </header>
    for index, feature in requirement.features key index {
      <FeatureSection
        place={requirement.place(index)}
        demand={requirement.demand}
        feature={feature}
      />
    }
    <NextButton after={requirement.number}/>
  </article>
}

view ClearButton(requirement: Requirement) {
  live places = places_to_clear(requirement)

  fn clear() {
    number = requirement.number
    question = "Clear requirement {number}, {requirement.title}?"
    var detail =
      "{@places.with_noun("place has", "places have")} something to clear. This can't be undone."
    if requirement.features.any(it => not it.attempts.is_empty()) {
      detail += " Closed attempts stay, and so does any failure that stands from one."
    }

    if not await desk.confirm_loss(question, detail, "Clear them", decline: "Keep") { return }
    desk.change(it => it.clear(number))
    focus_place(0, :after_clearing)
  }

  if @places > 0 {
    <button on.click={await clear()}><Icon name={icons.eraser}/>"Clear"</button>
  }
}

view EditButton(requirement: Requirement) {
  var is_editing = false

  <button on.click={@is_editing = true}><Icon name={icons.pencil}/>"Edit"</button>
  if @is_editing {
    <ChangeRequirementForm
      key={requirement.number}
      requirement={requirement}
      on.close={@is_editing = false}
    />
  }
}

view NextButton(after: Int) {
  if desk.inspection.requirements.first_where(it => it.number > after) is some(next) {
    <button class="next primary enter-stop" on.click={navigation.measure(next.number)}>
      "Next requirement"<Icon name={icons.arrow_right}/>
    </button>
  } else {
    <button class="next primary enter-stop" on.click={navigation.show(:report)}>
      "See the report"<Icon name={icons.arrow_right}/>
    </button>
  }
}
