import ../desk
import ../rules/report { outcomes_of, overall }
import ../rules/requirement { Requirement }
import ./marks { Balloon, Callout, VerdictIcon }

pub view RequirementList(current: Int? = none, on.pick: Int) {
  <ol class="requirements" aria-label="Requirements">
    for requirement in desk.inspection.requirements {
      <li>
        <Row
          requirement={requirement}
          aria-current={if current == some(Int(requirement.number)) { "true" }}
          on.click={on.pick(requirement.number)}
        />
      </li>
    }
  </ol>
}

view Row(requirement: Requirement, ...button) {
  live verdict = overall(outcomes_of(requirement, desk.inspection.gauges))

  <button class="plain" ...>
    <Balloon number={requirement.number} verdict={@verdict}/>
    <span class="words">
      <strong>{requirement.title}</strong>
      <small><Callout demand={requirement.demand} places={requirement.features.size}/></small>
    </span>
    <span class="standing" data-verdict={@verdict}>
      <VerdictIcon verdict={@verdict}/>
      <span class="sr-only">{@verdict.label}</span>
    </span>
  </button>
}
