// The small marks that the screens share: verdicts, recovered copies, balloons and callouts.
import icons { Icon }
import ../rules/demand { Demand, Hole }
import ../rules/verdict { Verdict }
import ../rules/wording

// Each verdict has its own shape, so that none depends on color.
pub view VerdictIcon(verdict: Verdict) {
  match verdict {
    :passed => <Icon name={icons.check}/>
    :too_close => <Icon name={icons.triangle_alert}/>
    :failed => <Icon name={icons.x}/>
    :open => <Icon name={icons.circle_dashed}/>
  }
}

pub view VerdictBadge(verdict: Verdict) {
  <span class="verdict" data-verdict={verdict}>
    <VerdictIcon verdict={verdict}/>{verdict.label}
  </span>
}

pub view CopyBadge(number: Int) {
  <span class="badge warning">{wording.copy_label(number)}</span>
}

pub view Balloon(number: Int, verdict: Verdict) {
  <span class="balloon" data-verdict={verdict}>"{number}"</span>
}

pub view Callout(demand: Demand, places: Int = 1) {
  <span class="callout">
    if places > 1 { <span>"{places}X "</span> }
    match demand {
      :dimension(it) => <span>{it.tolerance.callout_with_unit(it.unit)}</span>
      :hole(hole) => {
        <span>"{hole.tolerance().callout_with_unit(hole.unit)} "</span>
        <ControlFrame hole={hole}/>
      }
      :note => <span>"Drawing note"</span>
    }
  </span>
}

view ControlFrame(hole: Hole) {
  <span class="control-frame">
    <svg viewBox="0 0 20 20" role="img" aria-label="Position">
      <circle cx="10" cy="10" r="4.5"/>
      <path d="M10 2.5v15M2.5 10h15"/>
    </svg>
    <span>
      "Ø{hole.unit.digits(hole.zone.diameter)}"
      if hole.zone.modifier == :at_maximum_material {
        <abbr title="At maximum material condition">"M"</abbr>
      }
    </span>
  </span>
}
