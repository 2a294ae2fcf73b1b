// Picks the gauge for a reading, from those that measure in its unit.
import icons { Icon }
import ../desk
import ../rules/amount { Unit }
import ../rules/drafts { GaugeDraft }
import ./gauge_form { GaugeForm }

pub view GaugeChoice(name: Str, label: Str, unit: Unit, chosen: Text, on.choose: Text) {
  var is_adding = false
  live gauges = desk.inspection.gauges
  live shown: Text = if @gauges.get(chosen)?.unit == some(unit) { chosen } else { "" }

  if @gauges.any((_, gauge) => gauge.unit == unit) {
    <label class="whole">
      {label}
      <select aria-label="{name}: {label}" value={@shown} on.change={on.choose(value)}>
        <option value="">"Choose a gauge…"</option>
        for id, gauge in @gauges if gauge.unit == unit {
          <option value={id}>{gauge.label_with_uncertainty()}</option>
        }
      </select>
    </label>
  } else {
    <button class="whole" on.click={@is_adding = true}>
      <Icon name={icons.plus}/>"Add a gauge ({unit.label})"
    </button>
  }
  if @is_adding {
    <GaugeForm
      start={GaugeDraft { unit }}
      on.saved={on.choose(value)}
      on.close={@is_adding = false}
    />
  }
}
