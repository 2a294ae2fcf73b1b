// Picks the gauge for a reading, from those that measure in its unit.
import icons { Icon }
import ../desk
import ../rules/amount { Unit }
import ../rules/aspect { Side }
import ../rules/drafts { GaugeDraft }
import ../rules/filling { Filled }
import ../rules/gauge { gauge_in }
import ../rules/requirement { Place }
import ./gauge_form { GaugeForm }

table label(side: Side) -> Str {
  :size     => "Gauge"
  :position => "Position gauge"
}

pub view GaugeChoice(name: Str, unit: Unit, chosen: Text, place: Place, side: Side) {
  var is_adding = false
  var filled = Filled {}
  live gauges = desk.inspection.gauges
  live shown: Text = if gauge_in(unit, chosen, @gauges) is none { "" } else { chosen }
  live list_id: HtmlName = "gauge-{side.name}-{place.index}"

  fn choose(id: Str) {
    desk.change(
      it => @filled = it.choose_gauge(place.number, place.index, side, id, earlier: @filled)
    )
    settle_if_left()
  }

  // A list keeps the page's focus through a look at another window, though it gets a blur.
  fn settle_if_left() {
    if not Window.find("#{@list_id}", "id").any(((_, has_focus)) => has_focus) {
      @filled = Filled {}
    }
  }

  if @gauges.any((_, gauge) => gauge.unit == unit) {
    <label class="whole">
      {label(side)}
      <select
        id={@list_id}
        aria-label="{name}: {label(side)}"
        value={@shown}
        on.change={choose(value)}
        on.blur={settle_if_left()}
      >
        <option value="">"Choose a gauge…"</option>
        for id, gauge in @gauges if gauge.unit == unit {
          <option value={id}>{gauge.label_with_uncertainty()}</option>
        }
      </select>
    </label>
  } else {
    <button class="whole" on.click={@is_adding = true}>
      <Icon name={icons.plus}/>"Add a gauge ({unit.label})"
    </button>
  }
  if @is_adding {
    <GaugeForm start={GaugeDraft { unit }} on.saved={choose(value)} on.close={@is_adding = false}/>
  }
}
