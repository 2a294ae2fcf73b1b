// The fields for one feature, the verdict on what's in them, and where the focus goes among them.
import browser
import icons { Icon }
import ../desk
import ../navigation
import ../rules/amount { Unit, read_amount }
import ../rules/attempt { can_measure_again }
import ../rules/demand { Demand }
import ../rules/feature { Answer, Entry, Feature }
import ../rules/finding { Check, checks }
import ../rules/requirement { Place }
import ../rules/wording
import ./closed_attempt { ClosedAttempt }
import ./gauge_choice { GaugeChoice }
import ./marks { VerdictBadge }
import ./measure_again_form { MeasureAgainForm }
import ./plots { Plot }
import ./set_aside { SetAsideButton }

pub view FeatureSection(place: Place, demand: Demand, feature: Feature) {
  var is_closing = false
  live name = "{demand.noun()} {place.index + 1}"

  fn enter(entry: Entry) {
    desk.change(it => it.enter(place.number, place.index, entry))
  }

  <section class="feature panel" id="place-{place.index}" aria-label={@name}>
    if place.count > 1 { <h3>"{@name} of {place.count}"</h3> }
    for at, attempt in feature.attempts key at {
      <ClosedAttempt ordinal={at + 1} attempt={attempt}>
        <SetAsideButton name={@name} place={place} at={at} attempt={attempt}/>
      </ClosedAttempt>
    }
    if not feature.attempts.is_empty() {
      <h4 class="current" tabindex="-1">"Attempt {feature.current_attempt()} (current)"</h4>
    }
    for check in checks(demand, feature, desk.inspection.gauges) key check.aspect {
      <div class="check" data-verdict={check.verdict()}>
        <div class="fields">
          if demand.unit() is some(unit) {
            <Readings
              name={@name}
              unit={unit}
              check={check}
              feature={feature}
              on.enter={enter(value)}
            />
            <GaugeChoice
              name={@name}
              unit={unit}
              chosen={feature.gauge(check.aspect.side)}
              place={place}
              side={check.aspect.side}
            />
          } else {
            <NoteFields name={@name} feature={feature} on.enter={enter(value)}/>
          }
        </div>
        <Judgment check={check}/>
        <Plot finding={check.finding}/>
      </div>
    }
    if can_measure_again(demand, feature, desk.inspection.gauges) {
      <footer>
        <button class="small" aria-label="{@name}: Measure again" on.click={@is_closing = true}>
          <Icon name={icons.repeat}/>"Measure again"
        </button>
      </footer>
    }
  </section>
  if @is_closing {
    <MeasureAgainForm
      place={place}
      demand={demand}
      feature={feature}
      on.new_attempt={focus_place(place.index, :after_closing)}
      on.close={@is_closing = false}
    />
  }
}

view Judgment(check: Check) {
  Check { aspect, finding, standing } = check

  <div class="judgment">
    <p class="headline">
      <span role="status"><VerdictBadge verdict={check.verdict()}/></span>
      if finding is :position(_) {
        <strong>"Position {wording.measured(finding)}, of {wording.allowed(finding)}"</strong>
      }
    </p>
    if standing is some(it) { <p class="stands">{wording.standing_reason(it)}</p> }
    <p class="reason">
      if standing is not none { "{wording.on_its_own(finding)} " }
      if aspect == :position and finding is :missing(:reading) {
        "Enter how far the hole's center is from its true position, in both X and Y."
      } else {
        {wording.reason(finding)}
      }
    </p>
  </div>
}

view Readings(name: Str, unit: Unit, check: Check, feature: Feature, on.enter: Entry) {
  match check.aspect.side {
    :size => <Reading
      name={name}
      label={if check.aspect == :size { "Diameter" } else { "Reading" }}
      unit={unit}
      typed={feature.size}
      is_refused={check.finding is :missing(:negative)}
      on.type={on.enter(:size(value))}
    />
    :position => {
      <Reading
        name={name}
        label="X offset"
        unit={unit}
        typed={feature.offset_x}
        on.type={on.enter(:offset_x(value))}
      />
      <Reading
        name={name}
        label="Y offset"
        unit={unit}
        typed={feature.offset_y}
        on.type={on.enter(:offset_y(value))}
      />
    }
  }
}

view Reading(
  name: Str,
  label: Str,
  unit: Unit,
  typed: Text,
  is_refused: Bool = false,
  on.type: Text,
) {
  live is_unreadable = not typed.is_blank() and read_amount(typed) is none

  <label>
    {label}
    <span class="input">
      // There's no inputmode, since some phones' number pads have no minus sign or point.
      <input
        class="enter-stop"
        aria-label="{name}: {label}"
        aria-invalid={if @is_unreadable or is_refused { "true" }}
        autocomplete="off"
        value={typed}
        on.input={on.type(value)}
        on.keydown.enter.prevent={focus_next_reading()}
      />
      <span class="muted">{unit.suffix.trim()}</span>
    </span>
  </label>
}

view NoteFields(name: Str, feature: Feature, on.enter: Entry) {
  <div class="segmented whole" role="group" aria-label="{name}: Answer" tabindex="-1">
    for answer in Answer.all {
      is_chosen = feature.answer == some(answer)
      <button
        aria-label="{name}: {answer.label}"
        aria-pressed={is_chosen}
        on.click={on.enter(:answer(if is_chosen { none } else { answer }))}
      >
        {answer.label}
      </button>
    }
  </div>
  <label class="whole">
    "Checked with"
    <input
      aria-label="{name}: Checked with"
      placeholder="Visual, plug gauge, certificate…"
      value={feature.method}
      on.input={on.enter(:method(value))}
    />
  </label>
}

// Why the focus is sent to a place.
pub type Arrival = from_report | after_closing | after_clearing

// A note has no reading to start at, and an Enter too many would press its first control, which is
// "Conforms". So the focus goes to something that Enter doesn't press.
table start_of_note(arrival: Arrival) -> Str {
  :from_report    => ".fields input"
  :after_closing  => ".current"
  :after_clearing => ".fields [role=group]"
}

// Puts the focus on the first reading at one of the places of the requirement that's showing.
pub fn focus_place(index: Int, arrival: Arrival) {
  is_note = navigation.requirement?.demand is some(:note)
  focus_field("#place-{index} {if is_note { start_of_note(arrival) } else { ".fields input" }}", 0)
}

// Follows a link in the report.
pub fn go_to_place(number: Int, index: Int) {
  navigation.show_requirement(number)
  focus_place(index, :from_report)
}

// Digital gauges type a reading and then Enter, so Enter goes straight to the next reading.
fn focus_next_reading() {
  stops = Window.find(".enter-stop", "")
  at = stops.find_where(((_, has_focus)) => has_focus) else return
  if at + 1 < stops.size { focus_field(".enter-stop", at + 1) }
}

// Selects what's in the field, as Tab does, so that a new reading isn't added to the old.
action focus_field(selector: Text, index: Int) {
  restart if running

  Window.focus_match(selector, index)
  await next_draw()
  if document.active_element?.as<HTMLInputElement>() is some(field) { field.select() }
}
