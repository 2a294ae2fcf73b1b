// Where in the page the inspector is.
import browser
import ./desk
import ./rules/requirement { Requirement }

pub table Screen | label: Str {
  requirements   | "Requirements"
  gauges         | "Gauges"
  measure        | "Measure"
  report         | "Report"
}

pub var screen = Screen.requirements
var chosen_number = 0

// The requirement to measure. If the chosen one has gone, it's the first.
pub live requirement: Requirement? = match desk.inspection.requirement(@chosen_number) {
  some(chosen) => chosen
  none => desk.inspection.requirements.first()
}

pub fn show(next: Screen) { @screen = next }

pub fn measure(number: Int) {
  (@screen, @chosen_number) = (:measure, number)
  Window.focus("measuring")
}

pub fn measure_place(number: Int, place: Int) {
  (@screen, @chosen_number) = (:measure, number)
  focus_reading("#place-{place} input", 0)
}

// Selects what's in the field, as Tab does, so that a new reading isn't added to the old.
pub action focus_reading(selector: Text, index: Int) {
  restart if running

  Window.focus_match(selector, index)
  await next_draw()
  if document.active_element?.as<HTMLInputElement>() is some(field) { field.select() }
}
