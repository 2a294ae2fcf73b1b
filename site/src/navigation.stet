// Where in the page the inspector is.
import ./desk
import ./rules/requirement { Requirement }

pub table Screen | label: Str {
  requirements   | "Requirements"
  gauges         | "Gauges"
  measure        | "Measure"
  report         | "Report"
}

pub var screen = Screen.requirements
var chosen_number = 0

// The requirement to measure. If the chosen one has gone, it's the first.
pub live requirement: Requirement? = match desk.inspection.requirement(@chosen_number) {
  some(chosen) => chosen
  none => desk.inspection.requirements.first()
}

pub fn show(next: Screen) { @screen = next }

pub fn show_requirement(number: Int) { (@screen, @chosen_number) = (:measure, number) }

pub fn measure(number: Int) {
  show_requirement(number)
  Window.focus("measuring")
}
