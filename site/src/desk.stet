// The inspection that's open. Views read it here, and change it only through `change`.
import ./rules/example
import ./rules/inspection { Inspection }
import ./rules/report

pub var inspection = example.bracket()

pub live outcomes = report.all_outcomes(@inspection)

pub fn change<E>(make_change: fn(edit Inspection) fails E) fails E { make_change(edit @inspection) }
