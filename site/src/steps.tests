// Steps that the page tests share.
import codec
import csv
import test_tabs { BrowserTab, css, open_tab, role }

// The description of the example's only note.
pub const burrs = "Remove all burrs and sharp edges"

pub fn open_example() -> BrowserTab { open_tab("/") }

pub fn go_to(tab: BrowserTab, screen: Str) { tab.click(role(:tab, screen)) }

pub fn pick(tab: BrowserTab, title: Str) { tab.click(css(".requirements strong", text: title)) }

// How many results pass, are too close, fail and aren't measured.
pub fn tally(tab: BrowserTab) -> Text { tab.texts(css(".tally dd")).join(" ") }

pub fn verdicts(tab: BrowserTab) -> List<Text> { tab.texts(css(".check .verdict")) }

pub fn measure_hole(tab: BrowserTab, hole: Int, size: Str, x: Str, y: Str) {
  tab.type("Hole {hole}: Diameter", size)
  tab.type("Hole {hole}: X offset", x)
  tab.type("Hole {hole}: Y offset", y)
}

pub fn readings(tab: BrowserTab, hole: Int) -> List<Text> {
  ["Diameter", "X offset", "Y offset"].map(label => tab.value("Hole {hole}: {label}"))
}

pub fn measure_again(tab: BrowserTab, place: Str, why: Str, remark: Str = "") {
  tab.click("{place}: Measure again")
  tab.click(role(:radio, why))
  if not remark.is_empty() { tab.type("Remark", remark) }
  tab.click("Close this attempt")
}

pub fn set_aside(tab: BrowserTab, place: Str, attempt: Int, reason: Str) {
  tab.click("{place}, attempt {attempt}: Set aside")
  tab.type("Reason", reason)
  tab.click("Set it aside")
}

// The verdicts and lines of all the closed attempts that show.
pub fn kept(tab: BrowserTab) -> List<Text> { tab.texts(css(".kept :is(.verdict, p)")) }

pub fn add_requirement(tab: BrowserTab, title: Str, callout: Str) {
  tab.click("Add requirement")
  tab.type("Description", title)
  tab.type("Size and tolerance", callout)
  tab.click("Save")
}

// Changes one field of the requirement that's being measured.
pub fn change_requirement(tab: BrowserTab, field: Str, typed: Str) {
  tab.click("Edit")
  tab.type(field, typed)
  tab.click("Save")
}

// Changes one field of a gauge, and ends on the Gauges screen.
pub fn change_gauge(tab: BrowserTab, gauge: Str, field: Str, typed: Str) {
  go_to(tab, "Gauges")
  tab.click("Edit {gauge}")
  tab.type(field, typed)
  tab.click("Save")
}

// The heading and the detail of the yes-or-no question that's up, without any form behind it.
pub fn question(tab: BrowserTab) -> List<Text> {
  tab.texts(css("dialog:not(:has(form input)) :is(h2, p)"))
}

// Follows the link from the report's first failure to its place. It can't go by the link's words,
// since a hole's two failures have the same ones.
pub fn go_to_first_failure(tab: BrowserTab) {
  tab.click(css(".failure:first-of-type header button"))
}

pub fn choose(tab: BrowserTab, menu_item: Str) {
  tab.click("Inspections")
  tab.click(menu_item)
}

pub fn open_file(tab: BrowserTab, bytes: [u8]) {
  tab.add_file("saved.json", "application/json", bytes)
  tab.type(css(".masthead input[type=file]"), "saved.json")
}

// Downloads the spreadsheet, and gives its rows, beginning with the heading.
pub fn spreadsheet_rows(tab: BrowserTab) -> List<List<Text>> {
  go_to(tab, "Report")
  tab.click("Download CSV")
  file = tab.downloads().last() else panic("it was downloaded")
  csv.rows(file.text(), ',') catch _ { panic("it's a CSV") }
}

// A white picture that's two pixels by one.
const picture =
  "iVBORw0KGgoAAAANSUhEUgAAAAIAAAABCAAAAADRSSBWAAAAC0lEQVR4nGP4/x8AAwAB//wl3FEAAAAASUVORK5CYII="

pub fn attach_picture(tab: BrowserTab) {
  tab.add_file("plan.png", "image/png", codec.from_base64(picture) else panic("it's base64"))
  tab.drop_files(css(".drop-zone"), ["plan.png"])
}
