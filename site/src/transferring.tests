import test_tabs { BrowserTab, css }
import ./drawing { Pictures }
import ./steps { attach_picture, choose, go_to, open_example, pick, tally }

with test_tabs

const no_picture = "The picture couldn't be read, so the file has none."

fn open_file(tab: BrowserTab, bytes: [u8]) {
  tab.add_file("saved.json", "application/json", bytes)
  tab.type(css(".masthead input[type=file]"), "saved.json")
}

test "a saved file opens as a new inspection, with its picture, and overwrites nothing" {
  tab = open_example()
  attach_picture(tab)
  choose(tab, "Save to a file")
  saved = tab.downloads()[0]
  expect not tab.is_visible(no_picture)
  expect saved.name == "Fan case sensor bracket 0001.json"
  pick(tab, "Overall length")
  tab.type("Place 1: Reading", "121")
  open_file(tab, saved.body)
  expect tally(tab) == "15 2 2 2" and tab.attribute(css("img"), "alt") == "The part's drawing"
  choose(tab, "Example bracket")
  expect tally(tab) == "14 2 3 2"
}

type UnreadablePictures {}

UnreadablePictures is Pictures {
  fn find(self, _key: Str) -> Pictures.find { :failed }
}

test "a file is still saved if its picture can't be read, with a warning"
    with Pictures = UnreadablePictures {} {
  tab = open_example()
  tab.store_file("drawing/example", "plan".bytes)
  tab.reload()
  choose(tab, "Save to a file")
  expect tab.is_visible(no_picture)
  open_file(tab, tab.downloads()[0].body)
  expect tally(tab) == "15 2 2 2"
}

test "an inspection that has no picture is saved with no warning" {
  tab = open_example()
  if each(false, true) { tab.click("New inspection") }
  choose(tab, "Save to a file")
  expect tab.downloads().size == 1 and not tab.is_visible(no_picture)
}

type NoPictures {}

NoPictures is Pictures {
  fn find(self, _key: Str) -> Pictures.find { :missing }
}

test "a failed read gives no warning if there was no picture, until one may have come"
    with Pictures = NoPictures {} {
  tab = open_example()
  Pictures.find.answer_next(:failed)
  choose(tab, "Save to a file")
  expect tab.downloads().size == 1 and not tab.is_visible(no_picture)
  Pictures.find.answer_next(:failed)
  tab.store_file("drawing/example", "plan".bytes)
  Pictures.find.answer_next(:failed)
  choose(tab, "Save to a file")
  expect tab.downloads().size == 2 and tab.is_visible(no_picture)
}

test "any other file is refused" {
  tab = open_example()
  open_file(tab, each("", "\{}", `{"inspection":{}}`).bytes)
  expect tab.is_visible("That file isn't an inspection, or has been damaged.")
  expect tally(tab) == "15 2 2 2"
}

test "the spreadsheet has a row for each result" {
  tab = open_example()
  go_to(tab, "Report")
  tab.click("Download CSV")
  text = tab.downloads()[0].text().replace(`"`, "")
  expect text.lines().size == 22
  expect text.lines()[10]
    == "3,4,Bolt holes, hole 4 of 6, position,Fail,Ø0.200 mm max,Ø0.240 mm,CMM C-02 (±0.006 mm),0.040 mm over the limit. The hole is outside its size limits, so it earns no bonus. Its offsets are X 0.072, Y 0.096."
}
