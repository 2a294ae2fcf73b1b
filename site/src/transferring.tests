import test_tabs { BrowserTab, css, wait }
import ./drawing { Pictures }
import ./steps {
  attach_picture, burrs, choose, go_to, go_to_first_failure, kept, measure_again, measure_hole,
  open_example, open_file, pick, set_aside, spreadsheet_rows, tally,
}

with test_tabs

const no_picture = "The picture couldn't be read, so the file has none."

test "a saved file opens as a new inspection, with its picture, and overwrites nothing" {
  tab = open_example()
  attach_picture(tab)
  choose(tab, "Save to a file")
  saved = tab.downloads()[0]
  expect not tab.is_visible(no_picture)
  expect saved.name == "Fan case sensor bracket 0001.json"
  pick(tab, "Overall length")
  tab.type("Place 1: Reading", "121")
  open_file(tab, saved.body)
  expect tally(tab) == "15 2 2 2" and tab.attribute(css("img"), "alt") == "The part's drawing"
  choose(tab, "Example bracket")
  expect tally(tab) == "14 2 3 2"
}

type UnreadablePictures {}

UnreadablePictures is Pictures {
  fn find(self, _key: Str) -> Pictures.find { :failed }
}

test "a file is still saved if its picture can't be read, with a warning"
    with Pictures = UnreadablePictures {} {
  tab = open_example()
  tab.store_file("drawing/example", "plan".bytes)
  tab.reload()
  choose(tab, "Save to a file")
  expect tab.is_visible(no_picture)
  open_file(tab, tab.downloads()[0].body)
  expect tally(tab) == "15 2 2 2"
}

test "an inspection that has no picture is saved with no warning" {
  tab = open_example()
  if each(false, true) { tab.click("New inspection") }
  choose(tab, "Save to a file")
  expect tab.downloads().size == 1 and not tab.is_visible(no_picture)
}

type NoPictures {}

NoPictures is Pictures {
  fn find(self, _key: Str) -> Pictures.find { :missing }
}

test "a failed read gives no warning if there was no picture, until one may have come"
    with Pictures = NoPictures {} {
  tab = open_example()
  Pictures.find.answer_next(:failed)
  choose(tab, "Save to a file")
  expect tab.downloads().size == 1 and not tab.is_visible(no_picture)
  Pictures.find.answer_next(:failed)
  tab.store_file("drawing/example", "plan".bytes)
  Pictures.find.answer_next(:failed)
  choose(tab, "Save to a file")
  expect tab.downloads().size == 2 and tab.is_visible(no_picture)
}

test "any other file is refused" {
  tab = open_example()
  open_file(tab, each("", "\{}", `{"inspection":{}}`).bytes)
  expect tab.is_visible("That file isn't an inspection, or has been damaged.")
  expect tally(tab) == "15 2 2 2"
}

test "the spreadsheet has a row for each result" {
  tab = open_example()
  go_to(tab, "Report")
  tab.click("Download CSV")
  text = tab.downloads()[0].text().replace(`"`, "")
  expect text.lines().size == 22
  expect text.lines()[10]
    == "3,4,Bolt holes, hole 4 of 6, position,Fail,Ø0.200 mm max,Ø0.240 mm,CMM C-02 (±0.006 mm),0.040 mm over the limit. The hole is outside its size limits, so it earns no bonus. Its offsets are X 0.072, Y 0.096.,1,Current,"
}

fn expect_bushed_hole(tab: BrowserTab) {
  rows = spreadsheet_rows(tab)
  expect tally(tab) == "17 2 0 2" and tab.count(css(".failure")) == 0
  expect tab.is_visible("1 place was reworked.") and tab.is_visible("Remark: Bushed and bored")
  expect kept(tab) == [
    "Fail",
    "Size: 6.830 mm against 6.600 to 6.800 mm · Bore gauge B-17 (±0.004 mm)",
    "Nonconformance no. NC-12 · Disposition: Repair",
    "Fail",
    "Position: Ø0.240 mm against Ø0.200 mm max · X 0.072, Y 0.096 · CMM C-02 (±0.006 mm)",
  ]
  expect rows.size == 24 and rows[0][7..] == ["Reason", "Attempt", "Status", "Remark"]
  expect rows[9..13].map(row => row.join("|")) == [
    "3|4|Bolt holes, hole 4 of 6, size|Fail|6.600 to 6.800 mm|6.830 mm|Bore gauge B-17 (±0.004 mm)|0.030 mm over the upper limit.|1|Reworked|Bushed and bored",
    "3|4|Bolt holes, hole 4 of 6, position|Fail|Ø0.200 mm max|Ø0.240 mm|CMM C-02 (±0.006 mm)|0.040 mm over the limit. The hole is outside its size limits, so it earns no bonus. Its offsets are X 0.072, Y 0.096.|1|Reworked|Bushed and bored",
    "3|4|Bolt holes, hole 4 of 6, size|Pass|6.600 to 6.800 mm|6.750 mm|Bore gauge B-17 (±0.004 mm)|0.050 mm inside the upper limit.|2|Current|",
    "3|4|Bolt holes, hole 4 of 6, position|Pass|Ø0.350 mm max|Ø0.100 mm|CMM C-02 (±0.006 mm)|0.250 mm inside the limit. The hole's size adds a bonus of 0.150 mm to the drawing's Ø0.200. Its offsets are X 0.030, Y 0.040.|2|Current|",
  ]
}

test "a reworked hole's attempts are in the report and the spreadsheet, after a reload and in a file" {
  set_time_limit(120s)
  tab = open_example()
  go_to(tab, "Report")
  tab.type("Failure 1: Nonconformance no.", "NC-12")
  tab.type("Failure 1: Disposition", "Repair")
  go_to_first_failure(tab)
  measure_again(tab, "Hole 4", "Reworked", remark: "Bushed and bored")
  measure_hole(tab, 4, "6.75", "0.03", "0.04")
  expect_bushed_hole(tab)
  wait(1s)
  tab.reload()
  expect_bushed_hole(tab)
  choose(tab, "Save to a file")
  saved = tab.downloads().last() else panic("it was downloaded")
  choose(tab, "Reset the example…")
  tab.click("Reset")
  expect tally(tab) == "15 2 2 2"
  open_file(tab, saved.body)
  expect_bushed_hole(tab)
}

test "a current row has the verdict that's counted, and a row that's set aside keeps its own" {
  set_time_limit(120s)
  tab = open_example()
  pick(tab, "Bolt holes")
  measure_again(tab, "Hole 4", "Rechecked", remark: "Looked odd")
  measure_hole(tab, 4, "6.75", "0.03", "0.04")
  expect spreadsheet_rows(tab)[11][3..].join("|")
    == "Fail|6.600 to 6.800 mm|6.750 mm|Bore gauge B-17 (±0.004 mm)|Attempt 1 failed, with 6.830 mm against 6.600 to 6.800 mm, and a recheck doesn't cure that. This attempt on its own: Pass. 0.050 mm inside the upper limit.|2|Current|"
  go_to(tab, "Measure")
  set_aside(tab, "Hole 4", 1, "Gauge wasn't zeroed")
  expect spreadsheet_rows(tab)[9..13].map(row => "{row[3]}|{row[8..].join("|")}") == [
    "Fail|1|Rechecked, set aside|Looked odd · Set aside: Gauge wasn't zeroed",
    "Fail|1|Rechecked, set aside|Looked odd · Set aside: Gauge wasn't zeroed",
    "Pass|2|Current|",
    "Pass|2|Current|",
  ]
}

test "a closed row with no verdict has what was asked for and entered, and a current one doesn't" {
  tab = open_example()
  pick(tab, "Bolt holes")
  measure_hole(tab, 6, "6.7", "0.5", "")
  measure_again(tab, "Hole 6", "Reworked")
  rows = spreadsheet_rows(tab)[1..]
  expect rows.size == 23
  expect rows.filter(row => row[2].ends_with("6 of 6, position")).map(row => row[3..10].join("|"))
    == [
      "Not measured|Ø0.200 mm max, before any bonus|–|CMM C-02 (±0.006 mm)|It had no verdict of its own when the attempt was closed. Its offsets are X 0.500, Y (none).|1|Reworked",
      "Not measured|–|–|–|Waiting for a reading.|2|Current",
    ]
}

test "a rechecked note fails in both of its rows, and the report leads back to its Checked with" {
  tab = open_example()
  pick(tab, burrs)
  tab.click("Place 1: Doesn't conform")
  measure_again(tab, "Place 1", "Rechecked")
  tab.click("Place 1: Conforms")
  expect tally(tab) == "14 2 3 2"
  expect spreadsheet_rows(tab).filter(row => row[0] == "8").map(row => row[3..10].join("|")) == [
    "Fail|As noted|Doesn't conform|Visual, 10× loupe|The part doesn't meet this note.|1|Rechecked",
    "Fail|As noted|Conforms|Visual, 10× loupe|Attempt 1 failed, with “Doesn't conform”, and a recheck doesn't cure that. This attempt on its own: Pass. The part meets this note.|2|Current",
  ]
  tab.click(css(".history button", text: "No. 8"))
  expect tab.is_focused("Place 1: Checked with")
}

const before_attempts: [u8] = embed "rules/golden/before_attempts.json"

test "a file from before there were attempts opens at attempt 1, with the same verdicts" {
  tab = open_example()
  open_file(tab, concat([`{"inspection":`, before_attempts, "}"]))
  expect not tab.is_visible("An example to try") and tally(tab) == "15 2 2 2"
  expect spreadsheet_rows(tab)[1..].map(row => row[8..].join("|")) == List.filled(21, "1|Current|")
}
