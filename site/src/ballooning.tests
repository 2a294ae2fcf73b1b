import test_tabs { BrowserTab, css, wait }
import ./steps { add_requirement, attach_picture, go_to, open_example }

with test_tabs

// Clicks two fifths of the way across the drawing, and half of the way down.
fn click_drawing(tab: BrowserTab) {
  paper = tab.bounding_box(css(".paper"))
  tab.point_at(css(".paper"), paper.width * 0.4, paper.height / 2.0)
  tab.pointer_down()
  tab.pointer_up()
}

fn is_first_balloon_where_clicked(tab: BrowserTab) -> Bool {
  (paper, pin) = (tab.bounding_box(css(".paper")), tab.bounding_box(css(".pin", text: "1")))
  (x, y) = (pin.x + pin.width / 2.0 - paper.x, pin.y + pin.height / 2.0 - paper.y)
  (x - paper.width * 0.4).abs() < 2.0 and (y - paper.height / 2.0).abs() < 2.0
}

test "a balloon shows its requirement's verdict, and opens it" {
  tab = open_example()
  expect tab.count(css(".pin")) == 8 and tab.is_visible("Balloon 2: Too close to call")
  tab.click("Balloon 3: Fail")
  expect tab.texts(css(".sheet h2")) == ["Bolt holes"]
}

test "a balloon lands where it's put on one's own drawing, and stays through a reload" {
  tab = open_example()
  tab.click("New inspection")
  add_requirement(tab, "Width", "60 +-0.2")
  add_requirement(tab, "Height", "50 +-0.2")
  attach_picture(tab)
  tab.click("Place balloons")
  click_drawing(tab)
  expect tab.value("Balloon to place") == "2"
  tab.click("Done")
  wait(1s)
  click_drawing(tab)
  tab.reload()
  expect tab.texts(css(".pin")) == ["1"]
  expect is_first_balloon_where_clicked(tab)
}

test "a file that isn't a picture is refused" {
  tab = open_example()
  tab.click("New inspection")
  tab.add_file("plan.pdf", "application/pdf", "%PDF".bytes)
  tab.drop_files(css(".drop-zone"), ["plan.pdf"])
  expect tab.is_visible("The drawing has to be a PNG, JPEG or WebP picture.")
  expect tab.count(css(".paper")) == 0
}

test "a balloon lands under the pointer while the drawing is zoomed in" {
  tab = open_example()
  tab.click("Place balloons")
  tab.click("Zoom in")
  wait(1s)
  click_drawing(tab)
  expect is_first_balloon_where_clicked(tab)
}

test "a stray picture replaces the drawing only after a yes" {
  tab = open_example()
  attach_picture(tab)
  drawing = tab.stored_file("drawing/example")?.body
  tab.add_file("photo.png", "image/png", "photo".bytes)
  tab.drop_files(css(".drop-zone"), ["photo.png"])
  expect drawing is not none and tab.stored_file("drawing/example")?.body == drawing
  tab.click("Keep")
  expect tab.stored_file("drawing/example")?.body == drawing
  tab.drop_files(css(".drop-zone"), ["photo.png"])
  tab.click("Replace")
  expect tab.stored_file("drawing/example")?.text() == "photo"
}

fn spot_of(tab: BrowserTab, number: Int) -> Text? {
  tab.attribute(css(".pin", text: "{number}"), "style")
}

test "opening a balloon by the keyboard doesn't move the one that's being placed" {
  tab = open_example()
  tab.click("Place balloons")
  tab.press_in("Balloon 3: Fail", "enter")
  go_to(tab, "Requirements")
  expect spot_of(tab, 1) == "left: 24%; top: 6.6%;"
}

test "a balloon can be placed with the keyboard alone" {
  tab = open_example()
  add_requirement(tab, "Width", "60 +-0.2")
  tab.press_in("Place balloons", "enter")
  expect tab.is_focused("Balloon to place")
  for key in ["tab", "left", "left", "tab", "right", "tab", "enter"] { tab.press(key) }
  expect spot_of(tab, 9) == "left: 48%; top: 51%;" and spot_of(tab, 1) == "left: 24%; top: 6.6%;"
  expect tab.is_focused("Place balloons")
}
