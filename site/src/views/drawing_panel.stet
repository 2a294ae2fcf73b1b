// The drawing, with a numbered balloon on each requirement that shows how it stands.
import icons { Icon }
import uploads
import extra/zoomable { Zoomable }
import ../desk
import ../drawing
import ../navigation
import ../rules/report { outcomes_of, overall }
import ../rules/requirement { Requirement, Spot, spot_scale }
import ./marks { Balloon }

const middle = Spot { across: spot_scale / 2, down: spot_scale / 2 }

pub view DrawingPanel() {
  // The number of the balloon that the next click on the drawing places.
  var placing: Int? = none

  fn place(click: PointerEvent) {
    number = @placing else return
    spot = Spot { across: share(click.x, click.width), down: share(click.y, click.height) }
    desk.change(it => it.place_balloon(number, spot))
    @placing = first_unplaced()
  }

  <uploads.DropZone on.files={attach(value)}>
    if drawing.has_picture {
      <Zoomable label="Drawing">
        <BalloonedDrawing is_placing={@placing is not none} on.point={place(value)}/>
      </Zoomable>
      <Tools placing={edit @placing}/>
    } else {
      <div class="empty">
        <Icon name={icons.drafting_compass}/>
        <p>"If you have a picture of the drawing, drop it here and mark each requirement on it."</p>
        <PictureButton label="Choose a picture"/>
      </div>
    }
  </uploads.DropZone>
}

fn share(part: F64, whole: F64) -> Int {
  (part / whole * F64(spot_scale)).round().to_int_clamped(0, spot_scale)
}

fn first_unplaced() -> Int? {
  Int((try desk.inspection.requirements.first_where(it => it.spot is none)).number)
}

fn attach(files: [File]) {
  if files.first() is some(file) { drawing.attach(desk.open_id, file) }
}

pub view BalloonedDrawing(is_placing: Bool = false, on.point: PointerEvent) {
  <div
    role="presentation"
    class="paper light"
    class.is-placing={is_placing}
    on.click={on.point(event)}
  >
    if drawing.picture is some(picture) {
      <img file={picture} alt="The part's drawing"/>
    } else {
      <img src="bracket.svg" alt="The bracket's drawing"/>
    }
    for requirement in desk.inspection.requirements {
      if requirement.spot is some(spot) { <Pin requirement={requirement} spot={spot}/> }
    }
  </div>
}

view Pin(requirement: Requirement, spot: Spot) {
  live verdict = overall(outcomes_of(requirement, desk.inspection.gauges))

  <button
    class="pin plain"
    style.left="{100.0 * F64(spot.across) / F64(spot_scale)}%"
    style.top="{100.0 * F64(spot.down) / F64(spot_scale)}%"
    aria-label="Balloon {requirement.number}: {@verdict.label}"
    on.click={
      // Otherwise a press of Enter would count as a click on the drawing's corner.
      event.stop_propagation()
      navigation.measure(requirement.number)
    }
  >
    <Balloon number={requirement.number} verdict={@verdict}/>
  </button>
}

view Tools(edit placing: Int?) {
  fn finish() {
    @placing = none
    Window.focus("place-balloons")
  }

  <div class="tools row">
    if @placing is some(number) {
      <span>"Click the drawing to place"</span>
      <select autofocus aria-label="Balloon to place" value={edit @placing}>
        for it in desk.inspection.requirements {
          <option value="{it.number}">"{it.number}. {it.title}"</option>
        }
      </select>
      <Sliders number={number}/>
      <button class="small" on.click={finish()}>"Done"</button>
    } else {
      if desk.inspection.requirements.first() is some(first) {
        <button
          id="place-balloons"
          class="small"
          on.click={@placing = first_unplaced() else first.number}
        >
          "Place balloons"
        </button>
      }
      <PictureButton label="Change picture"/>
    }
  </div>
}

// Places a balloon without a pointer. One that has no spot yet starts from the middle.
view Sliders(number: Int) {
  live spot = desk.inspection.requirement(number)?.spot else middle

  fn move_to(moved: Spot) { desk.change(it => it.place_balloon(number, moved)) }

  <Slider label="Across" at={@spot.across} on.slide={move_to(Spot { ..@spot, across: value })}/>
  <Slider label="Down" at={@spot.down} on.slide={move_to(Spot { ..@spot, down: value })}/>
}

view Slider(label: Str, at: Int, on.slide: Int) {
  <label class="slider">
    {label}
    <input
      type="range"
      min="0"
      max={spot_scale}
      step={spot_scale / 100}
      value={at}
      on.input={on.slide(value)}
    />
  </label>
}

view PictureButton(label: Str) {
  <uploads.FileButton
    class="small"
    accept={drawing.picture_types.join(",")}
    multiple={false}
    on.files={attach(value)}
  >
    {label}
  </uploads.FileButton>
}
