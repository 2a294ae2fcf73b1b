// The bar along the top, for starting, opening and deleting inspections.
import icons { Icon }
import uploads
import widgets/menus
import ../desk
import ../drawing
import ../navigation
import ../rules/inspection { Inspection }
import ../transfer
import ./marks { CopyBadge }

pub view Masthead() {
  <header class="masthead screen-only">
    <span class="wordmark"><Icon name={icons.crosshair}/>"First Part Inspection Report"</span>
    <menus.Menu class="on-dark">
      view label() { "Inspections" <Icon name={icons.chevron_down}/> }
      for it in desk.listed {
        <menus.RadioItem checked={it.id == desk.open_id} on.click={desk.open(it.id)}>
          // This comes first, since a narrow menu cuts off the end.
          if it.copy_number is some(number) {
            <CopyBadge number={number}/> " "
          }
          "{it.part.title()} " <small class="muted">{it.part.identity()}</small>
        </menus.RadioItem>
      }
      <menus.RadioItem checked={desk.is_example} on.click={desk.open(desk.example_id)}>
        "Example bracket"
      </menus.RadioItem>
      <hr/>
      <menus.MenuItem on.click={transfer.download_inspection()}>"Save to a file"</menus.MenuItem>
      <menus.MenuItem on.click={ask_to_delete(desk.open_id)}>
        if desk.is_example { "Reset the example…" } else { "Delete this inspection…" }
      </menus.MenuItem>
    </menus.Menu>
    <uploads.FileButton
      class="on-dark"
      accept=".json"
      on.files={for file in value { transfer.open_file(file) }}
    >
      "Open file"
    </uploads.FileButton>
    <button class="on-dark" on.click={start()}><Icon name={icons.plus}/>"New inspection"</button>
  </header>
}

fn start() {
  // A second press doesn't leave a blank inspection behind.
  is_blank = desk.inspection == Inspection() and not drawing.has_picture
  if desk.is_example or not is_blank { desk.add(Inspection()) }
  navigation.show(:requirements)
  Window.focus("part-name")
}

action ask_to_delete(id: Text) {
  skip if running

  (question, accept) = if desk.is_example {
    ("Reset the example?", "Reset")
  } else {
    ("Delete this inspection?", "Delete")
  }

  detail = "All that you've entered for “{desk.inspection.part.title()}” will be lost."
  if await desk.confirm_loss(question, detail, accept) {
    desk.delete(id)
    drawing.remove(id)
  }
}
