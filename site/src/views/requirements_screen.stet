// The first screen: which part this is, and what its drawing asks for.
import icons { Icon }
import ../desk
import ../navigation
import ./drawing_panel { DrawingPanel }
import ./requirement_form { NewRequirementForm }
import ./requirement_list { RequirementList }

pub view RequirementsScreen() {
  <div class="overview">
    <div class="panel"><DrawingPanel/><TitleBlock/></div>
    <Requirements/>
  </div>
}

view Requirements() {
  var is_adding = false

  <section class="panel" aria-labelledby="requirements-title">
    <header>
      <hgroup>
        <h2 id="requirements-title">"Requirements"</h2>
        if not desk.inspection.requirements.is_empty() { <p>"Pick one to measure it."</p> }
      </hgroup>
      <button class="primary" on.click={@is_adding = true}>
        <Icon name={icons.plus}/>"Add requirement"
      </button>
    </header>
    if desk.inspection.requirements.is_empty() {
      <p class="empty">
        "Add each dimension, hole and note on the drawing. One that covers several places gets a section for each."
      </p>
    }
    <RequirementList on.pick={navigation.measure(value)}/>
  </section>
  if @is_adding { <NewRequirementForm on.close={@is_adding = false}/> }
}

view TitleBlock() {
  live part = desk.inspection.part

  <div class="title-block" role="group" aria-label="The part">
    <label>
      "Part name"
      <input id="part-name" value={@part.name} on.input={desk.change(it => it.part.name = value)}/>
    </label>
    <label>
      "Part number"
      <input value={@part.number} on.input={desk.change(it => it.part.number = value)}/>
    </label>
    <label>
      "Revision"
      <input value={@part.revision} on.input={desk.change(it => it.part.revision = value)}/>
    </label>
    <label>
      "Serial number"
      <input value={@part.serial} on.input={desk.change(it => it.part.serial = value)}/>
    </label>
    <label>
      "Inspector"
      <input value={@part.inspector} on.input={desk.change(it => it.part.inspector = value)}/>
    </label>
    <label>
      "Date"
      <input type="date" value={@part.date} on.change={desk.change(it => it.part.date = value)}/>
    </label>
  </div>
}
