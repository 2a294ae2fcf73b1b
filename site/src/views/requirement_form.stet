// The dialogs for adding a requirement, and for changing or removing one.
import widgets/toasts
import ../desk
import ../navigation
import ../rules/amount { Unit }
import ../rules/drafts { Kind, Mistake, RequirementDraft }
import ../rules/inspection { Definition, KindIsFixed, NumberTaken }
import ../rules/requirement { Places, Requirement }
import ../rules/revising { answers_lost, entered_beyond, may_become }
import ../rules/tolerance { limits_with_unit }
import ./form_dialog { FormDialog, RemoveButton, since_opened }

const kind_is_fixed = Mistake {
  advice: "This requirement has closed attempts, so it can't change between dimension, hole and note.",
}

fn number_is_taken(number: Int) -> Mistake {
  Mistake { advice: "There's already a requirement {number}." }
}

fn announce_saved(number: Int) { toasts.show("Saved requirement {number}.", kind: :success) }

pub view NewRequirementForm(on.close) {
  var draft = RequirementDraft {
    number: "{desk.inspection.next_number()}",
    unit: desk.inspection.length_unit(),
  }

  fn add() {
    definition = @draft.definition()
    desk.change(it => it.add(definition)) catch _ { fail number_is_taken(definition.number) }
    announce_saved(definition.number)
    on.close()
  }

  <FormDialog label="Requirement" title="New requirement" submit={add} on.close={on.close()}>
    <Fields draft={edit @draft}/>
  </FormDialog>
}

pub view ChangeRequirementForm(requirement: Requirement, on.close) {
  var draft = RequirementDraft.from(requirement)

  // Another tab may enter readings, so this is only what the form's fields show.
  live watch = since_opened(
    RequirementDraft.from(requirement),
    "Another tab has changed this requirement. Press Cancel, and open it again.",
  )

  fn revise() {
    @watch.refuse_if_changed()
    definition = @draft.definition()

    // This comes first, so that nobody is asked to give up places for a change that's refused.
    if not may_become(requirement, definition.demand) { fail kind_is_fixed }
    if not await may_drop_places(requirement, definition.places) { return }
    if not await may_take_back(requirement, definition) { return }
    desk.change(it => it.revise(requirement.number, definition)) catch refusal {
      match refusal {
        NumberTaken(_) => fail number_is_taken(definition.number)
        KindIsFixed(_) => fail kind_is_fixed
      }
    }

    announce_saved(definition.number)
    navigation.measure(definition.number)
    await on.close()
  }

  fn remove() {
    number = requirement.number
    detail = "Its measurements will be removed too."
    if await desk.confirm_loss("Remove requirement {number}?", detail, "Remove it") {
      desk.change(it => it.remove(number))
      await on.close()
    }
  }

  <FormDialog
    label="Requirement"
    title="Change this requirement"
    submit={revise}
    on.close={on.close()}
  >
    <Fields draft={edit @draft}/>
    view other_button() { <RemoveButton on.click={await remove()}/> }
  </FormDialog>
}

// This is public only for the claim in app.stet.
pub fn may_drop_places(before: Requirement, places: Places) -> Bool {
  claim if result {
    entered_beyond(before, places) == 0 or desk.confirm_loss returned true
  }

  lost = entered_beyond(before, places)
  if lost == 0 { return true }
  await desk.confirm_loss(
    "Discard what's entered for {lost.with_noun("place")}?",
    "Places are dropped from the end.",
    "Discard",
    decline: "Keep",
  )
}

// This is public only for the claim in app.stet.
pub fn may_take_back(before: Requirement, definition: Definition) -> Bool {
  claim if result {
    answers_lost(before, definition.title, definition.places) == 0
      or desk.confirm_loss returned true
  }

  lost = answers_lost(before, definition.title, definition.places)
  if lost == 0 { return true }
  await desk.confirm_loss(
    "Take back “Conforms” at {lost.with_noun("place")}?",
    "That answer was given for the old description. Other answers, “Checked with” and closed attempts stay.",
    "Take back",
    decline: "Keep",
  )
}

view Fields(edit draft: RequirementDraft) {
  <div class="segmented" role="group" aria-label="Kind">
    for kind in Kind.all {
      <button type="button" aria-pressed={@draft.kind == kind} on.click={@draft.kind = kind}>
        {kind.label}
      </button>
    }
  </div>
  <label>
    "Description"
    <input
      autofocus
      autocomplete="off"
      value={edit @draft.title}
      on.input={@draft.take_places_from(value)}
    />
  </label>
  <div class="field-row">
    <label>"Number"<input inputmode="numeric" value={edit @draft.number}/></label>
    <label>"Places"<input inputmode="numeric" value={edit @draft.places}/></label>
    <label>"Sheet and zone"<input placeholder="Optional" value={edit @draft.location}/></label>
  </div>
  if @draft.kind != :note { <SizeFields draft={edit @draft}/> }
  if @draft.kind == :hole {
    <label>"Position tolerance Ø"<input autocomplete="off" value={edit @draft.zone}/></label>
    <label>
      <input type="checkbox" checked={edit @draft.allows_bonus}/>
      "The drawing marks it with a circled M, so a larger hole earns a bonus"
    </label>
  }
}

view SizeFields(edit draft: RequirementDraft) {
  <div class="field-row">
    <label class="double">
      "Size and tolerance"
      <input
        autocomplete="off"
        value={edit @draft.callout}
        on.input={@draft.take_places_from(value)}
      />
    </label>
    <label>
      "Unit"
      <select value={edit @draft.unit}>
        for unit in Unit.all { <option value={unit.name}>{unit.label}</option> }
      </select>
    </label>
  </div>
  <p class="hint muted" role="status">
    if @draft.tolerance() is some(tolerance) {
      <strong>"Limits: {limits_with_unit(tolerance.limits, @draft.unit)}"</strong>
    } else {
      "Write it as the drawing does: 25 +-0.1, 6X 6.6 +0.2/-0, 9.9 to 10.1, or R3 max."
    }
  </p>
}
