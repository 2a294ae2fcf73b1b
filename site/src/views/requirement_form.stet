// The dialog for adding a requirement, or for changing or removing one.
import widgets/dialog
import widgets/toasts
import ../desk
import ../navigation
import ../rules/amount { Unit }
import ../rules/drafts { Kind, RequirementDraft }
import ../rules/inspection { Definition, KindIsFixed, NumberTaken }
import ../rules/requirement { Places, Requirement }
import ../rules/revising { answers_lost, entered_beyond, may_become }
import ../rules/tolerance { Tolerance }

const kind_is_fixed =
  "This requirement has closed attempts, so it can't change between dimension, hole and note."

pub view RequirementForm(existing: Requirement? = none, on.close) {
  live saved = existing.map(it => RequirementDraft.from(it))
  var opened_with = @saved
  var draft = @saved else blank_draft()
  var advice = ""

  fn save() {
    if @saved != @opened_with {
      @advice = "Another tab has changed this requirement. Press Cancel, and open it again."
      return
    }

    definition = @draft.definition() catch mistake {
      @advice = mistake.advice
      return
    }

    // This comes first, so that nobody is asked to give up places for a change that's refused.
    if existing is some(before) and not may_become(before, definition.demand) {
      @advice = kind_is_fixed
      return
    }

    if existing is some(before) and not await may_drop_places(before, definition.places) { return }
    if existing is some(before) and not await may_take_back(before, definition) { return }
    desk.change(it => if existing is some(before) {
      it.revise(before.number, definition)
    } else {
      it.add(definition)
    }) catch refusal {
      @advice = match refusal {
        NumberTaken(_) => "There's already a requirement {definition.number}."
        KindIsFixed(_) => kind_is_fixed
      }

      return
    }

    toasts.show("Saved requirement {definition.number}.", kind: :success)
    if existing is not none { navigation.measure(definition.number) }
    await on.close()
  }

  fn remove(number: Int) {
    detail = "Its measurements will be removed too."
    if await desk.confirm_loss("Remove requirement {number}?", detail, "Remove it") {
      desk.change(it => it.remove(number))
      await on.close()
    }
  }

  <dialog.AlertDialog aria-label="Requirement" on.close={on.close()}>
    <form on.submit={await save()} on.input={@advice = ""}>
      <h2>
        if existing is none { "New requirement" } else { "Change this requirement" }
      </h2>
      <Fields draft={edit @draft}/>
      if not @advice.is_empty() { <p class="alert danger" role="alert">{@advice}</p> }
      <footer>
        if existing is some(before) {
          <button type="button" class="ghost danger apart" on.click={await remove(before.number)}>
            "Remove"
          </button>
        }
        <button type="button" on.click={on.close()}>"Cancel"</button>
        <button class="primary">"Save"</button>
      </footer>
    </form>
  </dialog.AlertDialog>
}

fn blank_draft() -> RequirementDraft {
  RequirementDraft {
    number: "{desk.inspection.next_number()}",
    unit: desk.inspection.length_unit(),
  }
}

// This is public only for the claim in app.stet.
pub fn may_drop_places(before: Requirement, places: Places) -> Bool {
  claim if result {
    entered_beyond(before, places) == 0 or desk.confirm_loss returned true
  }

  lost = entered_beyond(before, places)
  if lost == 0 { return true }
  await desk.confirm_loss(
    "Discard what's entered for {lost.with_noun("place")}?",
    "Places are dropped from the end.",
    "Discard",
    decline: "Keep",
  )
}

// This is public only for the claim in app.stet.
pub fn may_take_back(before: Requirement, definition: Definition) -> Bool {
  claim if result {
    answers_lost(before, definition.title, definition.places) == 0
      or desk.confirm_loss returned true
  }

  lost = answers_lost(before, definition.title, definition.places)
  if lost == 0 { return true }
  await desk.confirm_loss(
    "Take back “Conforms” at {lost.with_noun("place")}?",
    "That answer was given for the old description. Other answers, “Checked with” and closed attempts stay.",
    "Take back",
    decline: "Keep",
  )
}

view Fields(edit draft: RequirementDraft) {
  <div class="segmented" role="group" aria-label="Kind">
    for kind in Kind.all {
      <button type="button" aria-pressed={@draft.kind == kind} on.click={@draft.kind = kind}>
        {kind.label}
      </button>
    }
  </div>
  <label>
    "Description"
    <input
      autofocus
      autocomplete="off"
      value={edit @draft.title}
      on.input={@draft.take_places_from(value)}
    />
  </label>
  <div class="field-row">
    <label>"Number"<input inputmode="numeric" value={edit @draft.number}/></label>
    <label>"Places"<input inputmode="numeric" value={edit @draft.places}/></label>
    <label>"Sheet and zone"<input placeholder="Optional" value={edit @draft.location}/></label>
  </div>
  if @draft.kind != :note { <SizeFields draft={edit @draft}/> }
  if @draft.kind == :hole {
    <label>"Position tolerance Ø"<input autocomplete="off" value={edit @draft.zone}/></label>
    <label>
      <input type="checkbox" checked={edit @draft.allows_bonus}/>
      "The drawing marks it with a circled M, so a larger hole earns a bonus"
    </label>
  }
}

view SizeFields(edit draft: RequirementDraft) {
  <div class="field-row">
    <label class="double">
      "Size and tolerance"
      <input
        autocomplete="off"
        value={edit @draft.callout}
        on.input={@draft.take_places_from(value)}
      />
    </label>
    <label>
      "Unit"
      <select value={edit @draft.unit}>
        for unit in Unit.all { <option value={unit.name}>{unit.label}</option> }
      </select>
    </label>
  </div>
  <p class="hint muted" role="status">
    if @draft.tolerance() is some(tolerance) {
      <strong>
        "Limits: {Tolerance { limits: tolerance.limits }.callout_with_unit(@draft.unit)}"
      </strong>
    } else {
      "Write it as the drawing does: 25 +-0.1, 6X 6.6 +0.2/-0, 9.9 to 10.1, or R3 max."
    }
  </p>
}
