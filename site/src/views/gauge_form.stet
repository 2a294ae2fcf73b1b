// The dialog for adding a gauge, or for changing or removing the one that has this id.
import page
import widgets/dialog
import ../desk
import ../rules/amount { Unit }
import ../rules/drafts { GaugeDraft }

pub view GaugeForm(id: Text? = none, start: GaugeDraft, on.saved: Text, on.close) {
  var opened_with = start
  var draft = start
  var advice = ""

  fn save() {
    if id is not none and start != @opened_with {
      @advice = "Another tab has changed this gauge. Press Cancel, and open it again."
      return
    }

    gauge = @draft.gauge() catch mistake {
      @advice = mistake.advice
      return
    }

    saved_id: Text = id else "{page.uuid()}"
    desk.change(it => it.gauges[saved_id] = gauge)
    on.saved(saved_id)
    on.close()
  }

  fn remove(removed_id: Text) {
    detail = "Readings that were taken with it won't count until they're given another gauge. Closed attempts don't change."
    if await desk.confirm_loss("Remove this gauge?", detail, "Remove it") {
      desk.change(it => it.remove_gauge(removed_id))
      await on.close()
    }
  }

  <dialog.AlertDialog aria-label="Gauge details" on.close={on.close()}>
    <form on.submit={save()} on.input={@advice = ""}>
      <h2>
        if id is none { "New gauge" } else { "Change this gauge" }
      </h2>
      <div class="field-row">
        <label class="double">"Name"<input autofocus value={edit @draft.name}/></label>
        <label>"Gauge ID"<input placeholder="Optional" value={edit @draft.serial}/></label>
        <label class="double">
          "Uncertainty ±"<input autocomplete="off" value={edit @draft.uncertainty}/>
        </label>
        <label>
          "Measures in"
          <select value={edit @draft.unit}>
            for unit in Unit.all { <option value={unit.name}>{unit.label}</option> }
          </select>
        </label>
      </div>
      if @draft.unit is :millimeter | :inch {
        <p class="hint muted">
          "For hole positions, enter the uncertainty of the position, which is a diameter. That's twice the uncertainty of the hole's center."
        </p>
      }
      if not @advice.is_empty() { <p class="alert danger" role="alert">{@advice}</p> }
      <footer>
        if id is some(existing) {
          <button type="button" class="ghost danger apart" on.click={await remove(existing)}>
            "Remove"
          </button>
        }
        <button type="button" on.click={on.close()}>"Cancel"</button>
        <button class="primary">"Save"</button>
      </footer>
    </form>
  </dialog.AlertDialog>
}
