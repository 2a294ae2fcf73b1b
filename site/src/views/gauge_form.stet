// The dialog for adding a gauge, or for changing or removing the one that has this id.
import page
import ../desk
import ../rules/amount { Unit }
import ../rules/drafts { GaugeDraft }
import ./form_dialog { FormDialog, RemoveButton, since_opened }

pub view GaugeForm(id: Text? = none, start: GaugeDraft, on.saved: Text, on.close) {
  var draft = start

  // Another tab may change any gauge but this one.
  live watch =
    since_opened(start, "Another tab has changed this gauge. Press Cancel, and open it again.")

  fn save() {
    if id is not none { @watch.refuse_if_changed() }
    gauge = @draft.gauge()
    saved_id: Text = id else "{page.uuid()}"
    desk.change(it => it.gauges[saved_id] = gauge)
    on.saved(saved_id)
    on.close()
  }

  fn remove(removed_id: Text) {
    detail = "Readings that were taken with it won't count until they're given another gauge. Closed attempts don't change."
    if await desk.confirm_loss("Remove this gauge?", detail, "Remove it") {
      desk.change(it => it.remove_gauge(removed_id))
      await on.close()
    }
  }

  <FormDialog
    label="Gauge details"
    title={if id is none { "New gauge" } else { "Change this gauge" }}
    submit={save}
    on.close={on.close()}
  >
    <div class="field-row">
      <label class="double">"Name"<input autofocus value={edit @draft.name}/></label>
      <label>"Gauge ID"<input placeholder="Optional" value={edit @draft.serial}/></label>
      <label class="double">
        "Uncertainty ±"<input autocomplete="off" value={edit @draft.uncertainty}/>
      </label>
      <label>
        "Measures in"
        <select value={edit @draft.unit}>
          for unit in Unit.all { <option value={unit.name}>{unit.label}</option> }
        </select>
      </label>
    </div>
    if @draft.unit is :millimeter | :inch {
      <p class="hint muted">
        "For hole positions, enter the uncertainty of the position, which is a diameter. That's twice the uncertainty of the hole's center."
      </p>
    }
    view other_button() {
      if id is some(existing) { <RemoveButton on.click={await remove(existing)}/> }
    }
  </FormDialog>
}
