// The gauges that this inspection may use.
import fields
import icons { Icon }
import extra/data_table
import ../desk
import ../rules/drafts { GaugeDraft }
import ./gauge_form { GaugeForm }

data GaugeRow { id: Text, name: Text, serial: Text, uncertainty: Text }
pub GaugeRow is fields.Fields

pub view GaugesScreen() {
  var is_adding = false
  var editing: Text? = none
  live rows = desk.inspection.gauges.map((id, gauge) => GaugeRow {
    id,
    name: gauge.name,
    serial: gauge.serial,
    uncertainty: "±{gauge.unit.show(gauge.uncertainty)}",
  })

  live columns = [
    data_table.column("name", "Gauge"),
    data_table.column("serial", "ID"),
    data_table.column("uncertainty", "Uncertainty", sortable: false),
    data_table.actions_column("Edit"),
  ]
  live table = data_table.table(@rows, row => row.id, @columns, is_paged: false)

  <section class="panel">
    <header>
      <hgroup>
        <h2>"Gauges"</h2>
        <p>
          "A result that's nearer to a limit than its gauge's uncertainty is too close to call."
        </p>
      </hgroup>
      <button class="primary" on.click={@is_adding = true}>
        <Icon name={icons.plus}/>"Add gauge"
      </button>
    </header>
    <data_table.Table
      table={@table}
      label="All gauges"
      empty="Add each gauge that you'll measure with."
    >
      view cell(row, field) {
        if field == "actions" {
          <button
            class="ghost icon"
            aria-label="Edit {row.name} {row.serial}"
            on.click={@editing = row.id}
          >
            <Icon name={icons.pencil}/>
          </button>
        } else {
          "{@table.cell_text(row, field)}"
        }
      }
    </data_table.Table>
  </section>
  if @is_adding {
    <GaugeForm
      start={GaugeDraft { unit: desk.inspection.length_unit() }}
      on.close={@is_adding = false}
    />
  }
  if @editing is some(id) and desk.inspection.gauges.get(id) is some(gauge) {
    <GaugeForm id={id} start={GaugeDraft.from(gauge)} on.close={@editing = none}/>
  }
}
