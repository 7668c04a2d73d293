// The pasted lines that no lookup here follows, which are kept for a copy of the zone.
import fields
import icons { Icon }
import extra/data_table
import ../desk
import ../entries { spell_seconds }
import ../lists { without_repeats }
import ../move { Move }
import ../zone_text { Line }

data Row { name: Text, kind: Text, value: Text, lifetime: Text, spelled: Text }
Row is fields.Fields

fn row_for(line: Line) -> Row {
  Row {
    name: line.name,
    kind: line.kind,
    value: line.value,
    lifetime: spell_seconds(line.lifetime),
    spelled: line.spelled(),
  }
}

pub view OtherLines(id: Int, move: Move) {
  live columns = [
    data_table.column("name", "Name", sortable: false, width: 200, cell_class: "exact"),
    data_table.column("kind", "Type", sortable: false, width: 72),
    data_table.column("lifetime", "Lifetime", sortable: false, width: 96),
    data_table.column("value", "Value", sortable: false, cell_class: "value"),
    data_table.actions_column("Remove", width: 56),
  ]
  live rows = without_repeats(move.other_lines).map(row_for)
  live table = data_table.table(@rows, row => row.spelled, @columns, is_paged: false)

  fn remove(row: Row) {
    desk.answer(id, (edit it) => it.other_lines.retain(line => line.spelled() != row.spelled))
  }

  <h3 class="eyebrow">"Other lines, kept in case the DNS moves"</h3>
  <data_table.Table table={@table} label="Other lines" class="listing other-lines">
    view cell(row, field) {
      if field == "actions" {
        <div class="row-buttons">
          <button class="ghost icon small" aria-label="Remove {row.spelled}" on.click={remove(row)}>
            <Icon name={icons.x}/>
          </button>
        </div>
      } else {
        {@table.cell_text(row, field)}
      }
    }
  </data_table.Table>
}
