// The moves that this browser has saved, and what each is waiting for.
import fields
import icons { Icon }
import extra/data_table
import ../advice
import ../clock
import ../desk { Case }
import ../plan { outcome_for }
import ../progress
import ./parts { Stage, link_to, stage_of }

data Row { id: Int, domain: Text, customer: Text, next: Text, due: Text = "", stage: Stage = :plan }
Row is fields.Fields

fn row_for(case: Case) -> Row {
  row = Row { id: case.id, domain: case.move.domain, customer: case.move.customer, next: "Done" }
  match outcome_for(case.move, clock.now) {
    :blocked(obstacle) => Row { ..row, next: "Finish the interview", stage: stage_of(obstacle) }
    :ready(plan) => {
      slot = progress.next_slot(plan) else return row
      due = if progress.is_due(plan, clock.now) { "Now" } else { clock.day_and_time(slot.at) }
      Row { ..row, next: advice.headline(case.move, slot.step), due }
    }
  }
}

pub view CaseList() {
  live columns = [
    data_table.column("domain", "Domain", width: 220),
    data_table.column("customer", "Customer", width: 150),
    data_table.column("next", "Next step", sortable: false),
    data_table.column("due", "Due", sortable: false, width: 230),
    data_table.actions_column("Delete"),
  ]
  live table =
    data_table.table(desk.cases.map(row_for), row => "{row.id}", @columns, is_paged: false)

  <section class="shelf">
    <h2>"Your moves"</h2>
    <data_table.Table table={@table} label="Your moves" class="listing">
      view cell(row, field) {
        match field {
          "domain" => <a href={link_to(row.id, row.stage)}>{row.domain}</a>
          "due" if row.due == "Now" => <span class="badge warning">"Now"</span>
          "actions" => <button
            class="ghost icon small"
            aria-label="Delete {row.domain}"
            on.click={desk.delete(row.id)}
          >
            <Icon name={icons.trash_2}/>
          </button>
          else => "{@table.cell_text(row, field)}"
        }
      }
    </data_table.Table>
  </section>
}
