// The stage that follows each service's names, one record at a time.
import fields
import icons { Icon }
import extra/data_table
import ../desk
import ../dns { Question, Record }
import ../entries { spell_seconds }
import ../move { Move }
import ../plan { Outcome }
import ../warnings
import ../words
import ../zone_text
import ./mail_hosts { MailHosts }
import ./other_names { OtherNames }
import ./paste { PasteDialog }
import ./record_form { RecordForm }
import ./warning_note { WarningNote }

pub view Records(id: Int, move: Move, asking: Question?, outcome: Outcome, on.finish) {
  fn save(record: Record) {
    desk.answer(id, (edit it) => it.zone.put(record))
    on.finish()
  }

  if asking is some(question) {
    <RecordForm
      key={question}
      move={move}
      question={question}
      known={move.zone.get(question)}
      on.save={save(value)}
      on.cancel={on.finish()}
    />
  } else {
    // The hosts stay on the screen, so that their answers can be changed.
    if outcome is not :blocked(:dead_end(_)) { <MailHosts id={id} move={move}/> }
    if outcome is :blocked(:unmarked(names)) {
      <OtherNames id={id} move={move} unmarked={names}/>
    } else if outcome is not :blocked(:unasked_hosts(_)) {
      <Findings id={id} move={move}/>
    }
  }
}

view Findings(id: Int, move: Move) {
  entangled = move.entangled()

  if warnings.not_followed(move) is [warning] {
    <h2>"Not every name has been followed"</h2>
    <WarningNote id={id} warning={warning}/>
  } else {
    <h2>"Every name has been followed"</h2>
  }
  if not entangled.is_empty() {
    <p class="finding harm">
      <Icon name={icons.triangle_alert}/>
      "A record that's about to change is also the way to {words.mention_all(entangled)}, which should stay. The plan will separate them before anything is switched."
    </p>
  } else if not move.staying().is_empty() {
    <p class="finding good">
      <Icon name={icons.circle_check}/>
      "Nothing that's staying depends on a name that's moving."
    </p>
  }
  <p class="hint">"Read the records back to the customer, and correct any that are wrong."</p>
}

data Row { name: Text, kind: Text, value: Text, lifetime: Text, is_mail: Bool }
Row is fields.Fields

fn row_for(record: Record) -> Row {
  Row {
    name: record.question.name,
    kind: zone_text.kinds(record),
    value: zone_text.lines(record).map(line => line.value).join(", "),
    lifetime: if record.answer == :nothing { "" } else { spell_seconds(record.lifetime) },
    is_mail: record.question.kind == :mail,
  }
}

fn Row.question(self) -> Question {
  if @is_mail { dns.mail(@name) } else { dns.host(@name) }
}

fn Row.label(self) -> Text {
  if @is_mail { "MX of {@name}" } else { @name }
}

pub view RecordTable(id: Int, move: Move, edit correcting: Question?) {
  var is_pasting = false
  var has_read_automatic = false

  live columns = [
    data_table.column("name", "Name", sortable: false),
    data_table.column("kind", "Type", sortable: false),
    data_table.column("value", "Value", sortable: false),
    data_table.column("lifetime", "Lifetime", sortable: false),
    data_table.actions_column("Change", width: 88),
  ]
  live table =
    data_table.table(move.zone.records.map(row_for), row => row.label(), @columns, is_paged: false)

  fn forget(question: Question) {
    desk.answer(id, (edit it) => it.zone.forget(question))
    if @correcting == question { @correcting = none }
  }

  <div class="row">
    <h3 class="eyebrow">"Records so far"</h3>
    <button class="small end" on.click={@is_pasting = true}>
      <Icon name={icons.clipboard_paste}/>"Paste a zone file"
    </button>
  </div>
  if @is_pasting {
    <PasteDialog
      id={id}
      domain={move.domain}
      on.close={@is_pasting = false}
      on.add={(@correcting, @has_read_automatic) = (none, value)}
    />
  }
  if @has_read_automatic {
    <p class="finding caution" role="status">
      <Icon name={icons.info}/>
      "A pasted lifetime of 1 was read as 5 minutes, since a panel may write 1 for “Auto”. If it's really a second, correct the record."
    </p>
  }
  <data_table.Table
    table={@table}
    label="Records"
    empty="The records will be listed here."
    class="listing"
  >
    view cell(row, field) {
      if field == "actions" {
        <div class="row-buttons">
          <button
            class="ghost icon small"
            aria-label="Correct {row.label()}"
            on.click={@correcting = row.question()}
          >
            <Icon name={icons.pencil}/>
          </button>
          <button
            class="ghost icon small"
            aria-label="Forget {row.label()}"
            on.click={forget(row.question())}
          >
            <Icon name={icons.x}/>
          </button>
        </div>
      } else {
        {@table.cell_text(row, field)}
      }
    }
  </data_table.Table>
}
