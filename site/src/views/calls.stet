// The calls: a form to log one, and a table of them all.
import fields
import locale
import time { Date }
import extra/data_table { DataTable }
import ../logbook
import ../rules/log { Call }
import ../rules/verdict { Verdict }
import ../rules/whereabouts { Place }
import ./call_form { EditCall, NewCall }
import ./form_fields { RowButtons }
import ./transfer { TablePanel }
import ./wording { short_date }

// `standing` and `verdict` are those of the call's likeliest day.
data Row {
  id: Text,
  received: Date,
  day: Text,
  product: Text,
  part: Text,
  quantity: Int,
  code: Text,
  packed: Text,
  standing: Text,
  verdict: Verdict,
  note: Text,
}

Row is fields.Fields

const columns = [
  data_table.column("received", "Called", also_shows: ["day", "note"]),
  data_table.column("product", "Product", filter: true),
  data_table.column("part", "Part", filter: true),
  data_table.column("quantity", "Qty", searchable: false),
  data_table.column("code", "Code"),
  data_table.column("packed", "Packed", sortable: false),
  data_table.column("standing", "Verdict", filter: true),
  data_table.actions_column("Actions", width: 96),
]

// The newest comes first.
live rows = {
  var places = Map<Text, List<Place>>()
  for finding in logbook.latest_report.findings {
    for traced in finding.study.tracing.traces {
      places[traced.call.id] = whereabouts.places(traced, finding.study)
    }
  }

  logbook.log.calls.reversed().map(call => {
    row_for(call, places.get(call.id) else [], logbook.log.is_early(call.received))
  })
}

fn row_for(call: Call, places: [Place], is_early: Bool) -> Row {
  untraced = if is_early { "Before the log began" } else { "No matching day" }
  Row {
    id: call.id,
    received: call.received,
    day: locale.date(call.received),
    product: call.product,
    part: call.part,
    quantity: call.quantity,
    code: "{call.code}",
    packed: match places {
      [] => "–"
      [only] => short_date(only.packed)
      [likeliest, ..] => "{short_date(likeliest.packed)} or {places.size - 1} more"
    },
    standing: places.first()?.verdict.label else untraced,
    verdict: places.first()?.verdict else :suspect,
    note: call.note,
  }
}

pub view Calls() {
  var editing: Call? = none
  live table = data_table.table(@rows, row => row.id, columns, default_sort: "-received")

  <div class="desk">
    <section class="panel">
      <h2>"Log a call"</h2>
      <NewCall/>
    </section>
    <TablePanel
      title="Calls"
      columns="date, product, part, code, note, quantity"
      on.export={transfer.export_calls()}
    >
      <DataTable table={@table} label="Calls" empty="No calls yet.">
        view cell(row, field) {
          match field {
            "received" => <span>{row.day}<small class="note">{row.note}</small></span>
            "code" => <span class="code">{row.code}</span>
            "standing" => <span class="toned verdict-{row.verdict.name}">{row.standing}</span>
            "actions" => <RowButtons
              name="{row.part} {row.code} of {short_date(row.received)}"
              on.edit={@editing = find(row.id)}
              on.delete={delete(row.id)}
            />
            else => "{@table.cell_text(row, field)}"
          }
        }
      </DataTable>
    </TablePanel>
  </div>
  if @editing is some(call) {
    <EditCall key={call.id} call={call} on.close={@editing = none}/>
  }
}

fn find(id: Str) -> Call? { logbook.log.calls.first_where(call => call.id == id) }

fn delete(id: Str) {
  call = find(id) else return
  logbook.change([:call(call)], [], "Deleted {call.part} for {call.product}.")
}
