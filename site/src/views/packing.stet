// The daily packing totals: a form to add one, and a table of them all.
import fields
import locale
import time { Date }
import extra/data_table { DataTable }
import widgets/dialog
import ../charts/axes
import ../logbook
import ../rules/drafts { BatchDraft }
import ../rules/log { Batch }
import ../rules/sample
import ./form_fields { ChangedWarning, FieldMessage, NameField, RowButtons, focus_field }
import ./transfer { TablePanel }
import ./wording { cartons, short_date }

data Row { id: Text, packed: Date, day: Text, product: Text, cartons: Int }

Row is fields.Fields

fn row_for(batch: Batch) -> Row {
  day = locale.date(batch.packed)
  Row { id: batch.id(), packed: batch.packed, day, product: batch.product, cartons: batch.cartons }
}

const columns = [
  data_table.column("packed", "Packed", also_shows: ["day"]),
  data_table.column("product", "Product", filter: true),
  data_table.column("cartons", "Cartons", numeric: true),
  data_table.actions_column("Actions", width: 96),
]

pub view Packing() {
  var editing: Batch? = none
  live rows = logbook.log.batches.map(row_for)
  live table = data_table.table(@rows, row => row.id, columns, default_sort: "-packed")

  <div class="desk">
    <section class="panel">
      <h2>"Add a day's total"</h2>
      if logbook.source == :own {
        <NewTotal draft={edit @own_draft}/>
      } else {
        <NewTotal draft={edit @sample_draft}/>
      }
    </section>
    <TablePanel
      title="Packing totals"
      columns="date, product, cartons"
      on.export={transfer.export_batches()}
    >
      <DataTable
        table={@table}
        label="Packing totals"
        empty="No totals yet. Calls can only be traced to days that have one."
      >
        view cell(row, field) {
          match field {
            "packed" => "{row.day}"
            "cartons" => "{locale.number(row.cartons)}"
            "actions" => <RowButtons
              name="{row.product} on {short_date(row.packed)}"
              on.edit={@editing = find(row.id)}
              on.delete={delete(row.id)}
            />
            else => "{@table.cell_text(row, field)}"
          }
        }
      </DataTable>
    </TablePanel>
  </div>
  if @editing is some(batch) {
    <EditTotal key={batch.id()} batch={batch} on.close={@editing = none}/>
  }
}

fn find(id: Str) -> Batch? { logbook.log.batches.first_where(batch => batch.id() == id) }

fn describe(batch: Batch) -> Text {
  "{cartons(batch.cartons)} of {batch.product} on {short_date(batch.packed)}"
}

fn delete(id: Str) {
  batch = find(id) else return
  logbook.change([:batch(batch)], [], "Deleted {describe(batch)}.")
}

// These outlast the form, as a new call's do.
var own_draft = BatchDraft { packed: "{logbook.local_today}" }
var sample_draft = BatchDraft { packed: "{sample.today}" }

task move_on_at_midnight {
  loop {
    ending = logbook.local_today
    await until logbook.local_today != ending
    if @own_draft.packed == "{ending}" and @own_draft.is_idle() {
      @own_draft.packed = "{logbook.local_today}"
    }
  }
}

view NewTotal(edit draft: BatchDraft) {
  // The date moves on by itself, so that a run of days takes only a number and Enter for each.
  fn add(batch: Batch) {
    logbook.change([], [:batch(batch)], "Saved {describe(batch)}.")
    next_day = min(axes.days_after(batch.packed, 1), logbook.today)
    @draft = BatchDraft { packed: "{next_day}", product: batch.product }
    focus_field("new-total", :cartons)
  }

  <TotalForm form_id="new-total" draft={edit @draft} on.save={add(value)}>
    <button class="primary">"Save the total"</button>
  </TotalForm>
}

view EditTotal(batch: Batch, on.close) {
  var draft = BatchDraft.of(batch)

  fn save(changed: Batch) {
    logbook.change([:batch(batch)], [:batch(changed)], "Saved {describe(changed)}.")
    on.close()
  }

  <dialog.Dialog aria-label="Edit a total" on.close={on.close()}>
    <h2>"Edit a total"</h2>
    if not logbook.log.batches.has(batch) { <ChangedWarning noun="total"/> }
    <TotalForm
      form_id="edit-total"
      draft={edit @draft}
      original_id={batch.id()}
      on.save={save(value)}
    >
      <button type="button" on.click={on.close()}>"Cancel"</button>
      <button class="primary">"Save changes"</button>
    </TotalForm>
  </dialog.Dialog>
}

view TotalForm(
  form_id: HtmlName,
  edit draft: BatchDraft,
  original_id: Str = "",
  on.save: Batch,
  children: view(),
) {
  var is_checking = false
  live problem = if @is_checking { @draft.problem(logbook.today) } else { none }
  live replaced = match @draft.target_id(logbook.today) {
    some(id) if id != original_id => find(id)
    else => none
  }

  fn submit() {
    batch = @draft.to_batch(logbook.today) catch found {
      @is_checking = true
      focus_field(form_id, found.field)
      return
    }

    @is_checking = false
    on.save(batch)
  }

  <form novalidate on.submit={submit()}>
    <NameField
      id="{form_id}-product"
      label="Product"
      name={edit @draft.product}
      known={logbook.log.products()}
    />
    <FieldMessage problem={@problem} field={:product}/>
    <label>
      "Packed on"
      <input id="{form_id}-date" type="date" max="{logbook.today}" value={edit @draft.packed}/>
    </label>
    <FieldMessage problem={@problem} field={:date}/>
    <label>
      "Cartons packed"
      <input
        id="{form_id}-cartons"
        inputmode="numeric"
        autocomplete="off"
        value={edit @draft.cartons}
      />
    </label>
    <FieldMessage problem={@problem} field={:cartons}/>
    if @replaced is some(batch) {
      <p class="alert warning">"This will replace the {describe(batch)}."</p>
    }
    <footer>children()</footer>
  </form>
}
