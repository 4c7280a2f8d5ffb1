// Logging a call, and correcting one.
import locale
import time { Date }
import widgets/dialog
import ../logbook
import ../rules/drafts { CallDraft }
import ../rules/log { Call }
import ../rules/sample
import ./carton_stamp { Preview, Stamp }
import ./form_fields { ChangedWarning, FieldMessage, NameField, focus_field }

// These outlast the form, so that the clerk can add a missing total in the middle of a call. The
// sample has its own, since its today is another day.
var own_draft = CallDraft { received: "{logbook.local_today}" }
var sample_draft = CallDraft { received: "{sample.today}" }

// A day that the form only stayed on because a call was half entered when it ended.
var held_over: Date? = none

task move_on_at_midnight {
  loop {
    ending = logbook.local_today
    await until logbook.local_today != ending
    if @own_draft.received != "{ending}" { continue }
    if @own_draft.is_idle() {
      @own_draft.received = "{logbook.local_today}"
    } else {
      @held_over = ending
    }
  }
}

pub view NewCall() {
  if logbook.source == :own {
    <NewCallForm draft={edit @own_draft} on.logged={release_held_day(value)}/>
  } else {
    <NewCallForm draft={edit @sample_draft}/>
  }
}

// Otherwise one call at midnight would backdate all of the morning's.
fn release_held_day(call: Call) {
  if call.received == @held_over { @own_draft.received = "{logbook.local_today}" }
  @held_over = none
}

view NewCallForm(edit draft: CallDraft, on.logged: Call) {
  fn log_call(call: Call) {
    logbook.change(
      [],
      [:call(Call { ..call, id: logbook.new_call_id() })],
      "Logged {call.part} for {call.product}, with code {call.code}.",
    )
    @draft = CallDraft { received: @draft.received }
    on.logged(call)
    focus_field("new-call", :product)
  }

  <CallForm form_id="new-call" draft={edit @draft} on.save={log_call(value)}>
    <button class="primary">"Log the call"</button>
  </CallForm>
}

pub view EditCall(call: Call, on.close) {
  var draft = CallDraft.of(call)

  fn save(changed: Call) {
    logbook.change([], [:call(changed)], "Saved {changed.part} for {changed.product}.")
    on.close()
  }

  <dialog.Dialog aria-label="Edit a call" on.close={on.close()}>
    <h2>"Edit a call"</h2>
    if not logbook.log.calls.has(call) { <ChangedWarning noun="call"/> }
    <CallForm form_id="edit-call" draft={edit @draft} call_id={call.id} on.save={save(value)}>
      <button type="button" on.click={on.close()}>"Cancel"</button>
      <button class="primary">"Save changes"</button>
    </CallForm>
  </dialog.Dialog>
}

view CallForm(
  form_id: HtmlName,
  edit draft: CallDraft,
  call_id: Str = "",
  on.save: Call,
  children: view(),
) {
  var is_checking = false
  live problem = if @is_checking { @draft.problem(logbook.today) } else { none }

  live is_early = Date.parse(@draft.received) is some(day) and logbook.log.is_early(day)

  // The note and the quantity are left out, so that typing them doesn't trace the call again.
  live bare = CallDraft { ..@draft, note: "", quantity: "" }
  live traceable: Call? = @bare.to_call(call_id, logbook.today) catch _ { none }

  fn submit() {
    call = @draft.to_call(call_id, logbook.today) catch found {
      @is_checking = true
      focus_field(form_id, found.field)
      return
    }

    @is_checking = false
    on.save(call)
  }

  <form novalidate on.submit={submit()}>
    <NameField
      id="{form_id}-product"
      label="Product"
      name={edit @draft.product}
      known={logbook.log.products()}
    />
    <FieldMessage problem={@problem} field={:product}/>
    <div class="pair counted">
      <NameField
        id="{form_id}-part"
        label="Missing part"
        name={edit @draft.part}
        known={logbook.log.parts()}
      />
      <label>
        "How many"
        <input
          id="{form_id}-quantity"
          inputmode="numeric"
          autocomplete="off"
          value={edit @draft.quantity}
        />
      </label>
    </div>
    <FieldMessage problem={@problem} field={:part}/>
    <FieldMessage problem={@problem} field={:quantity}/>
    <label>
      "Date code"
      <input
        id="{form_id}-code"
        class="code"
        autocomplete="off"
        spellcheck="false"
        value={edit @draft.code}
      />
      <small>
        "Type ? for a smudge, or [38] for a 3 or an 8. Leave it blank if none can be read."
      </small>
    </label>
    <FieldMessage problem={@problem} field={:code}/>
    <Stamp typed={@draft.code}/>
    <div class="pair">
      <label>
        "Called on"
        <input id="{form_id}-date" type="date" max="{logbook.today}" value={edit @draft.received}/>
      </label>
      <label>
        "Note"
        <input
          id="{form_id}-note"
          autocomplete="off"
          placeholder="Optional"
          value={edit @draft.note}
        />
      </label>
    </div>
    <FieldMessage problem={@problem} field={:date}/>
    if @is_early {
      <p class="alert warning">
        "That's before the log began, on {locale.date(logbook.latest_report.period.first)}. "
        "The call will be kept, but will count in no finding."
      </p>
    }
    <footer>children()</footer>
    if not @is_early and @traceable is some(call) { <Preview call={call}/> }
  </form>
}
