// When the log begins, and the setting that says so.
import locale
import time { Date }
import widgets/dialog
import ../logbook
import ../rules/drafts { Problem }
import ./form_fields { FieldMessage, focus_field }

pub view LogStart() {
  var is_setting = false
  live log = logbook.log
  live early_count = @log.calls.count(call => @log.is_early(call.received))

  <p class="log-start">
    if @log.kept_since is some(since) {
      "Log kept since {locale.date(since)}. "
      if @early_count > 0 {
        <span class="warning">
          "{@early_count.with_noun("call is", "calls are")} dated before that, and not counted. "
        </span>
      }
    } else if logbook.latest_report.log.calls.first() is some(earliest) {
      "The log begins with its earliest call, on {locale.date(earliest.received)}. "
    } else {
      "The log will begin with its earliest call. "
    }
    <button class="link" on.click={@is_setting = true}>
      if @log.kept_since is none { "Set when the log began" } else { "Change when the log began" }
    </button>
  </p>
  if logbook.latest_report.log.doubtful_start() is some((earliest, next)) {
    <p class="alert warning doubt">
      <span>
        "The earliest call is on {locale.date(earliest)}, and the next on {locale.date(next)}. "
        "If calls weren't being logged in between, sound days may be blamed. Check its date, or "
        <button class="link" on.click={@is_setting = true}>"say when the log began"</button>
        "."
      </span>
    </p>
  }
  if @is_setting { <SetStart on.close={@is_setting = false}/> }
}

view SetStart(on.close) {
  var typed = logbook.log.kept_since.map(since => "{since}") else ""
  var problem: Problem? = none

  fn save() {
    since = drafts.read_date(@typed, logbook.today) catch found {
      @problem = found
      focus_field("log-start", :date)
      return
    }

    logbook.change([], [:kept_since(since)], "The log is now kept since {locale.date(since)}.")
    on.close()
  }

  fn clear(since: Date) {
    logbook.change([:kept_since(since)], [], "The log now begins with its earliest call.")
    on.close()
  }

  <dialog.Dialog aria-label="When the log began" on.close={on.close()}>
    <h2>"When the log began"</h2>
    <form novalidate on.submit={save()}>
      <p>
        "Give the day from which every call has been logged. "
        "Earlier calls are kept, but count in no finding."
      </p>
      <label>
        "Log kept since"
        <input
          id="log-start-date"
          type="date"
          max="{logbook.today}"
          value={edit @typed}
          on.input={@problem = none}
        />
      </label>
      <FieldMessage problem={@problem} field={:date}/>
      <footer>
        if logbook.log.kept_since is some(since) {
          <button type="button" on.click={clear(since)}>"Clear the date"</button>
        }
        <button type="button" on.click={on.close()}>"Cancel"</button>
        <button class="primary">"Save the date"</button>
      </footer>
    </form>
  </dialog.Dialog>
}
