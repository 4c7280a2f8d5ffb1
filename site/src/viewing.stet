// Which finding is on show, and as of which day.
import time { days_between }
import ./charts/axes
import ./logbook
import ./rules/overview { Overview, Topic }
import ./rules/report { Report }

// A replay takes about this many steps, however long the log is.
const replay_steps = 150

var chosen: Topic? = none
var wanted_days_back = 0

pub live most_days_back = max(days_between(logbook.latest_report.period.first, logbook.today), 0)
pub live days_back = min(@wanted_days_back, @most_days_back)
pub live shown_day = axes.days_after(logbook.today, -@days_back)

pub live shown_report = if @days_back == 0 {
  logbook.latest_report
} else {
  Report(logbook.log, @shown_day)
}

pub live shown_overview = if @days_back == 0 {
  logbook.latest_overview
} else {
  Overview(@shown_report, logbook.choices)
}

// Until a part is chosen, it's the one that's most urgent today, so a replay follows one story. A
// part that's down to one product stays on show, so that the others can be brought back.
pub live topic: Topic? = {
  listed = logbook.latest_overview.listed
  match @chosen {
    some(picked) if logbook.latest_overview.has(picked) => picked
    some(:all_products(part)) if listed.first_where(it => it.topic.part() == part) is some(same) =>
      same.topic
    else => listed.first()?.topic
  }
}

pub fn choose(picked: Topic) { @chosen = picked }

// Follows a link from one finding to another, which may have been far down the page.
pub fn follow(picked: Topic) {
  @chosen = picked
  Window.focus("finding")
}

// Keeps the finding on show through a change that may reorder the list.
pub fn stay() { @chosen = @topic }

pub fn look_back(days: Int) {
  replay.stop()
  @wanted_days_back = days
}

// Plays on from the day that's shown, or if that's today, from the log's start.
pub action replay() {
  skip if running

  if @days_back == 0 { @wanted_days_back = @most_days_back }
  while @days_back > 0 {
    await sleep(80ms)
    @wanted_days_back = max(@days_back - @most_days_back.ceil_div(replay_steps), 0)
  }
}
