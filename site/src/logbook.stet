// The log that's open, and what the page makes of it today.
import ./rules/report { Report }
import ./rules/sample

pub live log = sample.sample_log()
pub live today = sample.today
pub live latest_report = Report(@log, @today)
