import ../rules/finding_helpers { hinge_pool }
import ../rules/helpers { batch, call, calls_about, dates, day, known_delay }
import ../rules/log { Log }
import ../rules/worked_logs { beds, joined, july_24, run_of_desks, shelves_bad_on, slow_desks }

const calendar = Calendar { first: day(0), last: day(99) }

// Day 79 is bad, and half its calls are in. One call could be from day 0 or day 1.
fn example() -> Study {
  calls = [call(18, "26010[12]")] + calls_about(79, 10)
  batches = [batch(0, 3000), batch(1, 1000), batch(79, 100)]
  Study(calls, batches, known_delay(), Period { first: day(0), last: day(99) })
}

fn plot() -> Plot { Plot.of(example(), known_delay().usual, day(99)) }

test "a column shows complaints per carton, and where a bad day's will end up" {
  shown = plot().columns
  expect shown.map(it => (it.rate * 1000.0).to_fixed(2)) == ["0.25", "0.25", "100.00"]
  expect shown.map(it => (it.final_rate * 1000.0).to_fixed(0)) == ["0", "0", "202"]
}

test "a smudged call has a thread to each day, and calls that agree share one" {
  found = plot().threads.map(it => (it.called, it.batch, (it.complaints + 5000) / 10_000))
  expect found == [(day(99), 2, 1000), (day(18), 0, 75), (day(18), 1, 25)]
}

test "each call has a dot, in a pile for its day" {
  found = plot().dots
  expect found.size == 11 and not found[0].is_certain
  expect found[10] == Dot { called: day(99), level: 9, is_certain: true, verdict: :bad }
}

test "the pointer picks the nearest packing day" {
  shown = plot().columns
  expect [0.0, 39.0, 42.0].map(across => nearest(shown, calendar, across)) == [0, 1, 2]
}

test "a close-up holds the stretch, and doesn't run past today" {
  expect Calendars.of(example(), day(99)).close == Calendar { first: day(30), last: day(99) }
  expect Calendars.of(example(), day(300)).close == Calendar { first: day(69), last: day(138) }
}

test "days in a row with one verdict make one span" {
  expect spans(example().days).map(span => (span.first, span.last, span.verdict))
    == [(day(0), day(1), :unknown), (day(79), day(79), :bad)]
}

fn pool_plot(log: Log) -> Plot { Plot.of_pool(hinge_pool(log), log.period(july_24)) }

// Day 104 is the first of the desks' 20, and has 100 columns before it.
test "among several products, a column has them all, and each call leads to its own day" {
  shown = pool_plot(run_of_desks())
  column = shown.columns[100]
  expect (column.packed, column.cartons, column.complaints) == (day(104), 1200, 5_000_000)
  expect (column.expected else 0.0).is_near(5.0, 0.05) and column.heard.is_near(1.0, 0.01)
  expect shown.dots.size == 251 and shown.threads.sum(thread => thread.complaints) == 251_000_000
  expect shown.threads.filter(thread => thread.batch == 100).map(it => it.called).sorted()
    == [116, 119, 124, 129, 134].map(day)
}

test "a day in a shared stretch shows the calls that each product is still to bring" {
  shown = pool_plot(joined([beds(), shelves_bad_on(dates("2026-06-19", "2026-06-25"))]))
  to_come = shown.columns.map(it => (it.final_rate - it.rate) * F64(it.cartons))

  // The shelves' curve has 23% of that day's ten calls to come, and the beds' has 1% of their ten.
  expect to_come[165].is_near(2.3 + 0.1, 0.05) and to_come[164] == 0.0
}

test "a slow product's last days don't shade the clean days that follow them" {
  desks = Log(slow_desks().calls, slow_desks().batches[..150])
  shown = pool_plot(joined([beds(), desks])).columns
  expect shown[149].verdict == :too_recent and shown[150].verdict == :clean
  expect first_unopened(shown) == day(188)
}
