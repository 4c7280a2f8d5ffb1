# Reviews

## 2027-01-09, at 2eae41c

Day 0 is 2026-01-05, and today is 2026-07-24 (day 200). A call is for one Hinge, has a whole code,
and is logged only if it has come by today, unless a case says otherwise. The *sound Shelf* has 200
cartons on each of days 0 to 200. Each day draws one call, after 12, 16, 19, 22, 25, 28, 32, 37, 44
and 55 days in turn, with the first for days 0, 10, 20 and so on. Its forecast is 30, which is
right. The *busy Bed* has 1,000 cartons on each of those days, and each draws ten calls, after 8, 9,
10, 11, 12, 12, 13, 14, 16 and 18 days.

### What was tried

The built page was driven in Chromium: the edges of "How many", 29 odd names, notes and ids through
a reload, an export and an import, broken and cut-off files, one file twice, double clicks, undo,
two tabs editing one call, midnight, looking back, and a phone's width. None lost a saved entry.
With 100 products, 78,300 totals and 14,593 calls, logging a call took 5 seconds and a reload 9. A
throwaway test ran 700 odd factories with no panic, and 1,080 sound ones with nine shapes of delay.
A rollback, a full disk and other browsers weren't tried.

### Bugs, worst first

**1. A sound line whose cartons spend weeks in transit is blamed, and gets a sixth of its spares.**

- **Input:** the busy Bed, with every call 42 days later, so after 50 to 60 days. 1,467 calls are
  logged.
- **Right answer:** no stretch, and about 543 pieces to come. Every day draws the same ten calls per
  1,000 cartons, and SPEC.md says to allow for cartons that haven't been opened. The calls come in
  one wave, and the product has its own delay.
- **What it did:** "Likely bad stretch: Jan 5 to Jun 4, 2026. The 151,000 cartons packed then drew
  1,467 complaints, where the usual rate would give 0." That's every day that has had a call. The
  forecast is 88 pieces, "Probably 58 to 123", with no warning.
- **It also happens** with waits of 42, 43, 45, 47, 50, 54, 59, 66, 77 and 100 days (178 for 583),
  and with the log-normal waits that README.md takes for granted. With a median of 56 days and a
  deviation of 0.08 in their logarithm, 8 of 10 random sound factories were likely bad, with
  forecasts of 79 to 188 for about 560. With 0.12, none was. Nor was the busy Bed at 30 days later,
  or a Bed with one call a day after 58 to 66 days. Only 11 of the 1,080 factories above, which pack
  on weekdays and have smudged codes, were likely bad.

**2. An imported 0 whose date can't be read is passed over without a word.** This one is small.

- **Input:** the log has 200 Bed on 2026-07-01. Import a file headed `date,product,cartons`, with
  the rows `01/07/2026,Bed,0` and `2026-07-02,Bed,5`.
- **Right answer:** the file is refused at line 2. README.md says that a file is imported whole or
  not at all, and that one bad row refuses it.
- **What it did:** "Imported 1 total.", and the 200 stays. The row `2026-7-1,Bed,0` is passed over
  too, though `2026-7-1,Bed,7` refuses its file.

### For the owner to decide

Each of these was seen, and could cost a user something. Most follow from a rule or a limit that
README.md gives.

Too many spares:

- **Two quick calls can multiply the order.** Add two calls about day 198 to the sound Shelf, after
  1 and 2 days. It's "Likely bad", with 229 pieces (1 to 627), and 12,254.9 complaints per 1,000
  opened. The sample does it too: on November 27 its sound Shelf pin has 138 (1 to 1,055), where it
  had 13 three days before.
- **Five calls in a young log can order a spare for every carton.** Shelf has 200 cartons on each of
  days 190 to 200, and days 190 to 194 draw one call each, after 2, 3, 4, 5 and 6 days. The forecast
  is 2,196 pieces, "A rough guess: 970 to 2,200".
- **"All products" allows for one line's fault in a slow product.** With ten times the calls for the
  busy Bed's days 170 to 176, beside a sound slow Desk, it gave 285. Their own figures add up to
  231, and 213 will come.

Too few spares:

- **A second wave that hasn't begun is invisible.** Bed has 1,000 cartons on each of days 100 to
  200, each drawing calls after 8, 10, 12, 14, 18, 100, 110, 120, 130 and 140 days. Days are clean
  at 18 days old, with half their calls in, and the forecast is 67, "Probably 56 to 78", for 566.
  That's worse than README.md's "at worst 75%".
- **Totals that lag shrink the forecast.** With the busy Bed's last 30 totals not yet entered, and
  one code in ten blank, it's 7, "Probably 4 to 10", for 123. With no totals for a bad week, Shelf
  has "No bad stretch so far". The only sign is the count of calls with no matching day.
- **A fault that leaves out more pieces** gave 114 (83 to 147) for 234. That's the sound Shelf with
  ten more calls for 4, one after each wait, from each of days 178 to 184.
- **With few calls or a young log, the range can stop at the main figure,** as in "25 pieces, A
  rough guess: 0 to 25". That happened in 35 findings of the 700 odd factories, and in 18 the true
  number was higher.
- **A slow product that borrows its delay** had 1 (0 to 3) for 103, and a fault in the last twelve
  days, with no call yet, left the sound Shelf at 30 for 150.

A wrong verdict:

- **Two misdated calls get no warning.** Give the sound Shelf totals and calls from day -200, log
  only the calls from May 2, and add two with blank codes on July 20 and 21, 2025. March 24 to July
  5 is "Likely bad". "Log kept since" mends it, but isn't exported, so a restored backup brings it
  back, again with no warning.
- **A product whose calls were logged from a later day than the others' is blamed.** Beside the busy
  Bed, the sound Shelf with only its calls from day 130 is "Likely bad" from April 12 to July 5.
- **A product that was bad from its first day to its last** has "No bad stretch so far", also in
  "All products", even at 503 complaints per 1,000 beside another product's 5.

Entries:

- **Clicking "How many" and typing 4 logs 14,** since the 1 stays. Tabbing to it gives 4. The notice
  doesn't give the number.
- **A column headed `Qty` or `How many`,** which are the page's own words, is ignored with no
  warning, and every call gets 1.
- **A spreadsheet's own `id` column can drop new calls.** If each month's file is numbered from 1,
  the second month's rows are "skipped … already in the log", though they say something else.
- **Importing a file with no ids again,** after correcting a call's number, adds that call again.
