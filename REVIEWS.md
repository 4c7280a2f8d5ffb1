# Reviews

## 2027-01-09, at 2eae41c

Day 0 is 2026-01-05, and today is 2026-07-24 (day 200). A call is for one Hinge, has a whole code,
and is logged only if it has come by today, unless a case says otherwise. The *sound Shelf* has 200
cartons on each of days 0 to 200. Each day draws one call, after 12, 16, 19, 22, 25, 28, 32, 37, 44
and 55 days in turn, with the first for days 0, 10, 20 and so on. Its forecast is 30, which is
right. The *busy Bed* has 1,000 cartons on each of those days, and each draws ten calls, after 8, 9,
10, 11, 12, 12, 13, 14, 16 and 18 days.

### What was tried

The built page was driven in Chromium: the edges of "How many", 29 odd names, notes and ids through
a reload, an export and an import, broken and cut-off files, one file twice, double clicks, undo,
two tabs editing one call, midnight, looking back, and a phone's width. None lost a saved entry.
With 100 products, 78,300 totals and 14,593 calls, logging a call took 5 seconds and a reload 9. A
throwaway test ran 700 odd factories with no panic, and 1,080 sound ones with nine shapes of delay.
A rollback, a full disk and other browsers weren't tried.

### Bugs, worst first

**1. A sound line whose cartons spend weeks in transit is blamed, and gets a sixth of its spares.**

- **Input:** the busy Bed, with every call 42 days later, so after 50 to 60 days. 1,467 calls are
  logged.
- **Right answer:** no stretch, and about 543 pieces to come. Every day draws the same ten calls per
  1,000 cartons, and SPEC.md says to allow for cartons that haven't been opened. The calls come in
  one wave, and the product has its own delay.
- **What it did:** "Likely bad stretch: Jan 5 to Jun 4, 2026. The 151,000 cartons packed then drew
  1,467 complaints, where the usual rate would give 0." That's every day that has had a call. The
  forecast is 88 pieces, "Probably 58 to 123", with no warning.
- **It also happens** with waits of 42, 43, 45, 47, 50, 54, 59, 66, 77 and 100 days (178 for 583),
  and with the log-normal waits that README.md takes for granted. With a median of 56 days and a
  deviation of 0.08 in their logarithm, 8 of 10 random sound factories were likely bad, with
  forecasts of 79 to 188 for about 560. With 0.12, none was. Nor was the busy Bed at 30 days later,
  or a Bed with one call a day after 58 to 66 days. Only 11 of the 1,080 factories above, which pack
  on weekdays and have smudged codes, were likely bad.

**2. An imported 0 whose date can't be read is passed over without a word.** This one is small.

- **Input:** the log has 200 Bed on 2026-07-01. Import a file headed `date,product,cartons`, with
  the rows `01/07/2026,Bed,0` and `2026-07-02,Bed,5`.
- **Right answer:** the file is refused at line 2. README.md says that a file is imported whole or
  not at all, and that one bad row refuses it.
- **What it did:** "Imported 1 total.", and the 200 stays. The row `2026-7-1,Bed,0` is passed over
  too, though `2026-7-1,Bed,7` refuses its file.

### For the owner to decide

Each of these was seen, and could cost a user something. Most follow from a rule or a limit that
README.md gives.

Too many spares:

- **Two quick calls can multiply the order.** Add two calls about day 198 to the sound Shelf, after
  1 and 2 days. It's "Likely bad", with 229 pieces (1 to 627), and 12,254.9 complaints per 1,000
  opened. The sample does it too: on November 27 its sound Shelf pin has 138 (1 to 1,055), where it
  had 13 three days before.
- **Five calls in a young log can order a spare for every carton.** Shelf has 200 cartons on each of
  days 190 to 200, and days 190 to 194 draw one call each, after 2, 3, 4, 5 and 6 days. The forecast
  is 2,196 pieces, "A rough guess: 970 to 2,200".
- **"All products" allows for one line's fault in a slow product.** With ten times the calls for the
  busy Bed's days 170 to 176, beside a sound slow Desk, it gave 285. Their own figures add up to
  231, and 213 will come.

Too few spares:

- **A second wave that hasn't begun is invisible.** Bed has 1,000 cartons on each of days 100 to
  200, each drawing calls after 8, 10, 12, 14, 18, 100, 110, 120, 130 and 140 days. Days are clean
  at 18 days old, with half their calls in, and the forecast is 67, "Probably 56 to 78", for 566.
  That's worse than README.md's "at worst 75%".
- **Totals that lag shrink the forecast.** With the busy Bed's last 30 totals not yet entered, and
  one code in ten blank, it's 7, "Probably 4 to 10", for 123. With no totals for a bad week, Shelf
  has "No bad stretch so far". The only sign is the count of calls with no matching day.
- **A fault that leaves out more pieces** gave 114 (83 to 147) for 234. That's the sound Shelf with
  ten more calls for 4, one after each wait, from each of days 178 to 184.
- **With few calls or a young log, the range can stop at the main figure,** as in "25 pieces, A
  rough guess: 0 to 25". That happened in 35 findings of the 700 odd factories, and in 18 the true
  number was higher.
- **A slow product that borrows its delay** had 1 (0 to 3) for 103, and a fault in the last twelve
  days, with no call yet, left the sound Shelf at 30 for 150.

A wrong verdict:

- **Two misdated calls get no warning.** Give the sound Shelf totals and calls from day -200, log
  only the calls from May 2, and add two with blank codes on July 20 and 21, 2025. March 24 to July
  5 is "Likely bad". "Log kept since" mends it, but isn't exported, so a restored backup brings it
  back, again with no warning.
- **A product whose calls were logged from a later day than the others' is blamed.** Beside the busy
  Bed, the sound Shelf with only its calls from day 130 is "Likely bad" from April 12 to July 5.
- **A product that was bad from its first day to its last** has "No bad stretch so far", also in
  "All products", even at 503 complaints per 1,000 beside another product's 5.

Entries:

- **Clicking "How many" and typing 4 logs 14,** since the 1 stays. Tabbing to it gives 4. The notice
  doesn't give the number.
- **A column headed `Qty` or `How many`,** which are the page's own words, is ignored with no
  warning, and every call gets 1.
- **A spreadsheet's own `id` column can drop new calls.** If each month's file is numbered from 1,
  the second month's rows are "skipped … already in the log", though they say something else.
- **Importing a file with no ids again,** after correcting a call's number, adds that call again.

## 2027-01-09, a second review, at 8b5c83c

The code is as it was above, and so are the days, the sound Shelf and the busy Bed. The *bad Shelf*
is the sound Shelf with 20 more calls from each of days 175 to 184, two after each of its ten waits.
Its forecast is 158 (131 to 186), and 166 will come. A *random* product packs about 200 cartons on
each weekday and draws 5 calls per 1,000, with a third of the codes smudged and log-normal waits of
about 26 days.

### What was tried

All of it was in the released page, in Chromium. The findings were tried on faults that worsen or
ease, overlap in two products, come every Monday, or have only blank or half-legible codes. They
were also tried on a break in packing, a discontinued product, totals from before the log, and 240
random factories. The entries were tried with full storage, a crash during an import of 20,000
calls, a rollback, six time zones, 17 odd files, a double click on Delete, moving a total onto
another, and the tables' search, sort, filter and pages. Full storage was reported and the next save
caught up, and a crash left all of an import or none. Other browsers weren't tried.

### Bugs, worst first

**1. A fault that gets worse has under half of its spares forecast.**

- **Input:** the bad Shelf, where each of days 115 to 174 draws its one call three times over. So
  the rate is 3 times the usual for 60 days, and then 21 times for ten. 343 calls are logged.
- **Right answer:** about 178 pieces. It's the bad Shelf with more calls, so it can't need fewer
  spares. The page gets each fault right by itself. It also gives 181 if days 171 to 174 are sound.
- **What it did:** 73 pieces, "Probably 36 to 120", and 120 "if it hasn't stopped", for one stretch
  from Apr 30 to Jul 8. The chart has 60 logged for the last week and 23 expected for the next, when
  58 will come.
- **How often:** in 40 random factories with these two faults, the forecasts came to 68% of the true
  number, which was above the range in 23. With only the second fault it was 99%, and 9.

**2. "All products" can need fewer spares than one of its products.**

- **Input:** the bad Shelf, beside a Desk that's like the sound Shelf. Each of Desk's days 100 to
  190 draws two more calls, both after the wait that the sound Shelf has three days later. So day
  100's come after 22 days. 550 calls are logged.
- **Right answer:** about 234 pieces, of which 166 are Shelf's. README.md says that a product with
  a stretch of its own there goes by its own complaints, and both have one.
- **What it did:** the list has 158 to come for Shelf, 64 for Desk, and 115 for All products. That's
  "Probably 66 to 171", and 144 "if it hasn't stopped". Nothing is said to be left out.
- **How often:** in 15 of 40 random factories with these faults, All products was below Shelf alone.
  Each product's own stretch is right here, so mending bug 1 may not mend this.

**3. Two late calls condemn half a year of sound packing from before the log.**

- **Input:** the sound Shelf with totals and calls from day -700, and only the calls from day 0
  logged. README.md asks for totals that go back as far as the calls' cartons. Add a call on
  2026-02-24 with code 241201, and one on 2026-05-05 with code 240515.
- **Right answer:** no stretch. These are two cartons that sat in a loft, and the page has heard
  next to nothing of those days, which have "Too little to go on" without them.
- **What it did:** "Likely bad stretch: May 15 to Dec 1, 2024. The 40,200 cartons packed then drew 2
  complaints, where the usual rate would give 0." It shows 7,037.3 complaints per 1,000 opened, and
  the part is "Likely bad" in the list. The forecast stays at 30.
- **How often:** with one call in 50 taking 180 to 540 days, 14 of 40 sound random factories were
  likely bad, and 7 more worth a look. None was if its totals began on day 0, or with no late calls.

### For the owner to decide

- **A busy line's fault that's still going on is shown as over.** Give the busy Bed ten times its
  calls from day 170 on. The stretch is "Jun 24 to Jul 16", with no "check the line" and no "if it
  hasn't stopped". The forecast is 555, "Probably 522 to 589", for 1,230. README.md allows this of a
  fault that looks as if it has ended, but here every day that's old enough for a call is bad.
- **A total can go to the wrong day without a warning.** The date moves on after each total, so
  entering yesterday's Bed and then Desk puts Desk on today.
- **Two clerks' files with no ids can lose a call.** If both have a row with the same day, product,
  part and a blank code, the second is skipped as "already in the log", even when chosen together.
- **Two stray quotes in a hand-written file swallow the rows between them.** With a ditto mark (`"`)
  as the note in two of four rows, it says "Imported 3 calls", and one row becomes a note.
- **Editing an imported note of several lines runs them together,** as in "Mrs Smith12 High
  StLeeds". An edit of anything else keeps them.
- **After a rollback, a backup doesn't bring back a lost "How many".** In the release before it,
  deleting a call for 6 and undoing that leaves it at 1. Its exported row is then skipped by its id.
