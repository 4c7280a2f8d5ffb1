# Missing Parts Call Log

Complaints about a missing hinge reach a flat-pack factory weeks after the carton was sealed. This
page traces each one back to the days on which its carton could have been packed. It learns the
usual delay, names the likely bad stretch, and estimates how many spares will still be requested.

It's written in Stet, and has no server. Stet's pages are experimental, and this one has been tried
only in Chromium.

    stet run --watch    # serves it at http://127.0.0.1:8080
    stet release        # writes the site to site/dist

## Using it

A first visit shows a made-up factory. Press **Replay** to watch its faults come to light. Nothing
that you change there is saved. Your own entries go under **My log**, which is kept in this browser
alone, so export it now and then.

- **Packing** takes each product's total for each day. A second total for a day replaces the first.
- **Calls** takes the product, the part and the carton's date code, which is YYMMDD. Type `?` for a
  smudged digit, or `[38]` for "a 3 or an 8". Leave it blank if none can be read. **How many** is a
  whole number from 1 to 99, and blank means 1. It goes back to 1 once a call is logged.
- **Findings** has the case for each part of each product, and for each part across all its
  products. Point at the timeline, or use the arrow keys, to read a day. The slider shows what was
  known on an earlier day.

In a name that's typed or imported, any run of white space becomes one plain space. An entry that
was saved with a no-break space keeps it until it's edited, and until then is another product's or
part's. If that gives a product two totals for a day, delete one, or their export will be refused.

A form's date moves on at midnight only if it's today's, and no call or number of cartons is half
entered. A "How many" other than 1 half enters a call. Once a call that was held over midnight is
logged, the next has the new day. What's typed stays through a visit to another screen or to the
sample, which has forms of its own.

Findings also says when the log begins, and there you can set, change or clear **Log kept since**.
That's a date from 2000 to today, which is saved but not exported, so set it again after restoring a
backup.

Both tables import and export CSV. A file is imported whole or not at all.

- A file with a `part` heading is one of calls, and is refused if it has no `code`.
- An exported call has its `id`, and a row whose id is in the log is skipped, even if the call has
  been corrected since. Any other row is skipped if one of the remaining calls says the same, and
  otherwise is added with its id. An id may be blank or absent, but the same one twice refuses the
  file.
- A call's "How many" is in the last column, `quantity`, and is 1 if that's blank or absent. It's
  part of what a call says, so a row with no id isn't skipped for a call that has another number.
- The headings `Qty` and `How many` are read as `quantity`, in capitals or not. A file of either
  kind that has more than one of the three is refused at line 1.
- Any other column is passed over, and the import's notice names it. One with no heading is named by
  its number, unless it's empty too.
- A total of 0 deletes that day's total, if there is one. A 0 and another total for one product and
  day refuse the file, but two 0s don't. A 0 is passed over without a word if it has no product, or
  if its date can't be read or hasn't come.

The latest change can be undone for ten seconds, and files that are chosen together make one change.
An edit warns you if its entry changes while it's open, as in another tab.

## Its rules

These are about one product's own finding, and the next section is about "All products". What's
proved holds on whichever day is shown, and for a part that has no calls yet too.

All the proofs in this file share three gaps:

- **Nothing proves that the learned delay is right,** and every verdict and forecast rests on it.
- What the page draws, and how its forms and buttons use the rules, is only tested.
- They don't say that the work always finishes, or never panics.

### A partly legible code is spread only over dates that it could match, and counts as one complaint

A call could match a day if the product was packed then, no later than the call, and the date fits
every legible digit.

- **Proved:** each call is in exactly one finding, which has all of its part's calls, all of its
  product's totals, and no others, in whatever case the names were typed.
- **Proved:** each call's shares add up to one, and go only to days that it could match. A day's
  complaints are just the shares that it gets.
- **Proved:** the form's preview is one complaint, over all the days that the call could match and
  no others.
- **Proved:** a typed code can be read just when it's blank or has six places, and each place means
  what was typed there.
- **Only tested:** the size of each share, which goes by the cartons, the wait and whether the day
  looks bad, and that a smudged call gets the shares that its preview showed.

A call that matches no day with a total is kept and flagged. It counts against no day until one
does.

### Days are compared by complaints per carton packed

A day's cartons are counted in proportion to how many of its calls could have come in so far, or
else every recent day would look good. Those are its cartons "heard from", and the learned delay
gives their number.

- **Proved:** a day is "likely bad" just when it's in a named stretch. Any other is "worth a look"
  just when some stretch, at its widest, reaches it. A part with a stretch is never judged clean.
- **Proved:** a stretch's figures come from its own days' complaints and cartons. The usual rate
  comes from all the days that are in no stretch, even recent ones. No day is in two stretches.
- **Proved:** every stretch has more complaints per carton heard from than usual. That's checked
  each time the findings are worked out, and a run that fails is dropped. So if all days have the
  same complaints per carton heard from, none is blamed, however busy it was.
- **Only tested:** the share of a day's calls that the delay's curve says could have come, that the
  search finds a real fault, how wide a stretch could be, and whether it's named.

No curve fits exactly, so a run also has to stand out without one. For that, the calls that came
after each wait are compared only among the days that could have had a call after just that wait. So
a fully logged line whose days all draw the same calls per carton has no stretch, however long its
cartons spend in transit, and even while it borrows its delay.

- **Only tested:** all of that, on lines with any transit up to 199 days, in "All products" too.

**That takes some whole codes.** With none, the calls are spread by a guessed or borrowed delay, and
a long transit can still put them on the wrong days.

**If the log began long after the packing did, the check waits until it's four weeks old,** since
there are too few days to compare until then. That's when most of a product's calls came sooner than
the log could have heard of its first day. In those weeks, a busy line whose waits fit the curve
badly can still be blamed, and get far too few spares.

**A fault that covers nearly the whole record can pass for the usual rate,** and its days are then
called clean. It shows only once enough sound days have been heard from, and may not show at all
while the product borrows its delay.

### Batches too recent to have been opened are never declared clean

The delay is learned from the traced calls that have whole codes. A product with at least 20 of
them, about any of its parts, goes by its own delay in everything: sharing out a smudged code, the
search, the verdicts and the forecast. A product with fewer borrows the whole log's. The page says
which it is, and from how many calls. Looking back counts only the calls known by that day.

If fewer than 1 in 20 of those calls came within 30 days, the delay may begin with some weeks in
transit. It does if that explains the calls clearly better.

No day is clean while its product borrows its delay, even if a rare seller is then never cleared.
Its days that no stretch reaches have "Too little to go on", and its range is "A rough guess".

- **Proved:** the delay is learned from just those calls. With 20 of its own, they're the product's
  alone, however many calls other products have.
- **Proved:** no day in a finding or a preview is clean until all of these hold:
  - Its product has 20 such calls of its own, and the day is at least 14 days old.
  - It has reached the age by which nine in ten of those calls had come.
  - Nine calls in ten would be in by the slowest delay that plausibly explains them. That's never
    sooner than by the usual delay.
- **Proved:** a day that has waited that long, and that no stretch reaches, is clean unless too
  little has been heard, as below.
- **Only tested:** the delay's curves, both usual and slowest, and fitting them to the calls. So is
  using the product's delay to size the shares.

**A slow product's forecast may be far too low while it borrows its delay.** Its first calls are its
quickest, and with none there's nothing to say that it's slow.

**A long transit's forecast is rough until the slowest calls have begun to come.** In a record of
200 days, a sound line's was within 7% with 120 days in transit, but up to 35% off with 150 or 180.

**A product whose calls come in two waves can be misjudged,** as from sales online and in shops,
since a curve has only one hump. In 100 such factories, the youngest clean day had typically had 86%
of its calls, and at worst 75%. The range for spares held the true number in only 52. A second wave
that hasn't begun can't be seen at all, and days are then cleared on the first alone.

"Clean" means no more complaints per carton than chance would explain, given that part's usual rate.
A day also isn't clean if most of its calls would have come before the log began, or if fewer than
ten days have been heard from.

### A call from before the log was kept changes no finding, and is never lost

The log begins on the day that's set as "Log kept since", or else with its earliest call. Every rule
goes by that day, and so does looking back. A call that's dated before it is kept and exported, is
flagged in the table and the form, and is counted at the top of Findings. All the other rules of a
finding are about the calls that count.

- **Proved:** two logs that differ only in such calls have the same findings, delays and forecasts,
  on every day. Such a call has no preview, and the log still has it.
- **Proved:** the start is put in doubt just when no date is set and the earliest call is more than
  30 days before the next. Findings then warns of it, since the gap would look perfect. Two
  misdated calls that are close together get no warning.
- **Only tested:** that an early call can't change how another call's names are spelled, that it's
  exported and flagged, and saving the date.

### Stragglers from long before the log put no day under suspicion

If over 19 in 20 of a day's calls would have come before the log began, by its product's delay, the
day is too early for a stretch. Its calls are still traced to it and counted, in the usual rate too.
In "All products" they can't make a run stand out, and a shared stretch begins no sooner than the
first day that isn't too early for some product.

- **Proved:** in a product's finding, such a day is never "Likely bad" or "Worth a look".
- **Only tested:** "All products", and that a real fault shortly before the log is still found.

**A real fault on such days is never found,** however many calls it draws, and one that began then
is shown from the first day that isn't too early. Where half call within 26 days, that's about two
months before the log. For a quick seller it's about three weeks.

### Where a stretch may still be going on, the range reaches what would be requested if it is

The calls can't tell whether a fault has stopped. A stretch may still be going on if, at its widest,
it reaches the last packing day. Then there's also a figure for the spares to come "if it hasn't
stopped". That's the part's whole forecast, with every carton from the stretch's first day onward
taken at the stretch's rate, unless it's in a worse stretch. If several may be going on, the latest
is used. The top of the range is raised to this figure, and the main figure and the bottom don't
move.

- **Proved:** a finding's forecast has this figure just when one of its stretches, at its widest,
  reaches the product's last packing day. The top of its range is at least the figure.
- **Only tested:** how wide a stretch could be, and the figure itself, which is compared with a
  plain model.

**The figure is a middle estimate, and not a ceiling.** The stretch's rate rests on its first few
calls, and a fault that's too new to stand out, or that looks as if it has ended, gets no figure. In
100 factories with ten times the usual rate over their last 26 days, 78 had the figure. The true
number was still above the range in 33 of those, and in all the other 22. It also leaves out cartons
that have yet to be packed. A log's first week has no forecast, and so doesn't have this figure
either.

### The estimates

Each stretch is forecast at its own rate, in the weekly chart too. A fault that clearly worsens or
eases is shown as two or more stretches in a row, each with its own verdict. One of them, at its
widest, takes in the next. A change that's too small or too recent to stand out is averaged with the
days before it.

- **Proved:** a finding has a forecast just when its product has a total and the log is at least a
  week old, unless it would make too much of too few calls. That's when the part has no stretch and
  under five traced calls, and would be given over ten more calls for each (or for none).
- **Proved:** it's worked out from that finding's own days and delay, and is capped at the cartons
  packed, times the average that its calls ask for.
- **Only tested:** its accuracy.

The tests run 100 made-up factories for each case:

| Case | What the tests demand |
|-|-|
| No fault, but a rush of work | At most 1 is called likely bad, and at most 5 worth a look |
| No fault, but two years of totals from before the log, and one call in 50 very late | The same |
| No fault, on a busy line with 50 or 120 days in transit | The same shares of 300 factories |
| That line, with one week at 6 times the usual rate | At least 85 have both ends found to within three days, and the range holds in 70 to 92 |
| Ten days with 21 times the usual rate, from 12, 25 or 40 days before a log that's a week old | At least 80 are called likely bad |
| One week with 15 times the usual rate | At least 85 have both ends found to within three days |
| 10 times the usual rate for 15 to 19 weeks out of 23 | At least 80 are called likely bad |
| No fault, in a slow product that borrows a quick delay | At most 12 are called likely bad |
| A slow product that's 40, 70 or 100 days old | At most 1 clears a day before half its calls have come |
| One week with 20 times the usual rate | The range for spares holds the true number in 70 to 92 |
| A fault that jumps from 3 to 21 times the usual rate, eases from 21 to 3, or climbs from 3 to 13 | The range holds the true number in 70 to 92, and the forecasts add up to within 10% of it |
| 10 times the usual rate for the last 26 days | At least 75 have a figure for "if it hasn't stopped", and the range reaches the true number in at least 45 |
| A sound product that's 3 to 30 days old, in an older log | At most 5 forecasts are over three times the true number plus 30. At 30 days, at least 95 have one |
| A week with 15 times the usual rate, beside a sound part and a sound quick seller. It's run with a quick, a middling, a long-tailed and a slow delay | At least 90 have both ends found to within three days, and the range holds in 70 to 92. At most 2 of the 200 sound parts are called likely bad. The youngest clean day has always had 85% of its calls |
| The same, with calls that come in two waves | At least 90 are found, and the range holds in at least 50. At most 3 sound parts are called likely bad. In at least 90, the youngest clean day has had 80% of its calls |

### An entry isn't lost or changed by an edit, an undo, or an export and import

Importing a log's own export never duplicates or alters a call that's still in it. A file with no
ids can't promise that of a call that has been corrected since.

- **Proved:** the page has just the stored entries, with only their order and the spelling of their
  names changed. An entry can only replace the same call, the same product's total for that day, the
  log's start, or the choice about the same part and product.
- **Proved:** a change touches only the entries that it names. Undoing it puts back each that's
  still as the change left it, and touches no other.
- **Proved:** the cells that are exported for a tidy entry are imported as that entry, with its id.
  One that's opened for editing and saved as it is doesn't change. "Tidy" means that it has no stray
  spaces, no blank name, no `[33]` in its code, and a date from 2000 to today.
- **Proved:** an import adds no row whose id is in the log. It skips any other row only for a
  remaining call that differs in nothing but its id and spelling, and skips just one for each.
- **Proved:** no two calls in a file share an id, and no total replaces another from the same file.
- **Only tested:** that the forms and the import give tidy entries, which is two `tested claim`s. So
  are writing and reading the CSV text, telling which kind a file is, reading its headings and
  naming the columns that aren't read, refusing a whole file for one bad row, giving new calls their
  ids, what a 0 deletes, when a form's date moves, saving changes in the browser, two tabs at once,
  and the ten seconds.

## One part across all its products

One bin of hinges feeds many products, and when it runs short each draws only a few extra calls. So
a part with a counted call and two or more products also has an **All products** finding. It changes
no product's own verdicts or figures, nor the table of calls, the preview or the exports.

### A part's products are those with a counted call for it, and those that the clerk chooses

At the foot of any of the part's findings you can add a product that has totals, leave one out, or
take either choice back. A choice is saved, can be undone, and holds on whichever day is shown. It
lasts until it's taken back, even if the product's totals are deleted. It isn't exported, so make it
again after restoring a backup.

An added product with no calls isn't listed, but its row in the table leads to its finding. If you
look back to before the part had a call and two products, "All products" leaves the list, and its
page says so.

- **Proved:** the part's products are just those, each once, and it has this finding just when it
  has a counted call and two or more of them. The finding is listed, and so is every product's own.
- **Only tested:** the list's order, and the controls.

### In "All products", each traced call of its products is exactly one complaint

Its days are those on which any of its products was packed. A call is spread only over the days that
it could match for its own product, and no other call counts.

- **Proved:** all of that, and that a day's complaints are just the shares that it gets. It's built
  from the products' own findings as they are, so an early call counts here no more than there.
- **Only tested:** the size of each share. A smudged code leans toward a shared stretch here, so its
  shares can differ from those in the table of calls.

### No day is blamed for its mix of products

Each product keeps its own delay and its own usual rate. A shared stretch is a run of days with too
many complaints, against what those rates would give for the cartons heard from. It's "Likely bad"
or "Worth a look" by the same bars as one product's. The table gives each product's complaints in it
beside the number expected: a short bin raises them all, and a bad line just one. If a likely bad
one covers one of a product's packing days, that product's finding says so and leads there, unless
the product is left out.

A small error in each product's delay could add up to a stretch. So a product's usual rate comes
only from days that have reached the age by which nine in ten of its own calls had come, and that
are in no stretch, shared or its own. A run also has to stand out if its calls came as quickly as
those days' did, and wait for wait, as one product's does.

- **Proved:** if every day of each product has that product's same complaints per carton heard from,
  there's no shared stretch, however the rates and the mix differ. That holds because it's checked
  on every call: a run is dropped unless some product is worse in it than usual.
- **Only tested:** which days set the usual rate, that chance and errors in the delays seldom make a
  stretch, that a real fault is found, its ends, whether it's named, the table, and which products
  are told.

**A fault can only show against a product's older, sound days.** One that's packed only during the
fault adds no evidence, and a fault that has run since the record began can pass for the usual rate.
A young log is slower too. Six times the usual rate in the third week was called likely bad in 34 of
100 factories when the log was 46 days old, and in 91 at 96 days.

### A day is clean for all products only if it's clean for every one that was packed that day

A day that no shared stretch reaches goes by the own findings of the products packed that day. It's
"Worth a look" if any says that or "Likely bad", or else "Too little to go on" if any says so, or
else "Too recent to tell" if any says so, or else "Clean". So one product that borrows its delay
keeps every day on which it was packed from being clean. If only a product has a stretch, the
summary names that product.

- **Proved:** every day's verdict follows those rules, and so is clean only if each product's is. If
  any product has a stretch, the finding as a whole is "Likely bad" or "Worth a look".
- **Only tested:** the summary's words.

### The spares for all products

With no shared stretch, the figure is the sum of the products' figures. With one, it allows for the
stretch in each product, by that product's delay. A product's own stretches each keep their own
rate. On its other days there, it's taken to be about as much worse than usual as the products are
together, until its own calls say otherwise. So a slow product is allowed for before anyone has
called, **even if the fault was really another line's.**

The figure can be below the sum, since a shared stretch takes its days out of each product's usual
rate. But it's never below any one product's. If it would be, it's raised to that, and the weekly
chart is raised in proportion. A single week there may still be lower than in a product's chart.

A product with no forecast of its own is left out and named, and if all are, there's no figure. The
one range is "A rough guess" if any of the part's products borrows its delay. If a shared stretch or
a product's may be going on, the range reaches a figure for "if it hasn't stopped", which is again a
middle estimate.

- **Proved:** there's a figure just when some product has one, and with no shared stretch it's their
  sum. It has one for "if it hasn't stopped" just when a product's forecast does, or a shared
  stretch at its widest reaches the last packing day. The top of the range is at least that.
- **Proved:** the figure is at least each of its products', in the list too. So are both ends of its
  range, and its "if it hasn't stopped". That holds because each is raised if it falls short.
- **Only tested:** how near the truth they are with a shared stretch, that overlapping faults come
  to about the products' figures together, the weekly chart, and when the range is called rough.

The tests run 100 made-up factories for each case. Most have six products of about 60 cartons a day:

| Case | What the tests demand |
|-|-|
| A week with 6 or 10 times the usual rate, whether first, old or recent, or 20 weeks with 4 times | At least 85 have a likely bad shared stretch there, and the range holds in 65 to 92 |
| No fault | At most 1 is called likely bad, and at most 5 worth a look. The range holds in 65 to 92 |
| No fault, but a rush of a product that always draws ten times another's calls | At most 2 are called likely bad |
| No fault, in slow products that borrow a quick delay | At most 3 are called likely bad |

## Spares are counted in pieces

A call is one complaint however many pieces it asks for, so its number changes no verdict, stretch,
rate or delay. The spares are in pieces: the figure and its range, "if it hasn't stopped", the
list's "to come", and the weekly chart. Calls that were saved without a number ask for 1, as the
sample's do.

Each request that's still to come is taken to ask for the average of the finding's calls, or for 1
if it has none. That's all the calls that count on the day that's shown, even those with no matching
day. In "All products", each product goes by its own average, which is in the table. An average
that isn't exactly 1 is shown to one decimal place, so it may read 1.0, and it isn't rounded for the
forecast. Whether there's a forecast goes by the calls, and not by the pieces. Its cap is the
cartons packed times the average. Among findings with one verdict, the list goes by the pieces.

The range also allows for how much the calls' numbers vary, and for how few calls the average rests
on. It reaches up to half a call further at each end, since spares come a call at a time.

- **Proved:** a product's forecast, its range and its "if it hasn't stopped" never pass the cap.
- **Only tested:** that the figures and the chart go by the average, that a call's number changes no
  verdict and not whether there's a forecast, the cap for "All products", and the range.

The tests run 100 made-up factories for each of a rare part, a sound one, a recent fault and a short
bin. The calls ask for 4, for 1 or 4, for 1 to 8, or for 1 with an occasional 12. Each time, the
range has to hold the pieces within 10 in 100 of how often it holds with one to a call.

**If a fault leaves out more pieces than usual, its forecast is too low,** since the average takes
in the ordinary calls too. In 100 factories where a recent bad week's extra calls asked for 4 and
all others for 1, the forecasts came to 57% of the true number, and the range held it in only 23.
Calls that were logged as 1 before there was a "How many" hold the average down in the same way,
until they're edited.

**A few calls make a poor average.** If they all ask for the same, the range takes it that the rest
will too. A product with no calls is taken at 1, even if the part's other products ask for more.

### In a log where every call asks for one, "How many" changes no finding or figure

- **Proved:** in such a log, a product's cap is just the cartons packed.
- **Only tested:** that its figure is just the calls to come, which is a `tested claim`. The
  figures of the sample, the worked logs and 40 factories are pinned, so a change to them shows.

### A call keeps its number through a reload, an undo, any other edit, and an export and import

- **Proved:** a number is taken just when it's blank or a whole number from 1 to 99, and the call
  gets what was typed. An edit that leaves it alone keeps it. It's also part of the entry in what's
  proved above of an undo, an export and an import.
- **Only tested:** the forms, the table, the reload, and the CSV text.

A release from before "How many" ignores the number, and loses it from any call that it edits.

## What it takes for granted

- Every call is logged from the day that the log begins. A week in which nobody keeps the log looks
  like a quiet week.
- The totals go back as far as the calls' cartons do. If both begin on the same day, smudged codes
  from older cartons land on the first days, and a month later the forecast is about twice too high.
- A product's parts share one delay, which is roughly log-normal after any transit, and doesn't
  change with the season.
- Ordinary days share one rate. A line that's erratic will raise more alarms than the tests' does.
- The forecast covers cartons that are already packed, and can't foresee a fault that nobody has
  called about. There's none in a log's first week, and seldom one in a new product's first two.

Each change works everything out again. With three years and 7,500 calls, that took 0.5 seconds on
Findings for 3 products, and 1.2 for 30. That's about 1.4 times as long as without "All products".
The worst that was tried, 30 products that share 20 parts with six faults each, took 2.3 seconds, or
1.9 times as long. Those times are from before runs were checked wait for wait, which adds 1% to 6%
to the work. The other screens don't work it out.

## The code

site/src/rules has the rules, with no vars or views. Begin at study.stet. promises.stet states
what's proved of every product's finding, and "All products" begins at pool.stet. site/src/charts
has the charts' geometry, site/src/views draws the page, and logbook.stet and viewing.stet hold its
state.

It uses Stet's look, data table, tabs, dialog, toasts, combobox, uploads and icons. It leaves these:

- **The data table's grid,** since an entry is corrected in the form that shows where it's traced.
- **The combobox's MultiSelect,** since a part's product can be there by its calls, added or left
  out, and a chip is only there or not.
- **extra/undo,** which restores a whole copy, and so would erase another tab's calls.
- **extra/zoomable,** which would enlarge the timeline's labels along with its days.
- **Tooltips,** since a day's bar is too thin to point at, and a finger needs the readout too.
