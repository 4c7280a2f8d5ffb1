# Missing Parts Call Log

Complaints about a missing hinge reach a flat-pack factory weeks after the carton was sealed. A
clerk enters each day's packing totals in this page, and logs each call with whatever is legible of
the carton's date code. The page learns how long customers take to call, and traces the calls back
to their packing days. It then names any bad stretch of days, and estimates how many spares will
still be requested.

It's written in Stet, and has no server. Stet's pages are experimental, and this one has been tried
only in Chromium.

After the example come [the rules that must always hold](#rules-that-must-always-hold), [the other
rules](#the-other-rules), [the limits](#limits) and [the code](#the-code), for looking things up.

## Try it

Run `stet run --watch` in this folder, and open http://127.0.0.1:8080. To put the page on a host,
run `stet release`, which writes the site to site/dist.

A first visit shows **Sample**, a made-up factory where it's always December 11, 2026. Nothing that
you change there is saved, so stay in it for this example, which adds a cot that has been missing
its slats.

Save this as totals.csv. Then open **Packing**, press **Import** and choose the file.

```csv
date,product,cartons
2026-10-05,Elm cot,1000
2026-10-19,Elm cot,1000
2026-11-16,Elm cot,100
2026-11-17,Elm cot,100
2026-11-30,Elm cot,1000
```

Save this as calls.csv, and import it under **Calls**. The date is the day of the call. The code is
the carton's packing day as YYMMDD, with `?` for a digit that can't be read.

```csv
date,product,part,code
2026-10-28,Elm cot,Slat,261005
2026-11-17,Elm cot,Slat,261019
2026-11-30,Elm cot,Slat,261116
2026-12-02,Elm cot,Slat,261117
2026-12-04,Elm cot,Slat,26111?
2026-12-07,Elm cot,Slat,261116
2026-12-09,Elm cot,Slat,261117
2026-12-10,Elm cot,Slat,261116
```

Open **Findings**, and choose **Slat** in the list of parts. It says:

```text
Likely bad stretch: Nov 16 to Nov 17, 2026
The 200 cartons packed then drew 6 complaints, where the usual rate would give 0.1.
Spares still to be requested
6 pieces
A rough guess: 3 to 11 pieces
```

So look into what happened on those two days, and have about six slats ready. The range is called
rough because the cot has too few calls to show how long its own customers take.

Point at the timeline, or use the arrow keys, to read a day. The slider shows what was known on an
earlier day, and **Replay** shows the faults coming to light. Your own entries go under **My log**,
by the forms or by the same imports. That log is kept in this browser alone, so export both tables
now and then.

## The words that are used here

- A **finding** is the case for one part of one product. **All products** is a further finding for a
  part across its products, since a bin that runs short may give each only a few extra calls.
- The **delay** is the time from packing to a call, as a curve. One call's is its **wait**.
- A day's **cartons heard from** are those packed, times the share of its calls that could have come
  in so far. The page also calls them opened.
- A **stretch** is a run of packing days with too many complaints. It's "Likely bad" if the evidence
  is strong, and otherwise "Worth a look". Its ends may be in doubt, and **at its widest** it takes
  in all the days that it plausibly could.
- **Pieces** are spares. A call is one complaint, however many it asks for.

## Rules that must always hold

What's **proved** holds for every log, on whichever day is shown, even for a part with no calls yet.
The proofs have three gaps. Nothing proves that the learned delay is right, though every verdict and
forecast rests on it. What the page draws, and how its forms and buttons use the rules, is only
tested. And no proof says that the work always finishes, or never panics.

### A partly legible code is spread only over dates that it could match, and counts as one complaint

A call could match a day if its product was packed then, no later than the call, and the date fits
every legible digit. A call that matches no day is kept and flagged, and counts against no day until
one matches.

- **Proved:** each call is in exactly one product's finding, which has all of its part's calls, all
  of its product's totals, and no others, in whatever case the names were typed.
- **Proved:** a call's shares add up to one, and go only to days that it could match. A day's
  complaints are just the shares that it gets. The form's preview is also one complaint, over all
  the days that the call could match and no others.
- **Proved:** All products is built from its products' own findings as they are. Its days are those
  on which any was packed, each of their traced calls is exactly one complaint on its own product's
  days, and no other call counts.
- **Proved:** a typed code can be read just when it's blank or has six places, and each place means
  what was typed there.
- **Only tested:** a share's size goes by the cartons, the wait and whether the day looks bad, and a
  smudged call gets the shares that its preview showed.

### Days are compared by complaints per carton, and none is blamed for being busy or for its mix

The cartons are those heard from, or else every recent day would look good. In All products, each
product keeps its own delay and its own usual rate.

- **Proved:** in a product's finding, a day is "Likely bad" just when it's in a likely bad stretch.
  Any other is "Worth a look" just when some stretch, at its widest, reaches it. No day is in two
  stretches, and a part with a stretch is never judged clean.
- **Proved:** such a stretch's figures come from its own days, and the usual rate comes from all the
  days that are in no stretch, even recent ones. By those figures, it's worse than usual.
- **Proved:** if all of a product's days have the same complaints per carton heard from, none is
  blamed. If that's so of each product, there's no shared stretch, however the rates and the mix
  differ. This holds because it's checked each time the findings are worked out, and a run is
  dropped unless some product is worse in it than usual.
- **Only tested:** the search finds a real fault, judges how wide and how likely it is, and has the
  right share of each day's calls as heard.

### Batches too recent to have been opened are never declared clean

"Clean" means that a day has no more complaints per carton than chance would explain, given the
part's usual rate.

- **Proved:** no day in a finding or a preview is clean until all of these hold:
  - Its product has its own delay, and the day is at least 14 days old.
  - It has reached the age by which nine in ten of the product's traced calls with a whole code had
    come.
  - Nine calls in ten would be in by the slowest delay that plausibly explains those calls, which is
    never sooner than by the usual delay.
- **Proved:** a day that has waited that long, and that no stretch reaches, is clean unless too
  little has been heard. That's when most of its calls would have come before the log began, or
  fewer than ten days have been heard from.
- **Proved:** a day is clean for all products only if it's clean for every one that was packed then.
  A day that no shared stretch reaches is "Worth a look" if any of them says that or "Likely bad".
  Otherwise it's "Too little to go on" if any says so, and failing that "Too recent to tell" if any
  says so. If any product has a stretch, All products is "Likely bad" or "Worth a look".

### A call from before the log was kept changes no finding, and is never lost

The log begins on the day that's set as "Log kept since", or else with its earliest call. Every rule
goes by that day, and so does looking back. A call that's dated before it is kept and exported, is
flagged in the table and the form, and is counted at the top of Findings. The rules of a finding are
about the other calls, which are the ones that **count**.

- **Proved:** two logs that differ only in such calls have the same findings, delays and forecasts
  on every day. Such a call has no preview, and the log still has it.
- **Only tested:** it's exported and flagged, and can't change how another call's names are spelled.

### Stragglers from long before the log put no day under suspicion

If over 19 in 20 of a day's calls would have come before the log began, by its product's delay, the
day is out of the search's **scope**. Its calls are still traced to it and counted, in the usual
rate too. They can't make a run stand out in All products, where a stretch begins no sooner than the
first day that's in scope for some product.

- **Proved:** in a product's finding, such a day is never "Likely bad" or "Worth a look".
- **Only tested:** the rule holds in All products, and a fault shortly before the log is still
  found.

### Where a stretch may still be going on, the range reaches what would be requested if it is

A stretch may still be going on if, at its widest, it reaches the last packing day. The forecast
then has a figure for "if it hasn't stopped". That's the part's whole forecast, with every carton
from the stretch's first day onward taken at the stretch's rate, unless it's in a worse stretch. If
several may be going on, the latest is used. The main figure and the bottom of the range don't move.

- **Proved:** a product's forecast has this figure just when one of its stretches may be going on.
  All products has it just when a shared stretch may be, or a product's forecast has it. The top of
  the range is at least the figure.
- **Only tested:** the figure itself is compared with a plain model.

### All products never needs fewer spares than one of its products

- **Proved:** its figure is at least each product's, in the list too. So are both ends of its range,
  and its "if it hasn't stopped". That holds because each is raised if it falls short.
- **Only tested:** where the figure is raised, the weekly chart is raised in proportion.

### An entry isn't lost or changed by an edit, an undo, a reload, or an export and import

That includes a call's "How many". Importing a log's own export never duplicates or alters a call
that's still in it.

- **Proved:** the page has just the stored entries, with only their order and the spelling of their
  names changed. An entry can only replace the same call, the same product's total for that day, the
  log's start, or the choice about the same part and product.
- **Proved:** a change touches only the entries that it names. Undoing it puts back each that's
  still as the change left it, and touches no other.
- **Proved:** the cells that are exported for a tidy entry are imported as that entry, with its id.
  One that's opened for editing and saved as it is doesn't change, and an edit that leaves "How
  many" alone keeps it. A tidy entry has no stray spaces, no blank name, no `[33]` in its code, and
  a date from 2000 to today.
- **Only tested:** the forms and the import give tidy entries, and the CSV text reads back. Changes
  are saved in the browser, even from two tabs at once.

### A call's "How many" changes no verdict, stretch, rate or delay

- **Proved:** in a log where every call asks for one, a product's forecast is capped at just the
  cartons packed.
- **Only tested:** its figure is then just the calls to come, and the tests pin many such figures.
  In any log, the numbers change no verdict, nor whether there's a forecast.

## The other rules

Each of these is only tested, unless it's marked as proved.

### The delay

The delay is learned from the traced calls that have whole codes, and looking back uses only those
known by then. A product with at least 20 of them, about any of its parts, goes by its own delay in
everything. A product with fewer borrows the whole log's. **It's proved** that the delay is learned
from just those calls, but fitting the curves to them is only tested. The page says which delay it
is, and from how many calls.

While a product borrows its delay, its days that no stretch reaches have "Too little to go on", even
if a rare seller is then never cleared. Its range is "A rough guess".

If fewer than 1 in 20 of the calls came within 30 days, the delay may begin with some weeks in
transit. It does if that explains the calls clearly better.

### The search

No curve fits exactly, so a run also has to stand out **wait for wait**. The calls that came after
each wait are compared only among the days that could have had a call after just that wait. So a
fully logged line whose days all draw the same calls per carton has no stretch, even while it
borrows its delay. That's tested with any transit up to 199 days, in All products too.

If the log began long after the packing did, that check waits until the log is four weeks old. It
began that late if most of a product's calls came sooner than it could have heard of the product's
first day.

A fault that clearly worsens or eases is shown as two or more stretches in a row, each with its own
verdict. One of them, at its widest, takes in the next. A change that's too small or too recent to
stand out is averaged with the days before it.

### The spares

The forecast covers the cartons that are already packed, and each stretch is forecast at its own
rate, in the weekly chart too.

- **Proved:** a product's finding has a forecast just when the product has a total and the log is at
  least a week old, unless it would make too much of too few calls. That's when the part has no
  stretch and under five traced calls, and would be given over ten more calls for each, or for none.
- **Proved:** the forecast is worked out from that finding's own days and delay. Neither it, its
  range nor its "if it hasn't stopped" passes the cap, which is the cartons packed times the average
  that its calls ask for.

Every figure for spares is in pieces, in the list and the chart too. Among findings with one
verdict, the list goes by the pieces. Each call to come is taken to ask for the average of the
finding's calls that count on the day shown, even those with no matching day, or for 1 if it has
none. An average that isn't exactly 1 is shown to one decimal place, so it may read 1.0, and it
isn't rounded for the forecast.

The range allows for how much the calls' numbers vary, and for how few calls the average rests on.
It reaches up to half a call further at each end, since spares come a call at a time.

### All products

**It's proved** that a part's products are those with a counted call for it and those that the clerk
has added, each once, less any that are left out. It's also proved that the part has an All products
finding just when it has a counted call and two or more products, and that this is listed beside
each product's own. It changes no product's own verdicts or figures, nor the table of calls, the
preview or the exports.

At the foot of any of the part's findings you can add a product that has totals, leave one out, or
take either choice back. A choice is saved, can be undone, and holds on whichever day is shown. It
lasts until it's taken back, even if the product's totals are deleted. An added product with no
calls isn't listed, but its row in the table leads to its finding. If you look back to before the
part had a call and two products, All products leaves the list, and its page says so.

A shared stretch has too many complaints against what the products' usual rates would give, and is
judged by the same bars as one product's. A product's usual rate there comes only from days that are
in no stretch, shared or its own, and that have reached the age by which nine in ten of its own
calls had come. A run also has to stand out if its calls came as quickly as those days' did. A
smudged code leans toward a shared stretch, so its shares can differ from those in the table of
calls.

The table gives each product's complaints in the stretch beside the number expected. A short bin
raises them all, and a bad line raises just one. If a likely bad shared stretch covers one of a
product's packing days, that product's finding says so and leads there, unless the product is left
out. If only a product has a stretch, the summary names that product.

**It's proved** that there's a figure for spares just when some product has one, and that with no
shared stretch it's their sum. A product with no forecast is left out and named. Each product goes
by its own average, which is in the table, and the total is capped at their caps together. The range
is "A rough guess" if any of the products borrows its delay.

A shared stretch is allowed for in each product, by that product's delay. A product's own stretches
keep their own rates. On its other days there, it's taken to be about as much worse than usual as
the products are together, until its own calls say otherwise. The figure can be below the sum, since
a shared stretch takes its days out of each product's usual rate.

### The forms

- A second total for a product's day replaces the first.
- A code can also have `[38]` for "a 3 or an 8", and is left blank if none of it can be read.
- **It's proved** that "How many" is taken just when it's blank or a whole number from 1 to 99, and
  that the call gets what was typed. Blank means 1, as does a call that was saved without a number.
  The field goes back to 1 once a call is logged.
- In a name that's typed or imported, any run of white space becomes one plain space.
- A form's date moves on at midnight only if it's today's, and no call or number of cartons is half
  entered. A "How many" other than 1 half enters a call. Once a call that was held over midnight is
  logged, the next has the new day.
- What's typed stays through a visit to another screen or to the sample, which has forms of its own.
- The latest change can be undone for ten seconds. An edit warns you if its entry changes while it's
  open, as in another tab.
- Findings says when the log begins, and there you can set, change or clear "Log kept since", which
  is a date from 2000 to today. It warns if the start is in doubt, since a gap would look perfect.
  **It's proved** that the start is in doubt just when no date is set and the earliest call is more
  than 30 days before the next.

### The files

Both tables import and export CSV. A file is imported whole or not at all, and files that are chosen
together make one change.

- A file with a `part` heading is one of calls, and needs `date`, `product` and `code` too. It may
  also have `note`, `id` and `quantity`. A file of totals needs `date`, `product` and `cartons`.
- `quantity` is a call's "How many", is exported last, and is 1 if it's blank or absent. The
  headings `Qty` and `How many` are read as `quantity`, in capitals or not. A file of either kind
  that has more than one of the three, or any heading twice, is refused at line 1.
- Any other column is passed over, and the import's notice names it. One with no heading is named by
  its number, unless it's empty too.
- A row whose id is in the log is skipped, even if the call has been corrected since. Any other row
  is skipped if one of the remaining calls differs from it in nothing but its id and spelling, and
  each of those calls skips only one. **It's proved** that just those rows are skipped. Adding the
  rest, with their ids, is only tested.
- An id may be blank or absent, and the call is then given one. **It's proved** that a file can't
  give two calls one id, and that no total replaces another from the same file. Either refuses it.
- A total of 0 deletes that day's total, if there is one. A 0 and another total for one product and
  day refuse the file, but two 0s don't.

### How often it's right

The tests run 100 or more made-up factories for each case, in site/src/rules/factory.tests. In the
ordinary cases, they demand that at most 1 sound factory in 100 is called likely bad, and at most 5
worth a look. A week with 15 times the usual rate has to be found to within three days in at least
85. The range has to hold the true number of spares in 70 to 92, or in 65 to 92 for All products.

## Limits

The page takes it that a product's parts share one delay, which is roughly log-normal after any
transit and doesn't change with the season. It also takes it that ordinary days share one rate, so
an erratic line will raise more alarms than the tests' lines do.

### It can give too many spares

- Two quick calls about a recent day can multiply the order, as from 30 pieces to 229, and make a
  sound line "Likely bad".
- Five calls in a young log can order a spare for nearly every carton.
- The totals have to go back as far as the calls' cartons do. If both begin on one day, smudged
  codes from older cartons land on the first days, and a month later the forecast is about twice too
  high.
- All products allows for a shared stretch in a slow product before anyone has called about it, even
  if the fault was really another line's.

### It can give too few spares

- Totals that lag shrink the forecast, as from 123 pieces to 7 with a month's missing, and a bad
  week with no totals isn't found. The only sign is the count of calls with no matching day.
- A busy line's fault that's still running can be shown as over, with under half of its spares and
  no "if it hasn't stopped". A fault that's too new to stand out has no such figure either, and one
  that nobody has called about can't be foreseen.
- "If it hasn't stopped" is a middle estimate and not a ceiling, and leaves out cartons that have
  yet to be packed. With a fault in the last 26 days, the true number was above the range in 55 of
  100 factories.
- With few calls or a young log, the range can stop at the main figure, though more may come. A new
  product seldom has a forecast in its first two weeks.
- A slow product's forecast may be far too low while it borrows its delay, since its first calls are
  its quickest.
- A fault that leaves out more pieces than usual is forecast too low, since the average takes in the
  ordinary calls. Calls from before there was a "How many" hold it down too, until they're edited.
- A few calls make a poor average. If they all ask for the same, the range takes it that the rest
  will too. A product with no calls is taken at 1, whatever the others ask for.
- A single week in the chart for All products can be lower than in one product's chart.

### It can misjudge the delay

- A curve has only one hump, so it misjudges calls that come in two waves, as from sales online and
  in shops. Days were cleared with as few as 75% of their calls in, and the range held in only 52 of
  100 factories.
- A second wave that hasn't begun can't be seen at all. One line's days were clean with half their
  calls in, and it was given 67 pieces where 566 were to come.
- A long transit's forecast is rough until the slowest calls begin to come. In a record of 200 days,
  it was within 7% with 120 days in transit, but up to 35% off with 150 or 180.

### It can blame sound days

- Every call has to be logged from the log's start, and a week in which nobody keeps it looks quiet.
  So a product whose calls were logged from a later day than the others' is blamed for the days
  since.
- Two misdated calls that are close together move the log's start with no warning, and can make
  months look bad until "Log kept since" is set.
- With no whole codes, the calls are spread by a guessed or borrowed delay, and a long transit can
  put them on the wrong days.
- Until a late log is checked wait for wait, a busy line whose waits fit the curve badly can be
  blamed, and get far too few spares.
- A slow product that borrows a quick delay is sometimes blamed for its older days.

### It can miss a fault

- A fault that covers all or nearly all of a product's record can pass for the usual rate, even
  beside a far better product, and its days are then called clean. It shows only once enough sound
  days have been heard from, and may not while the product borrows its delay.
- A fault that's out of scope is never found, and one that began then is shown from the first day in
  scope. That's about two months before the log where half call within 26 days, and three weeks for
  a quick seller.
- In All products, a product that's packed only during the fault adds no evidence, and a young log
  is much slower to show a fault.

### A form or an import can lose or change an entry

- Clicking "How many" and typing 4 logs 14, since the 1 stays, and the notice doesn't give the
  number.
- The date moves on after each total, so a second product's total can go to the next day unnoticed.
- Editing an imported note of several lines runs them together.
- A spreadsheet's own `id` column can drop new calls. If each month's file is numbered from 1, the
  second month's rows are skipped as already in the log.
- Two clerks' files with no ids can lose a call. If both have a row that says the same, the second
  is skipped, even when they're chosen together.
- Importing a file with no ids again adds a second copy of any call that has been corrected since.
- Two stray quotes in a hand-written file, such as ditto marks, turn the rows between them into a
  note.
- An imported 0 is passed over without a word if it has no product, or if its date can't be read or
  hasn't come. Any total that it meant to delete stays.
- "Log kept since" and the choices of products are saved but not exported, so set them again after
  restoring a backup.
- A release from before "How many" ignores the number, and loses it from any call that it saves
  again. A backup doesn't bring it back, since that row is skipped by its id.
- An entry that was saved with a no-break space keeps it until it's edited, and until then is
  another product's or part's. If that gives a product two totals for a day, delete one, or their
  export will be refused on import.

### A large log is slow

Each change works everything out again, though only Findings works out All products. That takes
about half a second to two seconds with three years and 7,500 calls, and about five with 100
products, 78,000 totals and 15,000 calls.

## The code

site/src/rules has the rules, with no vars or views. site/src/charts has the charts' geometry,
site/src/views draws the page, and logbook.stet and viewing.stet hold its state. A change has to
pass `stet prove --thorough`, and then `stet test --thorough --scripts`.

| To follow | Read these in site/src/rules, in order |
|-|-|
| One product, from its calls to its spares | report, study, trace, search, verdict and forecast |
| All products | overview, pool, line, pool_search, contribution and pool_forecast |
| What those two share | millionths, scan, scope, wait_for_wait, stretch and packing_day |
| An entry, from a form or a file to storage | drafts, sheets, imports, entries and log |

promises.stet states what's proved of every product's finding. It repeats the code on purpose, as do
the spec functions and the tests' plain models, so don't merge them with it.

The page uses Stet's look, data table, tabs, dialog, toasts, combobox, uploads and icons. It leaves
these:

- **The data table's grid,** since an entry is corrected in the form that shows where it's traced.
- **The combobox's MultiSelect,** since a part's product can be there by its calls, added or left
  out, and a chip is only there or not.
- **extra/undo,** which restores a whole copy, and so would erase another tab's calls.
- **extra/zoomable,** which would enlarge the timeline's labels along with its days.
- **Tooltips,** since a day's bar is too thin to point at, and a finger needs the readout too.
