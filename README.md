# Missing Parts Call Log

Complaints about a missing hinge reach a flat-pack factory weeks after the carton was sealed. This
page traces each one back to the days on which its carton could have been packed. It learns the
usual delay, names the likely bad stretch, and estimates how many spares will still be requested.

It's written in Stet, and has no server. Stet's pages are experimental, and this one has been tried
only in Chromium.

    stet run --watch    # serves it at http://127.0.0.1:8080
    stet release        # writes the site to site/dist

## Using it

A first visit shows a made-up factory. Press **Replay** to watch its faults come to light. Nothing
that you change there is saved. Your own entries go under **My log**, which is kept in this browser
alone, so export it now and then.

- **Packing** takes each product's total for each day. A second total for a day replaces the first.
- **Calls** takes the product, the part and the carton's date code, which is YYMMDD. Type `?` for a
  smudged digit, or `[38]` for "a 3 or an 8". Leave it blank if none can be read.
- **Findings** has the case for each part of each product. Point at the timeline, or use the arrow
  keys, to read a day. The slider shows what was known on an earlier day.

Both tables import and export CSV. An import is all or nothing, and skips calls that are already in
the log. The latest change can be undone for ten seconds.

## Its rules

### A partly legible code is spread only over dates that it could match, and counts as one complaint

A call could match a day if the product was packed then, no later than the call, and the date fits
every legible digit.

- **Proved:** a part's days get exactly one complaint in all for each call that could match any of
  them, and a day gets nothing unless some call could match it. Each call's own shares add up to
  one, and go only to days that it could match.
- **Only tested:** reading a typed code, handing each part its own calls and totals, and the size
  of each share, which goes by the cartons, the wait and whether the day looks bad.

A call that matches no day with a total is kept and flagged. It counts against no day until one does.

### Days are compared by complaints per carton packed

A day's cartons are counted in proportion to how many of its calls could have come in so far, or
else every recent day would look good.

- **Proved:** each run that the search returns has more complaints per carton than the days outside
  the runs. That holds because it's checked on every call. So if all days have the same rate, none
  is blamed, however busy it was.
- **Only tested:** the counts of cartons that the search is given, that it finds a real fault, and
  whether a run is "likely bad" or just "worth a look".

### Batches too recent to have been opened are never declared clean

The delay is learned from the traced calls that have whole codes. A product with at least 20 of
them, about any of its parts, goes by its own delay in everything: sharing out a smudged code, the
search, the verdicts and the forecast. A product with fewer borrows the whole log's. The page says
which it is, and from how many calls. Looking back counts only the calls known by that day.

- **Proved:** no day in the findings is clean until it's at least 14 days old, its product's delay
  has been learned from 20 calls, and nine calls in ten would be in by that delay's slow curve. With
  20 such calls of its own, that's the product's own curve, however many calls other products have.
  With fewer, the day also has to reach the age by which nine in ten of those few had come.
- **Only tested:** picking out those calls, and learning the slow curve, which is the slowest that
  plausibly explains them. So is using the product's delay for the shares, the search and the
  forecast, for the preview of a call, and for a part that has no calls yet.

**A slow product with few calls or none can still be misjudged.** Its first calls are its quickest,
and with none there's nothing to say that it's slow. So until it has 20, its days may be cleared too
soon and its forecast may be far too low.

"Clean" means no more complaints per carton than chance would explain, given that part's usual rate.
A day also isn't clean if most of its calls would have come before the first one in the log, or if
fewer than ten days have been heard from.

### Where a stretch may still be going on, the range reaches what would be requested if it is

The calls can't tell whether a fault has stopped. A stretch may still be going on if, at its widest,
it reaches the last packing day. Then there's also a figure for the spares to come "if it hasn't
stopped". That's the part's whole forecast, with every carton from the stretch's first day onward
taken at the stretch's rate. If several may be going on, the latest is used. The top of the range is
raised to this figure, and the main figure and the bottom don't move.

- **Proved:** a forecast has this figure just when some stretch may still be going on, and the top
  of its range is at least the figure.
- **Only tested:** telling whether a stretch may be going on, and the figure itself, which is
  compared with a plain model.

**The figure is an estimate, and not a ceiling.** The stretch's rate rests on its first few calls,
and a fault that's too new to stand out, or that looks as if it has ended, gets no figure. In 100
factories with ten times the usual rate over their last 26 days, 78 had the figure. The true number
was still above the range in 32 of those, and in all the other 22. It also leaves out cartons that
have yet to be packed. A log's first week has no forecast, and so doesn't have this figure either.

### The estimates, and what's shown

The forecast is capped at the cartons packed, and that's proved. Its accuracy is only tested, and so
is all that the page draws, saves and imports. The tests run 100 made-up factories for each case:

| Case | What the tests demand |
|-|-|
| No fault, but a rush of work | At most 1 is called likely bad, and at most 5 worth a look |
| One week with 15 times the usual rate | At least 85 have both ends found to within three days |
| One week with 20 times the usual rate | The range for spares holds the true number in 70 to 92 |
| 10 times the usual rate for the last 26 days | At least 75 have a figure for "if it hasn't stopped", and the range reaches the true number in at least 45 |

## What it takes for granted

- One call asks for one spare, and every call is logged from the first one on. A week in which
  nobody keeps the log looks like a quiet week.
- A product's parts share one delay, which is roughly log-normal and doesn't change with the season.
- Ordinary days share one rate. A line that's erratic will raise more alarms than the tests' does.
- The forecast covers cartons that are already packed, and can't foresee a fault that nobody has
  called about. There's none in a log's first week.

Each change works everything out again. With three years and 7,500 calls, that took 0.5 seconds for
3 products, and 0.8 for 30.

## The code

site/src/rules has the rules, with no vars or views. Begin at study.stet. site/src/charts has the
charts' geometry, site/src/views draws the page, and logbook.stet and viewing.stet hold its state.

It uses Stet's look, data table, tabs, dialog, toasts, combobox, uploads and icons. It leaves these:

- **The data table's grid,** since an entry is corrected in the form that shows where it's traced.
- **extra/undo,** which restores a whole copy, and so would erase another tab's calls.
- **extra/zoomable,** which would enlarge the timeline's labels along with its days.
- **Tooltips,** since a day's bar is too thin to point at, and a finger needs the readout too.
