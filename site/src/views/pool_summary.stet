// An "All products" finding in words and figures.
import locale
import ../rules/line { Line }
import ../rules/millionths { in_wholes }
import ../rules/overview { PoolFinding }
import ../rules/pool { Pool }
import ../rules/scan
import ./summary_parts { Account, FigureList, Figures, Heading, Rate, title_of }

pub view PoolSummary(finding: PoolFinding) {
  <Heading
    subject="{finding.part} · All products"
    verdict={finding.pool.verdict()}
    headline={headline(finding.pool)}
    accounts={accounts(finding)}
  />
  if not finding.pool.lines.is_empty() { <FigureList figures={figures_of(finding)}/> }
}

fn names_of(lines: [Line]) -> Text { locale.list(lines.map(line => line.own.subject.product)) }

fn headline(pool: Pool) -> Text {
  if pool.stretches.first() is some(worst) { return title_of(worst, pool.days) }
  troubled = pool.lines.filter(has_own_stretch)
  if troubled.is_empty() { return summary_parts.quiet_headline(pool.verdict()) }
  "Worth a look: {if troubled.size == 1 { "a stretch" } else { "stretches" }} in {names_of(troubled)}"
}

fn has_own_stretch(line: Line) -> Bool { not line.own.study.stretches.is_empty() }

// The shared stretches come first, and then each product's own.
fn accounts(finding: PoolFinding) -> List<Account> {
  pool = finding.pool
  var found = summary_parts.accounts_of(pool.stretches, pool.days, "the usual rates", stretch => {
    in_wholes(stretch.tally.base)
  })

  if found.is_empty() { found.push(Account { text: quiet_account(finding) }) }
  for line in pool.lines {
    study = line.own.study
    if study.stretches.is_empty() { continue }
    titles = study.stretches.map(it => "{title_of(it, study.days)}.")
    found.push(Account {
      title: "{line.own.subject.product}'s own finding",
      text: titles.join(" "),
    })
  }

  found
}

fn quiet_account(finding: PoolFinding) -> Text {
  pool = finding.pool
  if pool.lines.is_empty() {
    return "It takes a counted call and two products, and {finding.part} didn't have those yet."
  }

  if pool.days.is_empty() {
    return "These products have no packing totals yet, so there are no days to trace their calls to."
  }

  var text = match pool.verdict() {
    :bad | :suspect => "No run of days stands out for the products taken together."
    :clean => "No run of days has more complaints than chance would explain, at each product's "
      + "usual rate."
    :too_recent | :unknown => "Nothing stands out, but no day can be called clean yet."
  }

  text += summary_parts.too_recent_note(pool.days)
  borrowers = pool.lines.filter(line => not (line.own.delay.is_trusted() or line.places.is_empty()))
  if not borrowers.is_empty() {
    text += " A day isn't clean while a product that was packed then borrows its delay, as "
    text += "{names_of(borrowers)} {if borrowers.size == 1 { "does" } else { "do" }}."
  }

  text
}

fn figures_of(finding: PoolFinding) -> Figures {
  pool = finding.pool
  left_out = pool.lines.filter(line => line.own.spares is none)
  Figures {
    spares: finding.spares,
    is_rough: pool.borrows_a_delay(),
    going_on: going_on(pool),
    average: if has_averages(pool) { "By each product's average, below" } else { none },
    left_out: if left_out.is_empty() { none } else { names_of(left_out) },
    rate: rate_of(pool),
    calls: pool.call_count(),
    untraced: pool.untraced_count(),
    spread: pool.lines.sum(line => line.tracing.spread_count()),
    unsettled: summary_parts.unsettled_cartons(pool.days),
  }
}

// Whether any product's calls ask for more than one spare each.
pub fn has_averages(pool: Pool) -> Bool {
  pool.lines.any(line => not line.own.study.demand().is_one_each())
}

// If no shared stretch may be going on, the figure is for the products whose own may be.
fn going_on(pool: Pool) -> Text {
  if summary_parts.going_on_since(pool.stretches, pool.days) is some(since) { return since }
  "in {names_of(pool.lines.filter(line => line.own.spares?.if_not_stopped is not none))}"
}

// The usual rate is for the mix of products that was packed in the stretch.
fn rate_of(pool: Pool) -> Rate {
  worst = pool.stretches.first() else return summary_parts.overall_rate(
    scan.total(pool.lines.map(line => scan.total(line.tallies)))
  )

  rate = scan.total(pool.lines.map(line => line.inside(worst.run))).rate()
  :in_stretch(rate, rate / worst.tally.rate())
}
