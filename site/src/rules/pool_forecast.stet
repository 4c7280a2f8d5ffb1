// How many spares will still be asked for, over all of a part's products. The list's figure, the
// whole forecast and the weeks each come from one `Total`, and are then raised to one `Floor`.
import ./contribution { Contribution }
import ./delay { Period }
import ./forecast { Forecast, rounded }
import ./line { Line, pooled_days }
import ./pool { Pool }
import ./scan { PerExpected, Tally }

// The figure alone, for the list, which is much quicker to work out than its range.
pub fn to_come(pool: Pool, period: Period) -> Int? {
  claim (result is none) == pool.lines.all(line => line.own.spares is none)
  claim if result is some(figure) and pool.stretches.is_empty() {
    figure == pool.lines.sum(line => line.own.spares?.likely else 0)
  }

  // Whoever orders by this figure has enough for any one of the products.
  claim every line in pool.lines {
    if line.own.spares is some(own) { result is some(figure) and figure >= own.likely }
  }

  floor = try Floor.of(pool)

  // With no shared stretch, the figure doesn't need the products' days to be gone through.
  if pool.stretches.is_empty() { return floor.raised_figure(own_figures_added_up(pool)) }
  floor.raised_figure(Total.of(pool, period).likely)
}

pub fn spares(pool: Pool, period: Period) -> Forecast? {
  claim result?.likely == to_come(pool, period)

  // Wherever a shared stretch or a product's may be going on, the range reaches a figure for that.
  claim if result is some(total) {
    (total.if_not_stopped is not none)
        == (pool.stretches.any(stretch => stretch.widest.last == pool.days.size - 1)
          or pool.lines.any(line => line.own.spares?.if_not_stopped is not none))
      and (total.if_not_stopped else 0) <= total.high
  }

  claim every line in pool.lines {
    if line.own.spares is some(own) { result is some(total) and is_no_less(total, own) }
  }

  floor = try Floor.of(pool)
  floor.raised(Total.of(pool, period).with_its_range(pool, period))
}

spec fn is_no_less(total: Forecast, own: Forecast) -> Bool {
  total.likely >= own.likely
    and total.low >= own.low
    and total.high >= own.high
    and if own.if_not_stopped is some(figure) {
      total.if_not_stopped is some(in_all) and in_all >= figure
    }
}

// The spares that are expected in each of the coming weeks.
pub fn by_week(pool: Pool, period: Period, weeks: Size) -> List<F64> {
  var expected = List.filled(weeks, 0.0)
  floor = Floor.of(pool) else return expected
  total = Total.of(pool, period)
  raise = floor.factor_for(total.mean)
  for product in total.products {
    for week, requested in product.by_week(period, weeks) { expected[week] += requested * raise }
  }

  expected
}

// The products that have a forecast of their own, since any other is left out. `mean` is the spares
// that they're expected to need, and `likely` is the figure for that.
data Total { products: List<Contribution>, mean: F64, likely: Int, cap: Int }

fn Total.of(pool: Pool, period: Period) -> Total {
  claim if pool.stretches.is_empty() { result.likely == own_figures_added_up(pool) }

  var products = List<Contribution>(), mean = 0.0
  for line in pool.lines {
    if line.own.spares is none { continue }
    product = Contribution(line, pool)
    mean += product.mean(period)
    products.push(product)
  }

  cap = pool.lines.sum(line => line.own.study.demand().cap(line.own.study.cartons()))
  likely = if pool.stretches.is_empty() {
    own_figures_added_up(pool)
  } else {
    rounded(mean, 0, cap)
  }

  Total { products, mean, likely, cap }
}

fn Total.with_its_range(self, pool: Pool, period: Period) -> Forecast {
  claim result.likely == @likely and (result.if_not_stopped else 0) <= result.high
  claim result.if_not_stopped == @if_not_stopped(pool, period)

  var calls = 0.0, from_stretches = 0.0, variance = 0.0, borrowed_deviation = 0.0
  for product in @products {
    estimate = product.estimate(period)
    calls += estimate.calls
    from_stretches += estimate.from_stretches
    variance += estimate.variance

    // The products that borrow a delay all have the same one, so they're all wrong together.
    if product.line.own.delay.is_trusted() {
      variance += estimate.delay_deviation.powi(2)
    } else {
      borrowed_deviation += estimate.delay_deviation
    }
  }

  variance += borrowed_deviation.powi(2)
  variance += @shared_ends_variance(pool, period)
  average = if calls > 0.0 { @mean / calls } else { 1.0 }
  (low, high) = forecast.range_around(@likely, @mean, variance, average, @cap)
  if_not_stopped = @if_not_stopped(pool, period)
  Forecast {
    calls: rounded(calls, 0, pool.days.sum(day => day.cartons)),
    likely: @likely,
    low,
    high: max(high, if_not_stopped else 0),
    from_stretches: rounded(from_stretches, 0, @likely),
    if_not_stopped,
  }
}

// As for one product's stretch, but a shared one's ends move for all the products together.
fn Total.shared_ends_variance(self, pool: Pool, period: Period) -> F64 {
  pooled = pooled_days(pool.lines, pool.days.size)
  var variance = 0.0
  for shared, stretch in pool.stretches {
    others = pool.runs().filter(run => run != stretch.run)
    var wide = List<Tally<PerExpected>>(), gap = 0.0
    for place in stretch.widest.first..=stretch.widest.last {
      if not scan.is_in(others, place) { wide.push(pooled[place]) }
    }

    factor = scan.total(wide).rate()
    for product in @products { gap += product.extra_at_widest(shared, factor, pool, period) }
    variance += (gap / 2.0).powi(2)
  }

  variance
}

fn Total.if_not_stopped(self, pool: Pool, period: Period) -> Int? {
  claim (result is not none)
    == (pool.stretches.any(stretch => stretch.widest.last == pool.days.size - 1)
      or pool.lines.any(line => line.own.spares?.if_not_stopped is not none))

  may_be_going_on = pool.stretches.any(stretch => stretch.may_be_going_on)
    or pool.lines.any(line => line.own.spares?.if_not_stopped is not none)
  if not may_be_going_on { return none }
  if pool.stretches.is_empty() { return pool.lines.sum(own_figure_if_going_on) }

  var needed = 0.0
  for product in @products {
    needed += max(product.mean(period), product.spares_if_either_goes_on(pool, period))
  }

  rounded(needed, 0, @cap)
}

fn own_figure(line: Line) -> Int { line.own.spares?.likely else 0 }

fn own_figures_added_up(pool: Pool) -> Int { pool.lines.sum(own_figure) }

fn own_figure_if_going_on(line: Line) -> Int {
  line.own.spares?.if_not_stopped else own_figure(line)
}

// The most that any one product needs, figure by figure, which "All products" is never below. The
// total can fall short of it, since a shared stretch takes its days out of each product's usual
// rate, and the product's own finding may not have.
data Floor { likely: Int, low: Int, high: Int, if_going_on: Int } where if_going_on <= high

// It's none if no product has a forecast.
fn Floor.of(pool: Pool) -> Floor? {
  claim (result is none) == pool.lines.all(line => line.own.spares is none)
  claim every line in pool.lines {
    if line.own.spares is some(own) and result is some(floor) {
      floor.likely >= own.likely
        and floor.low >= own.low
        and floor.high >= own.high
        and floor.if_going_on >= (own.if_not_stopped else 0)
    }
  }

  if pool.lines.all(line => line.own.spares is none) { return none }
  Floor {
    likely: largest(pool, own_figure),
    low: largest(pool, line => line.own.spares?.low else 0),
    high: largest(pool, line => line.own.spares?.high else 0),
    if_going_on: largest(pool, own_figure_if_going_on),
  }
}

fn largest(pool: Pool, figure: fn(Line) -> Int) -> Int {
  pool.lines.map(line => figure(line)).max() else 0
}

fn Floor.raised_figure(self, likely: Int) -> Int { max(likely, @likely) }

fn Floor.raised(self, total: Forecast) -> Forecast {
  Forecast {
    ..total,
    likely: @raised_figure(total.likely),
    low: max(total.low, @low),
    high: max(total.high, @high),
    if_not_stopped: total.if_not_stopped.map(figure => max(figure, @if_going_on)),
  }
}

// Where the figure is raised, so is each week, in proportion.
fn Floor.factor_for(self, mean: F64) -> F64 {
  if 0.0 < mean and mean.round() < F64(@likely) { F64(@likely) / mean } else { 1.0 }
}
