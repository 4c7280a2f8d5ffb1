// A made-up factory, whose faults are known. It fills the sample log, and lets the tests compare
// what the page finds with what really happened.
import random { Rng }
import time { Date }
import ./date_code { DateCode, Mark }
import ./log { Batch, Call, Cartons, Log }

// From `first` to `last`, something is multiplied by `times`.
pub data Spell { first: Date, last: Date, times: F64 }

// A part's spells multiply how often it's missing, and a product's multiply how many are packed.
pub data Part { name: Text, missing_per_thousand: F64, spells: List<Spell> = [] }

// After some days in transit, a carton waits at each of its stops, such as a warehouse, a shop and
// a hall. That isn't the kind of curve that the page fits, and a real factory's wouldn't be either.
pub data Route { transit_days: F64 = 5.0, stops: Int = 3, days_a_stop: F64 = 7.5 }

// Each carton takes one of the routes, by chance.
pub data Product {
  name: Text,
  cartons_a_day: Int,
  parts: List<Part>,
  spells: List<Spell> = [],
  routes: List<Route> = [Route {}],
}

// Packs on weekdays from `first` to `last`. The log has every call that will ever come.
pub fn run(products: [Product], first: Date, last: Date, seed: Int) -> Log {
  var rng = random.new(seed), calls = List<Call>(), batches = List<Batch>()
  for product in products {
    for packed in first.through(last).filter(day => day.weekday() <= 5) {
      planned = F64(product.cartons_a_day) * factor(product.spells, packed)
      cartons = (planned * (0.7 + 0.6 * rng.float())).to_int_clamped(1, log.max_cartons)
      batch = Batch { packed, product: product.name, cartons: Cartons(cartons) }
      for part in product.parts {
        expected = F64(cartons) * part.missing_per_thousand / 1000.0 * factor(part.spells, packed)
        for _ in 0..poisson(edit rng, expected) {
          wait = wait_on(edit rng, product.routes)
          calls.push(complaint(edit rng, batch, part, wait, calls.size))
        }
      }

      batches.push(batch)
    }
  }

  Log(calls, batches)
}

fn factor(spells: [Spell], day: Date) -> F64 {
  spells.first_where(spell => spell.first <= day <= spell.last)?.times else 1.0
}

fn exponential(edit rng: Rng) -> F64 { -(1.0 - rng.float()).ln() }

fn poisson(edit rng: Rng, mean: F64) -> Int {
  var count = 0, elapsed = exponential(edit rng)
  while elapsed < mean {
    count += 1
    elapsed += exponential(edit rng)
  }

  count
}

// The days from packing to a call.
fn wait_on(edit rng: Rng, routes: [Route]) -> Int {
  route = if routes is [only] { only } else { routes[rng.below(routes.size)] }
  var stays = 0.0
  for _ in 0..route.stops { stays += exponential(edit rng) }
  (route.transit_days + route.days_a_stop * stays).to_int_clamped(0)
}

fn complaint(edit rng: Rng, batch: Batch, part: Part, wait: Int, number: Int) -> Call {
  Call {
    id: number.zero_pad(6),
    received: batch.packed.plus_days(wait) else panic("the date is far off"),
    product: batch.product,
    part: part.name,
    code: worn(edit rng, DateCode.of(batch.packed)),
    note: "Order {rng.between(40_000, 90_000)}",
  }
}

// About six codes in ten survive the journey whole.
fn worn(edit rng: Rng, fresh: DateCode) -> DateCode {
  var marks = fresh.marks
  match rng.below(100) {
    0..=11 => marks[5] = :smudged
    12..=17 => marks[4] = :smudged
    18..=23 => marks[4..].fill(:smudged)
    24..=28 => marks[..4].fill(:smudged)
    29..=34 => marks[5] = misread(marks[5])
    35..=39 => marks.fill(:smudged)
    else => {}
  }

  DateCode { marks }
}

table misread(mark: Mark) -> Mark {
  :legible(3) or :legible(8) => :either(3, 8)
  :legible(1) or :legible(7) => :either(1, 7)
  :legible(5) or :legible(6) => :either(5, 6)
  :legible(0) or :legible(9) => :either(0, 9)
  else                       => :smudged
}
