// What the clerk writes down: the calls, and the daily packing totals.
import time { Date, days_between }
import unicode
import ./date_code { DateCode }
import ./delay { Period, Wait }

part proofs/log

pub const max_cartons = 1_000_000

pub type Cartons = Int where 1 <= it <= max_cartons

pub const max_quantity = 99

pub type Quantity = Int where 1 <= it <= max_quantity

// One request for a missing part. It's one complaint, whatever the `quantity` that it asks for.
pub data Call {
  key id: Text,
  received: Date,
  product: Text,
  part: Text,
  code: DateCode,
  note: Text = "",
  quantity: Quantity = 1,
}

// All the cartons of one product that were packed on one day.
pub data Batch { packed: Date, product: Text, cartons: Cartons }

// A product has one total for each day, so a second one is stored in the first one's place.
pub fn Batch.id(self) -> Text { "{@packed} {unicode.name_key(@product)}" }

// Both lists are in order of date, and each name is spelled in one way. `kept_since` is the day on
// which the clerk says that the log began. `calls` has any that are dated before it too.
pub type Log {
  pub readonly calls: List<Call>,
  pub readonly batches: List<Batch>,
  pub readonly kept_since: Date?,
}
  claim every later in 0..@calls.size {
    every earlier in 0..later { @calls[earlier].received <= @calls[later].received }
  }
  claim are_in_order(@batches)

  // However the clerk spelled them, a product's calls meet its totals, and a part's calls meet.
  claim every one in @batches {
    every other in @batches { are_spelled_alike(one.product, other.product) }
  }
  claim every call in @calls {
    every batch in @batches { are_spelled_alike(call.product, batch.product) }
  }
  claim every one in @calls {
    every other in @calls {
      are_spelled_alike(one.product, other.product) and are_spelled_alike(one.part, other.part)
    }
  }

pub spec fn are_one_name(one: Str, other: Str) -> Bool {
  unicode.name_key(one) == unicode.name_key(other)
}

spec fn are_spelled_alike(one: Str, other: Str) -> Bool {
  one == other or not are_one_name(one, other)
}

pub spec fn are_in_order(batches: [Batch]) -> Bool {
  every later in 0..batches.size {
    every earlier in 0..later { batches[earlier].packed <= batches[later].packed }
  }
}

pub fn Log.new(take calls: List<Call>, take batches: List<Batch>, kept_since: Date? = none) -> Log {
  claim result.kept_since == kept_since
  claim result.calls.size == (old calls).size and result.batches.size == (old batches).size

  // Only the order and the spelling change.
  claim is_permutation(result.calls.map(call_by_keys), (old calls).map(call_by_keys))
  claim is_permutation(result.batches.map(batch_by_keys), (old batches).map(batch_by_keys))

  calls.sort_by(call => (call.received, call.id[..]))
  batches.sort_by(batch => (batch.packed, batch.product[..]))

  var products = Spellings {}, parts = Spellings {}
  for at, edit batch in batches {
    invariant every done in batches[..at] { products.has(done.product) }

    batch.product = products.usual(batch.product)
  }

  // The calls that count are spelled first, so that an early one can't even rename a finding.
  if kept_since is some(since) {
    for call in calls {
      invariant every batch in batches { products.has(batch.product) }

      if call.received < since { continue }
      _ = products.usual(call.product)
      _ = parts.usual(call.part)
    }
  }

  for at, edit call in calls {
    invariant every batch in batches { products.has(batch.product) }
    invariant every done in calls[..at] { products.has(done.product) and parts.has(done.part) }

    call.product = products.usual(call.product)
    call.part = parts.usual(call.part)
  }

  Log { calls, batches, kept_since }
}

// An entry with the spelling of its names left out.
pub spec fn call_by_keys(call: Call) -> Call {
  Call { ..call, product: unicode.name_key(call.product), part: unicode.name_key(call.part) }
}

pub spec fn batch_by_keys(batch: Batch) -> Batch {
  Batch { ..batch, product: unicode.name_key(batch.product) }
}

// "Hinge" and "hinge" are one part, which goes by whichever spelling came first.
type Spellings { by_key: Map<Text, Text> = Map() }
  claim every key, name in @by_key { unicode.name_key(name) == key }

spec fn Spellings.has(self, name: Text) -> Bool { @by_key.get(unicode.name_key(name)) == name }

fn Spellings.usual(edit self, name: Str) -> Text {
  claim unicode.name_key(result) == unicode.name_key(name)
  claim @has(result)
  claim every key, other in old @by_key { @by_key.get(key) == other }

  @by_key.get_or_insert(unicode.name_key(name), name)
}

// Whether a call on this day would be from before the log was kept.
pub fn Log.is_early(self, received: Date) -> Bool {
  @kept_since is some(since) and received < since
}

// What counted at the end of a day, which leaves out the early calls.
pub fn Log.as_of(self, day: Date) -> Log {
  claim result.calls
    == @calls.filter(call => (@kept_since else call.received) <= call.received <= day)
  claim result.batches == @batches.filter(batch => batch.packed <= day)
  claim result.kept_since == @kept_since

  Log {
    calls: @calls.filter(call => call.received <= day and not @is_early(call.received)),
    batches: @batches.filter(batch => batch.packed <= day),
    kept_since: @kept_since,
  }
}

// Unless the clerk has said, nobody is known to have been listening before the first call.
pub fn Log.period(self, today: Date) -> Period {
  claim result.last == today
  claim every call in @calls { (call.received < result.first) == @is_early(call.received) }
  claim match @kept_since {
    some(since) => result.first == since
    none if @calls.is_empty() => result.first == today
    none => @calls.any(call => call.received == result.first)
  }

  Period { first: @kept_since else (@calls.first()?.received else today), last: today }
}

const longest_first_gap = 30

// The dates of the first two calls, if the log begins with one that's so far ahead of all the
// others that it may be misdated.
pub fn Log.doubtful_start(self) -> (Date, Date)? {
  claim (result is not none)
    == (@kept_since is none
      and @calls.size >= 2
      and @calls[1..].all(call => days_between(@calls[0].received, call.received) > 30))
  claim if result is some(dates) { dates == (@calls[0].received, @calls[1].received) }

  if @kept_since is not none or @calls.size < 2 { return none }
  (earliest, next) = (@calls[0].received, @calls[1].received)
  if days_between(earliest, next) > longest_first_gap { (earliest, next) } else { none }
}

pub fn Log.products(self) -> List<Text> {
  claim every batch in @batches { result.has(batch.product) }
  claim every name in result {
    @batches.any(batch => batch.product == name) or @calls.any(call => call.product == name)
  }

  distinct(@batches.map(batch => batch.product) + @calls.map(call => call.product))
}

pub fn Log.parts(self) -> List<Text> {
  claim every part: Text { result.has(part) == @calls.any(call => call.part == part) }

  distinct(@calls.map(call => call.part))
}

// A new call, with its names spelled as the log spells them.
pub fn Log.respelled(self, call: Call) -> Call {
  claim result == Call { ..call, product: result.product, part: result.part }
  claim every batch in @batches {
    (batch.product == result.product) == are_one_name(batch.product, call.product)
  }

  Call { ..call, product: as_among(call.product, @products()), part: as_among(call.part, @parts()) }
}

pub fn as_among(name: Str, known: [Text]) -> Text {
  claim are_one_name(result, name)

  known.first_where(other => unicode.name_key(other) == unicode.name_key(name)) else name
}

pub fn distinct(names: [Text]) -> List<Text> {
  claim names.all(name => result.has(name)) and result.all(name => names.has(name))
  claim result.all(name => result.count(other => other == name) == 1)

  var seen = Set<Text>(), firsts = List<Text>()
  for name in names {
    invariant every other in seen { firsts.has(other) }
    invariant every any_name: Text {
      firsts.count(other => other == any_name) == if seen.has(any_name) { 1 } else { 0 }
    }

    if seen.add(name) { firsts.push(name) }
  }

  firsts.sorted()
}

pub fn Log.batches_of(self, product: Str) -> List<Batch> {
  claim are_in_order(result)

  @batches.filter(batch => batch.product == product)
}

// Whether the carton that a call is about could have been in this batch.
pub fn Call.could_be_from(self, batch: Batch) -> Bool {
  claim if batch.packed > @received { not result }
  claim if batch.packed <= @received {
    result == (batch.product == @product and @code.fits(batch.packed))
  }

  batch.packed <= @received and @code.fits(batch.packed) and batch.product == @product
}

// A call's wait is known if all of its code is legible, and it could be from one of the batches.
spec fn known_wait(call: Call, batches: [Batch]) -> Wait? {
  if not call.code.is_whole() { return none }
  batch = try batches.last_where(batch => call.could_be_from(batch))
  Wait { packed: batch.packed, called: call.received }
}

pub spec fn Log.all_waits(self) -> [Wait] { @calls.filter_map(call => known_wait(call, @batches)) }

pub spec fn Log.own_waits(self, product: Str) -> [Wait] {
  @calls.filter(call => call.product == product).filter_map(call => known_wait(call, @batches))
}

pub fn Log.known_waits(self) -> List<Wait> {
  claim result == @all_waits()

  waits_among(@calls, @batches)
}

// The known waits of one product's calls, about any of its parts.
pub fn Log.known_waits_of(self, product: Str) -> List<Wait> {
  claim result == @own_waits(product)

  calls = @calls.filter(call => call.product == product)
  proof other_products_give_no_waits(calls, @batches, product)
  waits_among(calls, @batches_of(product))
}

// Looking a call up by its code saves trying every batch.
fn waits_among(calls: [Call], batches: [Batch]) -> List<Wait> {
  claim result == calls.filter_map(call => known_wait(call, batches))

  by_label = batches.group_by(label_of)
  var waits = List<Wait>()
  for at, call in calls {
    invariant waits == calls[..at].filter_map(call => known_wait(call, batches))

    proof found_by_label(call, batches)
    labeled = by_label.get((copy call.code, copy call.product)) else continue
    batch = labeled.last_where(batch => call.could_be_from(batch)) else continue
    waits.push(Wait { packed: batch.packed, called: call.received })
  }

  waits
}

// What a batch's cartons say on the outside.
fn label_of(batch: Batch) -> (DateCode, Text) { (DateCode.of(batch.packed), batch.product) }
