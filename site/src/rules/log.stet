// What the clerk writes down: the calls, and the daily packing totals.
import time { Date }
import unicode
import ./date_code { DateCode }
import ./delay { Period, Wait }

pub const max_cartons = 1_000_000

pub type Cartons = Int where 1 <= it <= max_cartons

// One request for one missing part.
pub data Call {
  key id: Text,
  received: Date,
  product: Text,
  part: Text,
  code: DateCode,
  note: Text = "",
}

// All the cartons of one product that were packed on one day.
pub data Batch { packed: Date, product: Text, cartons: Cartons }

// A product has one total for each day, so a second one is stored in the first one's place.
pub fn Batch.id(self) -> Text { "{@packed} {unicode.name_key(@product)}" }

// Both lists are in order of date, and each name is spelled in one way.
pub type Log { pub readonly calls: List<Call>, pub readonly batches: List<Batch> }

pub fn Log.new(take calls: List<Call>, take batches: List<Batch>) -> Log {
  claim result.calls.size == (old calls).size and result.batches.size == (old batches).size

  calls.sort_by(call => (call.received, call.id[..]))
  batches.sort_by(batch => (batch.packed, batch.product[..]))

  var products = Spellings {}, parts = Spellings {}
  for edit batch in batches { batch.product = products.usual(batch.product) }
  for edit call in calls {
    call.product = products.usual(call.product)
    call.part = parts.usual(call.part)
  }

  Log { calls, batches }
}

// "Hinge" and "hinge" are one part, which goes by whichever spelling came first.
data Spellings { by_key: Map<Text, Text> = Map() }

fn Spellings.usual(edit self, name: Str) -> Text {
  @by_key.get_or_insert(unicode.name_key(name), name)
}

// The log as it stood at the end of a day.
pub fn Log.as_of(self, day: Date) -> Log {
  claim result.calls == @calls.filter(call => call.received <= day)
  claim result.batches == @batches.filter(batch => batch.packed <= day)

  Log {
    calls: @calls.filter(call => call.received <= day),
    batches: @batches.filter(batch => batch.packed <= day),
  }
}

// Nobody is known to have been listening before the first call.
pub fn Log.period(self, today: Date) -> Period {
  Period { first: @calls.first()?.received else today, last: today }
}

pub fn Log.products(self) -> List<Text> {
  distinct(@batches.map(batch => batch.product) + @calls.map(call => call.product))
}

pub fn Log.parts(self) -> List<Text> { distinct(@calls.map(call => call.part)) }

// A new call, with its names spelled as the log spells them.
pub fn Log.respelled(self, call: Call) -> Call {
  Call { ..call, product: as_among(call.product, @products()), part: as_among(call.part, @parts()) }
}

fn as_among(name: Str, known: [Text]) -> Text {
  known.first_where(other => unicode.name_key(other) == unicode.name_key(name)) else name
}

fn distinct(names: [Text]) -> List<Text> {
  var seen = Set<Text>()
  names.filter(name => seen.add(name)).sorted()
}

pub fn Log.batches_of(self, product: Str) -> List<Batch> {
  @batches.filter(batch => batch.product == product)
}

// Whether the carton that a call is about could have been in this batch.
pub fn Call.could_be_from(self, batch: Batch) -> Bool {
  claim if batch.packed > @received { not result }
  claim if batch.packed <= @received {
    result == (batch.product == @product and @code.fits(batch.packed))
  }

  batch.packed <= @received and @code.fits(batch.packed) and batch.product == @product
}

// The waits of the calls whose whole code is legible, and names a batch in the log.
pub fn Log.known_waits(self) -> List<Wait> {
  var by_stamp = Map<Text, Batch>()
  for batch in @batches {
    by_stamp["{DateCode.of(batch.packed)} {batch.product}"] = batch
  }

  @calls.filter_map(call => {
    batch = try by_stamp.get("{call.code} {call.product}")
    if call.could_be_from(batch) {
      Wait { packed: batch.packed, called: call.received }
    } else {
      none
    }
  })
}

// The known waits of one product's calls, about any of its parts.
pub fn Log.known_waits_of(self, product: Str) -> List<Wait> {
  calls = @calls.filter(call => call.product == product)
  Log { calls, batches: @batches_of(product) }.known_waits()
}
