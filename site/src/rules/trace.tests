import ./date_code { DateCode, Mark }
import ./helpers { batch, call }

const curve = Curve { median: 25.0, width: 0.6 }

// Each batch's complaints, as a fraction.
fn spread(tracing: Tracing) -> List<Text> {
  tracing.complaints().map(total => millionths.in_wholes(total).to_fixed(2))
}

test "a legible code goes wholly to its day" {
  tracing = Tracing([call(30, "260102")], [batch(0, 10), batch(1, 10), batch(2, 10)], curve)
  expect tracing.complaints() == [0, whole, 0]
}

test "a smudged code favors the day with more cartons, and skips the days that it can't be" {
  // The waits are so alike that the cartons decide: 300 against 100.
  batches = [batch(0, 300), batch(1, 100), batch(2, 900), batch(10, 900)]
  expect spread(Tracing([call(18, "26010[12]")], batches, curve))
    == ["0.75", "0.25", "0.00", "0.00"]
}

test "a smudged code favors the day that makes the wait a usual one" {
  // The waits would be 22, 12 and 2 days, whose chances are 0.0292, 0.0259 and 0.0003.
  batches = [batch(0, 100), batch(10, 100), batch(20, 100)]
  expect spread(Tracing([call(22, "2601?1")], batches, curve)) == ["0.53", "0.47", "0.01"]
}

test "a carton wasn't packed after the call, or as another product" {
  batches = [batch(5, 10), batch(5, 10, product: "Bed"), batch(6, 10)]
  expect Tracing([call(5, "")], batches, curve).complaints() == [whole, 0, 0]
}

test "a code that fits no batch counts against none" {
  tracing = Tracing([call(30, "260109"), call(30, "260101")], [batch(0, 10)], curve)
  expect tracing.traced_count() == 1 and tracing.complaints() == [whole]
}

test "a smudged code leans toward a bad day" {
  var tracing = Tracing([call(18, "26010?")], [batch(0, 100), batch(1, 100)], curve)
  tracing.lean([0.001, 0.009])
  expect spread(tracing) == ["0.10", "0.90"]
  expect tracing.traces[0].likeliest()?.batch == 1
}

test "whatever is smudged, the true day gets a share of exactly one complaint" (
  cartons: [log.Cartons; 12],
  packed: u8,
  wait: u8,
  is_smudged: [Bool; 6],
) {
  batches = List.filled_by(12, index => batch(index * 9, cartons[index]))
  true_batch = Int(packed) % 12
  var marks = DateCode.of(batches[true_batch].packed).marks
  for place in 0..6 {
    if is_smudged[place] { marks[place] = Mark.smudged }
  }

  heard = Call { ..call(true_batch * 9 + wait, ""), code: DateCode { marks } }
  tracing = Tracing([heard], batches, curve)
  expect tracing.complaints().sum() == whole
  expect tracing.traces[0].leads.any(lead => lead.batch == true_batch)
}
