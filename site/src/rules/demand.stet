// How many spares a call asks for, going by the calls in a finding.
import ./log { Quantity }

// So many calls asked for so many spares in all. `variance` is that of one call's quantity.
pub data Demand { calls: Int, spares: Int, variance: F64 } where 1 <= calls <= spares

const one_each = Demand { calls: 1, spares: 1, variance: 0.0 }

pub fn Demand.of(quantities: [Quantity]) -> Demand {
  claim if quantities.all(quantity => quantity == 1) {
    identical(result, one_each)
  } else {
    result.calls == quantities.size and result.spares == quantities.sum(quantity => Int(quantity))
  }

  if quantities.all(quantity => quantity == 1) { return one_each }
  (calls, spares) = (quantities.size, quantities.sum(quantity => Int(quantity)))
  var squares = 0.0
  for quantity in quantities {
    squares += (F64(quantity) - F64(spares) / F64(calls)).powi(2)
  }

  Demand { calls, spares, variance: squares / F64(max(calls - 1, 1)) }
}

pub fn Demand.average(self) -> F64 { F64(@spares) / F64(@calls) }

pub fn Demand.is_one_each(self) -> Bool { @spares == @calls }

// The spares that it would take if every one of these cartons drew a call.
pub fn Demand.cap(self, cartons: Int) -> Int { cartons * @spares / @calls }

// The variance in the spares for some calls to come, given the variance in their number. Each will
// ask for more or fewer than the average, and that's only known from the calls so far.
pub fn Demand.variance_for(self, to_come: F64, variance: F64) -> F64 {
  variance * @average().powi(2) + @variance * (to_come + to_come.powi(2) / F64(@calls))
}
