// Tracing a call to the days on which its carton could have been packed.
import time { days_between }
import ./delay { Curve }
import ./log { Batch, Call }
import ./millionths { Millionths, whole }

const max_weight = 1_000_000_000

type Weight = Int where 1 <= it <= max_weight

// A batch that a call could be from. `odds` is its cartons, times the chance of so long a wait.
pub data Lead { batch: Size, odds: F64 }

// `shares` has the part of the complaint that goes to each lead. A call has no leads if its code
// fits no day with a packing total, and then it counts against no day.
pub type Trace {
  pub readonly call: Call,
  pub readonly leads: List<Lead>,
  pub readonly shares: List<Millionths>,
}
  claim @shares.size == @leads.size
  claim every share in @shares { share >= 0 }
  claim @leads.is_empty() or @shares.sum() == whole

pub fn Trace.new(call: Call, batches: [Batch], curve: Curve) -> Trace {
  claim identical(result.call, call)
  claim every lead in result.leads {
    lead.batch < batches.size and call.could_be_from(batches[lead.batch])
  }

  claim every index in 0..batches.size {
    if call.could_be_from(batches[index]) {
      any lead in result.leads { lead.batch == index }
    }
  }

  var leads = List<Lead>()
  for index, batch in batches {
    if not call.could_be_from(batch) { continue }
    wait = days_between(batch.packed, call.received)
    leads.push(Lead { batch: index, odds: F64(batch.cartons) * curve.share_between(wait, wait) })
  }

  Trace { call, shares: split(weights_of(leads.map(lead => lead.odds))), leads }
}

// The lead with the largest share.
pub fn Trace.likeliest(self) -> Lead? {
  best = try @shares.max()
  @leads[try @shares.find(best)]
}

fn Trace.lean(edit self, rates: [F64]) {
  claim identical(@call, old @call) and identical(@leads, old @leads)

  @shares = split(weights_of(@leads.map(lead => lead.odds * rates[lead.batch])))
}

fn weights_of(odds: [F64]) -> List<Weight> {
  claim result.size == odds.size

  var largest = 0.0
  for value in odds { largest = max(largest, value) }
  odds.map(value => Weight((value / largest * F64(max_weight)).to_int_clamped(1, max_weight)))
}

// Splits one complaint in proportion to the weights. What's lost in rounding one share is carried
// into the next.
fn split(weights: [Weight]) -> List<Millionths> {
  claim result.size == weights.size
  claim weights.is_empty() or result.sum() == whole
  claim every share in result { share >= 0 }

  if weights.is_empty() { return [] }
  total = weights.sum(weight => Int(weight))
  var shares = List<Millionths>(), carry = 0
  for at, weight in weights {
    invariant 0 <= carry < total
    invariant shares.sum() * total + carry == whole * weights[..at].sum(weight => Int(weight))

    due = whole * weight + carry
    shares.push(due / total)
    carry = due % total
  }

  shares
}

// Some calls, all traced to one list of batches.
pub type Tracing { pub readonly batches: List<Batch>, pub readonly traces: List<Trace> }
  claim every trace in @traces {
    every lead in trace.leads {
      lead.batch < @batches.size and trace.call.could_be_from(@batches[lead.batch])
    }
  }
  claim every trace in @traces {
    every index, batch in @batches {
      if trace.call.could_be_from(batch) {
        any lead in trace.leads { lead.batch == index }
      }
    }
  }

pub fn Tracing.new(calls: [Call], batches: [Batch], curve: Curve) -> Tracing {
  claim result.batches == batches
  claim result.traces.size == calls.size
  claim every at in 0..calls.size {
    trace = result.traces[at]
    trace.call == calls[at]
      and trace.leads.is_empty() == not batches.any(batch => calls[at].could_be_from(batch))
  }

  Tracing { batches, traces: calls.map(call => Trace(call, batches, curve)) }
}

// Shares out each call again, given each batch's complaints per carton. A smudged code is likelier
// to be from a day that's known to be bad.
pub fn Tracing.lean(edit self, rates: [F64]) {
  require rates.size == @batches.size
  claim @has_same_leads(old self)

  for edit trace in @traces { trace.lean(rates) }
}

pub spec fn Tracing.has_same_leads(self, other: Tracing) -> Bool {
  identical(@batches, other.batches)
    and @traces.size == other.traces.size
    and every at, trace in @traces {
      identical(trace.call, other.traces[at].call)
        and identical(trace.leads, other.traces[at].leads)
    }
}

pub fn Tracing.traced_count(self) -> Int { @traces.count(trace => not trace.leads.is_empty()) }

// How many calls are shared among several days.
pub fn Tracing.spread_count(self) -> Int { @traces.count(trace => trace.leads.size > 1) }

// There are as many traces with leads as there are calls that could match a batch.
pub proof fn counts_matching_calls(traces: [Trace], calls: [Call], batches: [Batch]) {
  require traces.size == calls.size
  require every at, call in calls {
    traces[at].leads.is_empty() == not batches.any(batch => call.could_be_from(batch))
  }

  claim traces.count(trace => not trace.leads.is_empty())
    == calls.count(call => batches.any(batch => call.could_be_from(batch)))

  if calls.size > 0 { counts_matching_calls(traces[1..], calls[1..], batches) }
}

// The share that the first `count` of a call's leads give to a batch.
spec fn Trace.share_for(self, batch: Int, count: Int) -> Millionths {
  if not 0 < count <= @leads.size { return 0 }
  @share_for(batch, count - 1)
    + if @leads[count - 1].batch == batch { @shares[count - 1] } else { 0 }
}

pub spec fn Tracing.complaints_on(self, batch: Int) -> Millionths {
  @traces.sum(trace => trace.share_for(batch, trace.leads.size))
}

// The complaints that each batch gets.
pub fn Tracing.complaints(self) -> List<Millionths> {
  claim result.size == @batches.size
  claim result.sum() == whole * @traced_count()
  claim every index, total in result { total == @complaints_on(index) }

  // A day is never blamed unless somebody's carton could have been packed on it.
  claim every index, total in result {
    total == 0 or any trace in @traces { trace.call.could_be_from(@batches[index]) }
  }

  var totals = List.filled(@batches.size, 0)
  for trace in @traces {
    spec before = totals
    for at, lead in trace.leads {
      invariant every index, total in totals { total == before[index] + trace.share_for(index, at) }

      totals[lead.batch] += trace.shares[at]
    }
  }

  totals
}
