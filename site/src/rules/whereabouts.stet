// Where one call's carton could have been packed, for the clerk who's looking at that call.
import time { Date }
import ./delay { Period }
import ./log { Batch, Call, are_one_name }
import ./millionths { Millionths }
import ./report { Report }
import ./promises { has_had_time }
import ./study { Day, Study }
import ./trace { Trace }
import ./verdict { Verdict }

// A packing day, and the share of the complaint that it gets.
pub data Place { key packed: Date, share: Millionths, verdict: Verdict }

// The likeliest comes first.
pub fn places(traced: Trace, study: Study) -> List<Place> {
  claim result.size == traced.leads.size
  claim result.is_empty() or result.sum(place => place.share) == 1_000_000
  claim every place in result {
    traced.leads.any(lead => shows(place, study.days[lead.batch]))
  }

  claim every lead in traced.leads { result.any(place => shows(place, study.days[lead.batch])) }
  claim every at in 1..result.size { result[at - 1].share >= result[at].share }

  var found = List<Place>()
  for at, lead in traced.leads {
    invariant found.sum(place => place.share) == traced.shares[..at].sum()

    day = study.days[lead.batch]
    found.push(Place { packed: day.batch.packed, share: traced.shares[at], verdict: day.verdict })
  }

  found.sorted_by(place => -place.share)
}

spec fn shows(place: Place, day: Day) -> Bool {
  place.packed == day.batch.packed and place.verdict == day.verdict
}

// Where a call would be traced if it were saved. One that's being edited replaces its old self. The
// delay isn't learned again, so it doesn't yet allow for this call.
pub fn preview(call: Call, report: Report) -> List<Place> {
  // It's one complaint, over all the days that it could match and no others, unless it's early.
  spec is_early = report.log.is_early(call.received)
  claim if is_early { result.is_empty() }
  claim result.is_empty() or result.sum(place => place.share) == 1_000_000
  claim every batch in report.log.batches {
    if could_match(call, batch) and not is_early {
      result.any(place => place.packed == batch.packed)
    }
  }

  claim every place in result {
    any batch in report.log.batches { could_match(call, batch) and place.packed == batch.packed }
  }

  // None of them is called clean too soon.
  claim every place in result {
    product = report.log.respelled(call).product
    if place.verdict == :clean {
      has_had_time(place.packed, product, report.delay_for(product), report.log, report.period.last)
    }
  }

  if report.log.is_early(call.received) { return [] }
  spelled = report.log.respelled(call)
  others = report.log.calls.filter(other => {
    other.product == spelled.product and other.part == spelled.part and other.id != call.id
  })

  period = Period { ..report.period, first: min(report.period.first, call.received) }
  learned = report.delay_for(spelled.product)
  batches = report.log.batches_of(spelled.product)
  spec typed = spelled
  studied = Study([spelled] + others, batches, learned, period)
  prove studied.tracing.traces[0].call == typed
  prove every batch in report.log.batches { could_match(call, batch) == typed.could_be_from(batch) }
  prove every batch in report.log.batches {
    if could_match(call, batch) { batches.has(batch) }
  }

  prove every batch in batches { report.log.batches.has(batch) }
  prove studied.tracing.batches == batches
  prove every day in studied.days {
    if day.verdict == :clean {
      has_had_time(day.batch.packed, typed.product, learned, report.log, period.last)
    }
  }

  prove every lead in studied.tracing.traces[0].leads {
    batch = studied.days[lead.batch].batch
    report.log.batches.has(batch) and could_match(call, batch)
  }

  places(studied.tracing.traces[0], studied)
}

// The product's name may have been typed in any case.
spec fn could_match(call: Call, batch: Batch) -> Bool {
  are_one_name(batch.product, call.product)
    and batch.packed <= call.received
    and call.code.fits(batch.packed)
}
