// Where one call's carton could have been packed, for the clerk who's looking at that call.
import time { Date }
import ./delay { Period }
import ./log { Call, Log }
import ./report { Report }
import ./study { Study }
import ./trace { Trace }
import ./verdict { Verdict }

// A packing day, and the pieces of the complaint that it gets.
pub data Place { key packed: Date, pieces: Int, verdict: Verdict }

// The likeliest comes first.
pub fn places(traced: Trace, study: Study) -> List<Place> {
  var found = List<Place>()
  for at, lead in traced.leads {
    day = study.days[lead.batch]
    found.push(Place { packed: day.batch.packed, pieces: traced.shares[at], verdict: day.verdict })
  }

  found.sorted_by(place => -place.pieces)
}

// Where a call would be traced if it were saved. One that's being edited replaces its old self.
pub fn preview(call: Call, log: Log, report: Report) -> List<Place> {
  spelled = log.respelled(call)
  others = log.calls.filter(other => {
    other.product == spelled.product and other.part == spelled.part and other.id != call.id
  })

  period = Period { ..report.period, first: min(report.period.first, call.received) }
  learned = report.delay_for(spelled.product)
  studied = Study([spelled] + others, log.batches_of(spelled.product), learned, period)
  places(studied.tracing.traces[0], studied)
}
