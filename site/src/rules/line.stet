// One product's side of a part's "All products" finding.
import time { Date }
import ./report { Finding }
import ./scan { Tally }
import ./study
import ./trace { Tracing }

// `own` is the product's own finding, which is never changed. `places` says where each of its days
// is among those of all the products. `tracing` and `tallies` have the same calls and days.
pub type Line {
  pub readonly own: Finding,
  pub readonly places: List<Size>,
  pub readonly tracing: Tracing,
  pub readonly tallies: List<Tally>,
}
  claim @tracing.has_same_leads(@own.study.tracing)
  claim @places.size == @own.study.days.size and @tallies.size == @own.study.days.size
  claim every at, day in @tallies { day.complaints == @tracing.pieces_for(at) }
  claim @tallies.sum(day => day.complaints) == 1_000_000 * @tracing.traced_count()

// `dates` are in order, and include all of the product's packing days.
pub fn Line.new(take own: Finding, dates: [Date]) -> Line {
  claim identical(result.own, old own) and result.is_placed_among(dates)

  var places = List<Size>()
  for day in own.study.days {
    place = dates.partition_point(date => date < day.batch.packed)
    if dates[place] != day.batch.packed { panic("a packing day is missing") }
    places.push(place)
  }

  tracing = own.study.tracing
  Line { tallies: study.tallies(tracing, heard_in(own)), tracing, places, own }
}

pub spec fn Line.is_placed_among(self, dates: [Date]) -> Bool {
  every at, day in @own.study.days {
    @places[at] < dates.size and dates[@places[at]] == day.batch.packed
  }
}

fn heard_in(finding: Finding) -> List<F64> { finding.study.days.map(day => day.heard) }
