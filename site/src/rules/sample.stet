// The log that a first visit shows. Its dates are fixed, so that it always tells the same story.
import time { Date }
import ./factory { Part, Product, Spell }
import ./log { Log }

pub const today = in_2026(12, 11)

const seed = 1

fn in_2026(month: Int, day: Int) -> Date { Date.of(2026, month, day) else panic("no such date") }

// The wardrobe's hinges went wrong a month ago, and the calls are still coming in. The desk's
// trouble is long over. The bookcase had a rush in September, which brought more calls, but no more
// per carton.
pub fn sample_log() -> Log {
  hinge_trouble = Spell { first: in_2026(11, 5), last: in_2026(11, 13), times: 40.0 }
  wardrobe = Product {
    name: "Alder wardrobe",
    cartons_a_day: 180,
    parts: [
      Part { name: "Hinge", missing_per_thousand: 2.2, spells: [hinge_trouble] },
      Part { name: "Door handle", missing_per_thousand: 1.2 },
      Part { name: "Cam lock", missing_per_thousand: 1.8 },
    ],
  }

  bookcase = Product {
    name: "Birk bookcase",
    cartons_a_day: 260,
    parts: [
      Part { name: "Shelf pin", missing_per_thousand: 2.4 },
      Part { name: "Wall bracket", missing_per_thousand: 0.8 },
    ],
    spells: [Spell { first: in_2026(9, 7), last: in_2026(9, 18), times: 4.0 }],
  }

  runner_trouble = Spell { first: in_2026(8, 11), last: in_2026(8, 14), times: 30.0 }
  desk = Product {
    name: "Cove desk",
    cartons_a_day: 120,
    parts: [
      Part { name: "Drawer runner", missing_per_thousand: 1.8, spells: [runner_trouble] },
      Part { name: "Cam lock", missing_per_thousand: 2.0 },
    ],
  }

  factory.run([wardrobe, bookcase, desk], in_2026(7, 1), today, seed).as_of(today)
}
