// The code as it looks on the carton, and the days that it could stand for.
import locale
import ../logbook
import ../rules/date_code { Mark, code_length }
import ../rules/log { Call }
import ../rules/millionths { in_wholes }
import ../rules/whereabouts
import ./wording { short_date }

const places_listed = 4

// The stamp keeps what came before a mistake, or before a bracket that's still open.
fn marks_so_far(typed: Str) -> List<Mark> {
  for size in reverse 0..=min(typed.size, 40) {
    return date_code.parse_marks(typed.first_bytes(size)) catch _ { continue }
  }

  []
}

pub view Stamp(typed: Str) {
  live marks = marks_so_far(typed)

  <div class="stamp" aria-hidden="true">
    for place in 0..code_length {
      match @marks.get(place) {
        some(:legible(digit)) => <b>"{digit}"</b>
        some(:either(one, other)) => <b class="either">
          <span>"{one}"</span><span>"{other}"</span>
        </b>
        some(:smudged) => <b class="smudged">"8"</b>
        none => <b></b>
      }
    }
    <small>"year"</small><small>"month"</small><small>"day"</small>
  </div>
}

pub view Preview(call: Call) {
  live places = whereabouts.preview(call, logbook.latest_report)

  <div class="preview">
    if @places.is_empty() {
      <p class="warning">
        "No packing total for {call.product} fits this code by {short_date(call.received)}. "
        "The call can be logged, and will count once one does."
      </p>
    } else {
      <p>
        if @places.size == 1 {
          "Only one packing day fits."
        } else {
          "One complaint, shared among {@places.size} packing days."
        }
      </p>
      <ol>
        for place in @places[..min(@places.size, places_listed)] {
          share = in_wholes(place.share)
          <li class="verdict-{place.verdict.name}">
            <span>{locale.date(place.packed)}</span>
            <i><i style.width="{100.0 * share}%"></i></i>
            <span class="number">{locale.percent(share)}</span>
            <small>{place.verdict.label}</small>
          </li>
        }
      </ol>
      if @places.size > places_listed {
        rest = in_wholes(@places[places_listed..].sum(place => place.share))
        <small class="muted">
          "{locale.percent(rest)} is left for the other {@places.size - places_listed}."
        </small>
      }
    }
  </div>
}
