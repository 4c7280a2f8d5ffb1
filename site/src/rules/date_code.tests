import ./helpers { code, date }

fn fitting_days(text: Str) -> List<Text> {
  year = date("2026-01-01").through(date("2026-12-31"))
  year.filter(day => code(text).fits(day)).map(day => "{day}")
}

test "a code fits just the dates that it could be" {
  expect fitting_days("261103") == ["2026-11-03"]
  expect fitting_days("2611?1") == ["2026-11-01", "2026-11-11", "2026-11-21"]
  expect fitting_days("26110[38]") == ["2026-11-03", "2026-11-08"]
  expect fitting_days("??1?31") == ["2026-10-31", "2026-12-31"]
  expect fitting_days("25????").is_empty()
  expect fitting_days("260230").is_empty()
  expect fitting_days("").size == 365
}

test "separators and other signs for a smudge are tidied away" {
  expect "{code(" 26-11/0x ")}" == "26110?"
  expect "{code("2*._X 0[33]")}" == "2???03"
}

test "a code that can't be placed is refused" {
  expect parse("2611") fails :too_short
  expect parse("20261103") fails :too_long
  expect parse("26110é") fails :stray_character
  expect parse("26110[3]") fails :bad_choice
  expect parse("26110[3?]") fails :bad_choice
}

test "a fresh stamp has the year, the month and the day" {
  expect DateCode.of(date("2026-11-03")) == code("261103")
}

test "a code that's written and read back fits the same dates" (marks: [Mark; 6], days_on: u16) {
  original = DateCode { marks: marks.map(mark => mark) }
  day = date("2000-01-01").plus_days(Int(days_on)) else return
  read_back = code("{original}")
  expect read_back.fits(day) == original.fits(day)
  expect code("{read_back}") == read_back
}

type Place = digit | smudge | star | choice_first(Digit) | choice_second(Digit)
type Gap = nothing | space | slash

test "however a carton's stamp is read out, the code fits the day that it was packed" (
  days_on: u16,
  places: [(Place, Gap); 6],
) {
  day = date("2000-01-01").plus_days(Int(days_on)) else return
  var typed = ""
  for at, digit in "{day}"[2..].replace("-", "").chars.list() {
    typed += ["", " ", "/"][Int(places[at].1)]
    typed += match places[at].0 {
      :digit => "{digit}"
      :smudge => "?"
      :star => "*"
      :choice_first(other) => "[{digit}{other}]"
      :choice_second(other) => "[{other}{digit}]"
    }
  }

  expect code(typed).fits(day)
}
