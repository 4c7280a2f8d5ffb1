// Each carton is stamped with its packing date as six digits, YYMMDD. By the time that a customer
// reads the stamp over the phone, some of it may be torn or smudged.
import time { Date }

part proofs/date_code

pub const code_length = 6

pub type Digit = Int where 0 <= it <= 9

// What the customer can make out of one digit. `either` is for "that's a 3 or an 8".
pub type Mark = legible(Digit) | either(Digit, Digit) | smudged

pub data DateCode { marks: List<Mark> } where marks.size == code_length

pub table Mistake | message: Str {
  stray_character | "Use digits, ? for one that can't be read, or [38] for a 3 or an 8."
  bad_choice      | "Put two digits in the brackets, as in [38]."
  too_short       | "A code has six places. Type ? for each that can't be read."
  too_long        | "A code has only six places: two each for the year, the month and the day."
}

pub DateCode is Shown, FromText {
  fn text(self) -> Text { marks_text(@marks) }
  fn read(text: Str) -> DateCode? {
    parse(text) catch _ { none }
  }
}

spec fn written(mark: Mark) -> [u8] {
  match mark {
    :legible(digit) => [u8(48 + digit)]
    :either(one, other) => ['[', u8(48 + one), u8(48 + other), ']']
    :smudged => ['?']
  }
}

fn marks_text(marks: [Mark]) -> Text {
  claim result.bytes == marks.flat_map(written)

  var text = ""
  for mark in marks { text += mark_text(mark) }
  text
}

fn mark_text(mark: Mark) -> Text {
  claim result.bytes == written(mark)

  match mark {
    :legible(digit) => "{digit}"
    :either(one, other) => "[{one}{other}]"
    :smudged => "?"
  }
}

// Reads a code such as "26 11 0?" or "2611[38]0". A blank one is a stamp that can't be read at all.
pub fn parse(text: Str) -> DateCode fails Mistake {
  claim if text.is_blank() {
    succeeds and result.marks.all(mark => mark == :smudged)
  } else {
    succeeds == (marks_in(text) is some(marks) and marks.size == 6)
      and if succeeds { marks_in(text) == some(result.marks) }
  }

  claim if succeeds { result.is_tidy() }

  if text.is_blank() {
    return DateCode { marks: List.filled(code_length, Mark.smudged) }
  }

  marks = parse_marks(text)
  if marks.size < code_length { fail Mistake.too_short }
  if marks.size > code_length { fail Mistake.too_long }
  DateCode { marks }
}

// Reads any number of marks, so that a code can be shown while it's still being typed.
pub fn parse_marks(text: Str) -> List<Mark> fails Mistake {
  claim if succeeds { marks_in(text) == some(result) } else { marks_in(text) is none }
  claim if succeeds { result.all(mark => tidied(mark) == mark) }

  var marks = List<Mark>(), rest = text.bytes
  while not rest.is_empty() {
    invariant marks_in(text) == preceded(marks, marks_in(rest))

    match rest {
      ['[', first, second, ']', ..] => {
        one = digit_of(first) else fail Mistake.bad_choice
        other = digit_of(second) else fail Mistake.bad_choice
        marks.push(if one == other { :legible(one) } else { :either(one, other) })
        rest = rest[4..]
        continue
      }
      ['[' | ']', ..] => fail Mistake.bad_choice
      [' ' | '-' | '/' | '.', ..] => {}
      ['?' | '*' | '_' | 'x' | 'X', ..] => marks.push(:smudged)
      else => marks.push(:legible(digit_of(rest[0]) else fail Mistake.stray_character))
    }

    rest = rest[1..]
  }

  marks
}

// What a typed code means, a step at a time. It's none if any step means nothing.
spec fn marks_in(typed: [u8]) -> [Mark]? {
  first = typed.first() else return some([])
  if " -/.".bytes.has(first) { return marks_in(typed[1..]) }
  if "?*_xX".bytes.has(first) { return preceded([:smudged], marks_in(typed[1..])) }
  if first.is_digit() {
    return preceded([:legible(first - '0')], marks_in(typed[1..]))
  }

  if typed.size < 4 or first != '[' or typed[3] != ']' { return none }
  if not typed[1].is_digit() or not typed[2].is_digit() { return none }
  preceded([tidied(:either(typed[1] - '0', typed[2] - '0'))], marks_in(typed[4..]))
}

spec fn preceded(first: [Mark], rest: [Mark]?) -> [Mark]? { first + try rest }

// "A 3 or a 3" is just a 3.
spec fn tidied(mark: Mark) -> Mark {
  if mark is :either(one, other) and one == other { :legible(one) } else { mark }
}

pub spec fn DateCode.is_tidy(self) -> Bool { @marks.all(mark => tidied(mark) == mark) }

// A code is saved, exported and edited as its text, and comes back from that with the same marks.
pub proof fn text_reads_back(code: DateCode) {
  claim parse("{code}").marks == code.marks.map(tidied)
  claim if code.is_tidy() { parse("{code}") == code }
  claim DateCode.read("{code}") == parse("{code}")

  marks_read_back(code.marks)
}

fn digit_of(character: u8) -> Digit? { Digit.of(Int(character) - '0') }

// The digits that are stamped on a carton that's packed on this date.
pub fn stamp(date: Date) -> [Digit; 6] {
  claim result[0] * 10 + result[1] == date.year % 100
  claim result[2] * 10 + result[3] == date.month
  claim result[4] * 10 + result[5] == date.day

  (year, month, day) = (Int(date.year), Int(date.month), Int(date.day))
  [year / 10 % 10, year % 10, month / 10, month % 10, day / 10, day % 10]
}

// Whether a carton that was packed on this date could show this code.
pub fn DateCode.fits(self, date: Date) -> Bool {
  claim result == every place in 0..code_length {
    digit = stamp(date)[place]
    match @marks[place] {
      :legible(seen) => digit == seen
      :either(one, other) => digit == one or digit == other
      :smudged => true
    }
  }

  for place, digit in stamp(date) {
    match @marks[place] {
      :legible(seen) if digit != seen => return false
      :either(one, other) if digit != one and digit != other => return false
      else => {}
    }
  }

  true
}

// The code as it's stamped, before anything has happened to it.
pub fn DateCode.of(date: Date) -> DateCode {
  claim every place in 0..code_length { result.marks[place] == :legible(stamp(date)[place]) }

  DateCode { marks: stamp(date).map(digit => Mark.legible(digit)) }
}

pub spec fn DateCode.is_whole(self) -> Bool { @marks.all(mark => mark is :legible(_)) }

// So a whole code can be looked up by a batch's stamp, and no other can.
pub proof fn only_the_stamp_is_whole_and_fits(code: DateCode, date: Date) {
  claim (code == DateCode.of(date)) == (code.is_whole() and code.fits(date))
}
