// Which products share a part's bin. The calls suggest them, and the clerk has the last word.
import unicode
import ./log { Log, are_one_name, as_among, distinct }

// The clerk has added a product to a part's products, or has left it out.
pub data Choice { part: Text, product: Text, is_added: Bool }

// A name may have spaces in it, so the part's size says where it ends.
pub fn Choice.id(self) -> Text {
  part = unicode.name_key(@part)
  "{part.size} {part} {unicode.name_key(@product)}"
}

pub fn Choice.is_about(self, part: Str) -> Bool {
  unicode.name_key(@part) == unicode.name_key(part)
}

pub fn Choice.names(self, product: Str) -> Bool {
  unicode.name_key(@product) == unicode.name_key(product)
}

// Whether a product is one of a part's, in whatever case the choices have the names.
pub spec fn uses_part(product: Str, part: Str, log: Log, choices: [Choice]) -> Bool {
  has_call = log.calls.any(call => call.part == part and are_one_name(call.product, product))
  (has_call or is_chosen(product, part, true, choices))
    and not is_chosen(product, part, false, choices)
}

spec fn is_chosen(product: Str, part: Str, is_added: Bool, choices: [Choice]) -> Bool {
  choices.any(it => {
    it.is_added == is_added and are_one_name(it.part, part) and are_one_name(it.product, product)
  })
}

// In order of name. `log` is what counted on the day that's shown.
pub fn products_of(part: Str, log: Log, choices: [Choice]) -> List<Text> {
  claim every product: Text {
    result.any(name => are_one_name(name, product)) == uses_part(product, part, log, choices)
  }

  claim result.all(name => result.count(other => other == name) == 1)

  made = choices.filter(choice => choice.is_about(part))
  known = if made.is_empty() { List<Text>() } else { log.products() }
  added = made.filter(it => it.is_added).map(it => as_among(it.product, known))
  distinct(called_about(part, log) + added)
    .filter(product => not made.any(it => not it.is_added and it.names(product)))
}

// The product of each call for a part.
fn called_about(part: Str, log: Log) -> List<Text> {
  log.calls.filter(call => call.part == part).map(call => call.product)
}

// A product that's one of a part's, or that would be if it hadn't been left out.
pub data Candidate { key product: Text, has_call: Bool, choice: Choice? }

// In order of name.
pub fn candidates(part: Str, log: Log, choices: [Choice]) -> List<Candidate> {
  made = choices.filter(choice => choice.is_about(part))
  called = distinct(called_about(part, log))
  distinct(called + made.map(choice => as_among(choice.product, called))).map(product => {
    Candidate {
      product,
      has_call: called.has(product),
      choice: made.first_where(it => it.names(product)),
    }
  })
}

// The products that have totals, and aren't candidates already.
pub fn addable(taken: [Candidate], log: Log) -> List<Text> {
  keys = Set.of(taken.map(it => unicode.name_key(it.product)))
  distinct(log.batches.map(batch => batch.product)).filter(it => not keys.has(unicode.name_key(it)))
}
