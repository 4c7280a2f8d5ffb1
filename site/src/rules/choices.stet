// Which products share a part's bin. The calls suggest them, and the clerk has the last word.
import unicode
import ./log { Log, are_one_name, as_among, distinct }

// The clerk has added a product to a part's products, or has left it out.
pub data Choice { part: Text, product: Text, is_added: Bool }

// A name may have spaces in it, so the part's size says where it ends.
pub fn Choice.id(self) -> Text {
  part = unicode.name_key(@part)
  "{part.size} {part} {unicode.name_key(@product)}"
}

pub fn Choice.is_about(self, part: Str) -> Bool {
  unicode.name_key(@part) == unicode.name_key(part)
}

pub fn Choice.names(self, product: Str) -> Bool {
  unicode.name_key(@product) == unicode.name_key(product)
}

// A choice may have the names in any case.
spec fn is_chosen(product: Str, part: Str, is_added: Bool, choices: [Choice]) -> Bool {
  choices.any(it => {
    it.is_added == is_added and are_one_name(it.part, part) and are_one_name(it.product, product)
  })
}

// In order of name. `log` is what counted on the day that's shown.
pub fn products_of(part: Str, log: Log, choices: [Choice]) -> List<Text> {
  // It has each product that has a call for the part or was added, unless that was left out.
  claim every call in log.calls {
    if call.part == part and not is_chosen(call.product, part, false, choices) {
      result.has(call.product)
    }
  }

  claim every choice in choices {
    if choice.is_added
        and are_one_name(choice.part, part)
        and not is_chosen(choice.product, part, false, choices) {
      result.any(name => are_one_name(name, choice.product))
    }
  }

  // It has no others, and none twice.
  claim every name in result {
    (log.calls.any(call => call.part == part and call.product == name)
        or is_chosen(name, part, true, choices))
      and not is_chosen(name, part, false, choices)
      and result.count(other => other == name) == 1
  }

  var names = called_about(part, log)
  known = if choices.any(it => it.is_about(part)) { log.products() } else { List<Text>() }
  for at, choice in choices {
    invariant every call in log.calls { call.part != part or names.has(call.product) }
    invariant every done in choices[..at] {
      if done.is_added and are_one_name(done.part, part) {
        names.any(name => are_one_name(name, done.product))
      }
    }

    invariant every name in names {
      log.calls.any(call => call.part == part and call.product == name)
        or is_chosen(name, part, true, choices)
    }

    if choice.is_added and choice.is_about(part) { names.push(as_among(choice.product, known)) }
  }

  var products = List<Text>()
  sorted = distinct(names)
  for at, name in sorted {
    invariant products == sorted[..at].filter(it => not is_chosen(it, part, false, choices))

    if not is_left_out(name, part, choices) { products.push(name) }
  }

  products
}

fn is_left_out(product: Str, part: Str, choices: [Choice]) -> Bool {
  claim result == is_chosen(product, part, false, choices)

  choices.any(it => not it.is_added and it.is_about(part) and it.names(product))
}

// The product of each call for a part.
fn called_about(part: Str, log: Log) -> List<Text> {
  log.calls.filter(call => call.part == part).map(call => call.product)
}

// A product that's one of a part's, or that would be if it hadn't been left out.
pub data Candidate { key product: Text, has_call: Bool, choice: Choice? }

// In order of name.
pub fn candidates(part: Str, log: Log, choices: [Choice]) -> List<Candidate> {
  made = choices.filter(choice => choice.is_about(part))
  called = distinct(called_about(part, log))
  distinct(called + made.map(choice => as_among(choice.product, called))).map(product => {
    Candidate {
      product,
      has_call: called.has(product),
      choice: made.first_where(it => it.names(product)),
    }
  })
}

// The products that have totals, and aren't candidates already.
pub fn addable(taken: [Candidate], log: Log) -> List<Text> {
  keys = Set.of(taken.map(it => unicode.name_key(it.product)))
  distinct(log.batches.map(batch => batch.product)).filter(it => not keys.has(unicode.name_key(it)))
}
