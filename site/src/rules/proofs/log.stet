part of log

// Among the batches with a call's label, only a whole code finds one, and it misses none.
proof fn found_by_label(call: Call, batches: [Batch]) {
  claim batches
      .filter(batch => label_of(batch) == (call.code, call.product))
      .last_where(batch => call.could_be_from(batch))
    == if call.code.is_whole() {
      batches.last_where(batch => call.could_be_from(batch))
    } else {
      none
    }

  if batches.last() is some(last) {
    // A code equals the one on a label just when it's whole and fits that day.
    date_code.only_the_stamp_is_whole_and_fits(call.code, last.packed)
    found_by_label(call, batches[..batches.size - 1])
  }
}

proof fn other_products_give_no_waits(calls: [Call], batches: [Batch], product: Str) {
  require calls.all(call => call.product == product)

  own = batches.filter(batch => batch.product == product)
  claim calls.filter_map(call => known_wait(call, own))
    == calls.filter_map(call => known_wait(call, batches))

  if calls.last() is some(last) {
    found_among_its_product(last, batches, product)
    other_products_give_no_waits(calls[..calls.size - 1], batches, product)
  }
}

proof fn found_among_its_product(call: Call, batches: [Batch], product: Str) {
  require call.product == product
  claim batches
      .filter(batch => batch.product == product)
      .last_where(batch => call.could_be_from(batch))
    == batches.last_where(batch => call.could_be_from(batch))

  if batches.size > 0 {
    found_among_its_product(call, batches[..batches.size - 1], product)
  }
}

// The calls that count on a day depend only on those since the log began.
pub proof fn counts_among_those_since(log: Log, since: Date, day: Date) {
  require log.kept_since == since
  claim log.as_of(day).calls
    == log.calls.filter(call => call.received >= since).filter(call => call.received <= day)

  filters_in_turn(log.calls, since, day)
}

proof fn filters_in_turn(calls: [Call], since: Date, day: Date) {
  claim calls.filter(call => since <= call.received <= day)
    == calls.filter(call => call.received >= since).filter(call => call.received <= day)

  if calls.size > 0 { filters_in_turn(calls[..calls.size - 1], since, day) }
}
