part of log

// Among the batches with a call's label, only a whole code finds one, and it misses none.
proof fn found_by_label(call: Call, batches: [Batch]) {
  claim batches
      .filter(batch => label_of(batch) == (call.code, call.product))
      .last_where(batch => call.could_be_from(batch))
    == if call.code.is_whole() {
      batches.last_where(batch => call.could_be_from(batch))
    } else {
      none
    }

  if batches.last() is some(last) {
    date_code.only_the_stamp_is_whole_and_fits(call.code, last.packed)
    found_by_label(call, batches[..batches.size - 1])
  }
}
