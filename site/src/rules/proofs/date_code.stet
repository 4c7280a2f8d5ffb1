part of date_code

proof fn mark_reads_back(mark: Mark, rest: [u8]) {
  claim marks_in(written(mark) + rest) == preceded([tidied(mark)], marks_in(rest))
}

proof fn marks_read_back(marks: [Mark]) {
  claim marks_in(marks.flat_map(written)) == some(marks.map(tidied))

  if marks.size > 0 {
    marks_read_back(marks[1..])
    mark_reads_back(marks[0], marks[1..].flat_map(written))
  }
}
