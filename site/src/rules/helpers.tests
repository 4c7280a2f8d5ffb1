import time { Date }
import ./date_code { DateCode }

pub fn date(text: Str) -> Date { Date.parse(text) else panic("that isn't a date") }

pub fn code(text: Str) -> DateCode { DateCode.read(text) else panic("that isn't a date code") }
