import time { Date, YearMonth }
import ./rules/calendar { Day }

pub fn day(text: Str) -> Day { Date.parse(text) else panic("that isn't a date") }

pub fn month(text: Str) -> YearMonth { YearMonth.parse(text) else panic("that isn't a month") }
