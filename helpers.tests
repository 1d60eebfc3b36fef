import time { Date }

// Reads a time in UTC, such as "2027-03-01 09:00".
pub fn at(text: Str) -> Moment { time.parse("{text}:00Z") else panic("not a time: {text}") }

pub fn date(text: Str) -> Date { Date.parse(text) else panic("not a date: {text}") }
