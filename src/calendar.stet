// The town hall's calendar. Japan is nine hours ahead of UTC all year.
import time

pub fn day_of(moment: Moment) -> time.Date { time.date(moment + 9h) }

expect time.parse("2027-03-01T14:59:59Z").map(at => "{day_of(at)}") == "2027-03-01"
expect time.parse("2027-03-01T15:00:00Z").map(at => "{day_of(at)}") == "2027-03-02"
