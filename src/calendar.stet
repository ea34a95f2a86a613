// The forwarder's days are Singapore's, where the clocks never change.
import time { Date }

pub fn today() -> Date { day_of(Clock.now()) }

fn day_of(moment: Moment) -> Date { time.date(moment + 8h) }

expect time.parse("2027-03-01T15:59:59Z").map(at => day_of(at)) == Date.of(2027, 3, 1)
expect time.parse("2027-03-01T16:00:00Z").map(at => day_of(at)) == Date.of(2027, 3, 2)
