// The crew's day, which runs from one 4 a.m. to the next by this device's clock.
import locale
import time

const turnover = time.TimeOfDay { hour: 4, minute: 0, second: 0, ms: 0 }

pub data WorkDay { from: Moment, until: Moment }

// It's 23 or 25 hours long when the clocks change. None means that the device has no time zone.
pub fn WorkDay.around(now: Moment) -> WorkDay? {
  date = try locale.local_date(now)
  first = if now < (try locale.moment_at(date, turnover)) { try date.plus_days(-1) } else { date }
  WorkDay {
    from: try locale.moment_at(first, turnover),
    until: try locale.moment_at(try first.plus_days(1), turnover),
  }
}

pub fn WorkDay.has_ms(self, ms: Int) -> Bool { @from.ms() <= ms < @until.ms() }
