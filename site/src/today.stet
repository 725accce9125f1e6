import locale
import time
import ./rules/clock { Minute }

// The time on this device's wall clock, which is taken to be the site's.
pub fn now() -> Minute {
  moment = Clock.now()
  (moment + (locale.utc_offset(moment) else 0s)).ms() / 60_000
}

pub fn date() -> time.Date { clock.date_of(now()) }
