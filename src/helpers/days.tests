// Moves a scene on from March 1, 2027, at 09:00 UTC, when each one starts.
import time
import server/scenarios { kill, wait }

// Midnight UTC on that day of March 2027. Day 32 is April 1.
pub fn march(day: Int) -> Moment {
  (time.Date.of(2027, 3, 1) else panic("that's a date")).start_of_day() + 24h * (day - 1)
}

pub fn wait_until(moment: Moment) { wait(moment - Clock.now()) }

pub fn restart_at(moment: Moment) {
  kill()
  wait_until(moment)
  scenarios.start([])
  wait(2s)
}
