// The platform's shifts, which change at 07:00 and 19:00 by the clock in Norway.
import tzdata
import zone

const norway = tzdata.load("Europe/Oslo") else panic("the time zone is built in")
const changes = zone.parse_cron("0 7,19 * * *") catch _ { panic("the schedule is valid") }

// A shift is known by the moment that it ends, which is the first of the next one.
pub data Shift { ends: Moment }

pub fn at(now: Moment) -> Shift {
  Shift { ends: changes.next(norway, now) else panic("the clock is past the calendar's end") }
}
