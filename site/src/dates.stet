// Dates in words, in the reader's own time zone.
import locale
import ../../share/vote { Schedule }

// A vote goes by the month of its outing, as in "March 2027".
pub fn month_of(schedule: Schedule) -> Text {
  locale.moment_date(schedule.leaves_at, :month_and_year)
}

// As in "Monday, March 8, 2027 at 9:00 AM".
pub fn day_and_time(at: Moment) -> Text {
  "{locale.moment_date(at, :full)} at {locale.moment_time(at)}"
}
