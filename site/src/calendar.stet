// The selling season, which is the eight weeks from November 6 to New Year's Eve.
import time

pub const weeks = 8
pub const days = 56
pub const last_day = 55

// Days and weeks are counted from zero.
pub type Day = Int where 0 <= it <= last_day
pub type Week = Int where 0 <= it < weeks

pub const black_friday: Day = 20
pub const christmas: Day = 49

const opening_date = time.Date.of(2027, 11, 6) else panic("that's a date")

pub fn date(day: Day) -> time.Date {
  opening_date.plus_days(day) else panic("the season is well inside the calendar")
}

// A day as people write it, such as "Nov 26".
pub fn label(day: Day) -> Text {
  shown = date(day)
  month = if shown.month == 11 { "Nov" } else { "Dec" }
  "{month} {shown.day}"
}

expect days == weeks * 7 and last_day == days - 1
expect label(0) == "Nov 6" and label(last_day) == "Dec 31"
expect label(24) == "Nov 30" and label(25) == "Dec 1"
expect label(christmas) == "Dec 25"
expect label(black_friday) == "Nov 26" and date(black_friday).weekday() == 5
