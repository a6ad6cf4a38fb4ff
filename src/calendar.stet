// Deals and bills are worked out in whole days, in UTC.
import time { Date }

// The number of days since 1970-01-01.
pub type Day = time.DayNumber

// A date in a request. Its range leaves room to add any term or notice period.
pub type SentDate = Date where 1970 <= it.year <= 2999, "must be in the years 1970 to 2999"

pub fn day_of(moment: Moment) -> Day { time.date(moment).day_number() }

pub fn date_of(day: Day) -> Date { Date.from_day_number(day) }

// The same day of a later month, or that month's last day if it's too short.
pub fn months_after(day: Day, months: Int) -> Day {
  later = date_of(day).plus_months(months) else panic("dates stay far from the year 9999")
  later.day_number()
}
