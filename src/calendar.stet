// Deals and bills are worked out in whole days, in UTC.
import time { Date, YearMonth }

// The number of days since 1970-01-01.
pub type Day = time.DayNumber

// A date in a request. Its range leaves room to add any term or notice period.
pub type SentDate = Date where 1970 <= it.year <= 2999, "must be in the years 1970 to 2999"

pub fn day_of(moment: Moment) -> Day { time.date(moment).day_number() }

pub fn date_of(day: Day) -> Date {
  claim result.day_number() == day

  proof time.date_round_trip_from_day(day)
  Date.from_day_number(day)
}

// Numbers the months in order, across years.
pub spec fn month_number(day: Day) -> Int { date_of(day).year * 12 + date_of(day).month }

// The same day of a later month, or that month's last day if it's too short.
pub fn months_after(day: Day, months: Int) -> Day {
  claim month_number(result) == month_number(day) + months
  claim date_of(result).day
    == min(date_of(day).day, time.days_in_month(date_of(result).year, date_of(result).month))

  later = date_of(day).plus_months(months) else panic("dates stay far from the year 9999")
  proof time.epoch_day_round_trip(later)
  later.day_number()
}

// A month in a request.
pub type SentMonth = YearMonth where 1970 <= it.year <= 2999, "must be in the years 1970 to 2999"

// A calendar month, which is what a bill covers. Its days are `first..end`.
pub data Month { first: Day, end: Day } where first < end

pub fn month_of(day: Day) -> Month {
  first = date_of(day).with_day(1).day_number()
  Month { first, end: months_after(first, 1) }
}

pub fn Month.days(self) -> Size { @end - @first }

pub fn Month.name(self) -> YearMonth { date_of(@first).year_month() }

pub fn Month.previous(self) -> Month { month_of(@first - 1) }

// This month and those after it, `count` in all.
pub fn Month.onward(self, count: Size) -> List<Month> {
  List.filled_by(count, later => month_of(months_after(@first, later)))
}

// Turns a sum of monthly rates, one for each day charged, into cents. A half rounds up.
pub fn Month.prorate(self, rate_days: Int) -> Int {
  (2 * rate_days + @days()).floor_div(2 * @days())
}
