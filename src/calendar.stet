// Deals and bills are worked out in whole days, in UTC.
import time { Date, YearMonth }

// The number of days since 1970-01-01.
pub type Day = time.DayNumber

// A date in a request. Its range leaves room to add any term or notice period.
pub type SentDate = Date where 1970 <= it.year <= 2999, "must be in the years 1970 to 2999"

pub fn day_of(moment: Moment) -> Day { time.date(moment).day_number() }

pub fn date_of(day: Day) -> Date {
  claim result.day_number() == day

  Date.from_day_number(day)
}

// Numbers the months in order, from 0 for January of the year 0.
pub spec fn month_number(day: Int) -> Int {
  time.date_of_epoch_day(day).year * 12 + time.date_of_epoch_day(day).month - 1
}

pub spec fn day_of_month(day: Int) -> Int { time.date_of_epoch_day(day).day }

// What `months_after` returns, for claims that can't assume that it won't panic.
pub spec fn months_later(day: Int, months: Size) -> Int {
  opaque
  date = time.date_of_epoch_day(day)
  time.epoch_day(date.plus_months(months) else date)
}

// The same day of a later month, or that month's last day if it's too short.
pub fn months_after(day: Day, months: Size) -> Day {
  claim result == months_later(day, months)
  claim month_number(result) == month_number(day) + months
  claim day_of_month(result)
    == min(day_of_month(day), time.days_in_month(date_of(result).year, date_of(result).month))

  later = date_of(day).plus_months(months) else panic("dates stay far from the year 9999")
  later.day_number()
}

// A month in a request.
pub type SentMonth = YearMonth where 1970 <= it.year <= 2999, "must be in the years 1970 to 2999"

// A calendar month, which is what a bill covers. Its days are `first..end`.
pub type Month { pub readonly first: Day, pub readonly end: Day } where first < end
  claim day_of_month(@first) == 1 and day_of_month(@end) == 1
  claim month_number(@end) == month_number(@first) + 1

pub fn month_of(day: Day) -> Month {
  claim result.first <= day < result.end and month_number(result.first) == month_number(day)

  first = date_of(day).with_day(1).day_number()
  end = months_after(first, 1)
  Month { first, end }
}

pub fn Month.days(self) -> Size { @end - @first }

pub fn Month.name(self) -> YearMonth { date_of(@first).year_month() }

pub fn Month.previous(self) -> Month {
  claim result.end == @first

  month_of(@first - 1)
}

pub spec fn are_consecutive(months: [Month]) -> Bool {
  every at in 1..months.size { months[at].first == months[at - 1].end }
}

// This month and those after it, `count` in all.
pub fn Month.onward(self, count: Size) -> List<Month> {
  claim result.size == count and are_consecutive(result)
  claim every at, month in result { month_number(month.first) == month_number(@first) + at }
  claim count == 0 or result[0].first == @first

  List.filled_by(count, later => month_of(months_after(@first, later)))
}

// The average of a month's daily rates, to the nearest cent.
pub spec fn Month.average(self, rate_days: Int) -> Int {
  opaque
  (2 * rate_days + @end - @first).floor_div(2 * (@end - @first))
}

// Turns a sum of monthly rates, one for each day charged, into cents. A half rounds up.
pub fn Month.prorate(self, rate_days: Int) -> Int {
  claim result == @average(rate_days)
  claim -@days() < 2 * (result * @days() - rate_days) <= @days()

  (2 * rate_days + @days()).floor_div(2 * @days())
}

pub proof fn consecutive_months_are_in_order(months: [Month]) {
  require are_consecutive(months)
  claim every j in 0..months.size {
    every i in 0..j { months[i].end <= months[j].first }
  }

  claim every month in months {
    months[0].first <= month.first and month.end <= months[months.size - 1].end
  }

  if months.size > 1 { consecutive_months_are_in_order(months[..months.size - 1]) }
}
