// Notice: when it may be given or moved, when it's free, and what leaving then costs.
part of service

// The service runs, and is billed, through `last_day`. A move renews the notice, so `given` is when
// that day was agreed. `replaced_days` keeps each earlier value of `given`, since any of them may
// be in a free window, even one that's still to be recorded.
pub data Notice { given: Day, last_day: Day, replaced_days: List<Day> = [] }

// Saved data has the field under its first name.
pub Notice is store.Row { replaced_days as "given_before" }

// The list that replies show: the days apart from `given`, oldest first. `replaced_days` has
// `given` too after two moves in a day, and is out of order if the clock was set back.
pub fn Notice.given_before(self) -> List<Day> {
  @replaced_days.filter(day => day != @given).sorted()
}

// ## Free windows

fn PriceIncrease.is_open_on(self, day: Day) -> Bool { @announced <= day <= @free_through }

pub spec fn is_in_window(increases: [PriceIncrease], day: Int) -> Bool {
  any increase in increases { increase.announced <= day <= increase.free_through }
}

// If a free cancellation window is open on `day`, returns the last day of the one that lasts
// longest.
pub fn Service.free_through(self, day: Day) -> Day? {
  claim (result is not none) == is_in_window(@increases, day)
  claim if result is some(last) {
    @increases.any(each => each.is_open_on(day) and each.free_through == last)
      and every each in @increases { not each.is_open_on(day) or each.free_through <= last }
  }

  @increases
    .filter(increase => increase.is_open_on(day))
    .map(increase => increase.free_through)
    .max()
}

pub spec fn Notice.is_free_under(self, increases: [PriceIncrease]) -> Bool {
  is_in_window(increases, @given) or any day in @replaced_days { is_in_window(increases, day) }
}

fn Notice.was_given_during(self, increase: PriceIncrease) -> Bool {
  increase.is_open_on(@given) or @replaced_days.any(day => increase.is_open_on(day))
}

pub spec fn Service.has_free_notice(self) -> Bool {
  @notice is some(notice) and notice.is_free_under(@increases)
}

// ## The notice period

// Whether `last_day` leaves enough notice.
pub spec fn Service.allows(self, given: Int, last_day: Int) -> Bool {
  opaque
  at = @deals.find_last_where(deal => deal.start <= given) else 0
  last_day >= max(given + @deals[at].offer.notice_days, @deals[0].start)
    or any coming in @deals[at + 1..] { last_day >= coming.start + coming.offer.notice_days }
}

// The notice period is that of the deal in force on the day that notice is given. But giving it
// sooner never keeps a customer longer than waiting for an upgrade with a shorter period would.
pub fn Service.earliest_last_day(self, given: Day) -> Day {
  claim max(given, @start()) <= result <= max(given + @deal_on(given).offer.notice_days, @start())
  claim every last_day: Day { (last_day >= result) == @allows(given, last_day) }

  at = @deal_index_on(given)
  var earliest = max(given + @deals[at].offer.notice_days, @start())
  spec usual = earliest
  for done, coming in @deals[at + 1..] {
    invariant earliest <= usual
      and every each in @deals[at + 1..][..done] { earliest <= each.start + each.offer.notice_days }
    invariant earliest == usual
      or any each in @deals[at + 1..] { earliest == each.start + each.offer.notice_days }

    earliest = min(earliest, coming.start + coming.offer.notice_days)
  }

  earliest
}

// ## The exit fee

// The fee for the whole term, in proportion to the days that are left of it, rounded down.
pub fn Service.exit_fee(self, notice: Notice) -> Int {
  spec last_deal = @deal_on(notice.last_day)
  claim if notice.is_free_under(@increases) { result == 0 }
  claim if notice.last_day + 1 >= @commitment_end(last_deal) { result == 0 }
  claim 0
    <= result
    <= last_deal.offer.exit_fee_per_month_cents * last_deal.offer.minimum_term_months
  claim result == owed.exit_fee(self, notice)

  if @increases.any(increase => notice.was_given_during(increase)) { return 0 }
  deal = @deal_on(notice.last_day)
  term_days = deal.term_days()
  days_left = commitment.days_left(deal.start, term_days, @suspensions, notice.last_day)
  prove deal == owed.deal_in_force(self, notice.last_day)
  if days_left == 0 { return 0 }
  prove days_left == term_days - commitment.served_in(@suspensions, deal.start, notice.last_day + 1)
  prove owed.exit_fee(self, notice)
      == deal.offer.exit_fee_per_month_cents * deal.offer.minimum_term_months * days_left
        / term_days by {
    unfold owed.exit_fee(self, notice) 1
  }

  deal.offer.exit_fee_per_month_cents * deal.offer.minimum_term_months * days_left / term_days
}

// An exit fee is on the bill for the service's last day.
pub fn Service.exit_fee_in(self, month: Month) -> Int {
  claim result == owed.exit_fee_in(self, month) and result >= 0
  claim if @has_free_notice() { result == 0 }

  notice = @notice else return 0
  if month.first <= notice.last_day < month.end { @exit_fee(notice) } else { 0 }
}

// ## Giving, moving and withdrawing notice

pub fn Service.give_notice(edit self, new: Notice, today: Day) {
  claim if succeeds { @notice == new }
  claim succeeds
    == (old @notice is none
      and new.given <= today
      and new.last_day >= (old self).earliest_last_day(new.given))

  if @notice is not none { fail Refusal.under_notice }
  if new.given > today { fail Refusal.in_the_future }
  if new.last_day < @earliest_last_day(new.given) { fail Refusal.too_soon }
  @notice = new
}

// Whether a notice would cost more if it were moved to `last_day` today.
pub spec fn Service.would_cost_more(self, notice: Notice, last_day: Day, today: Day) -> Bool {
  not notice.is_free_under(@increases)
    and owed.exit_fee(self, Notice { given: today, last_day }) > owed.exit_fee(self, notice)
}

// An earlier last day needs a notice period, and a later one mustn't raise the exit fee.
pub fn Service.move_notice(edit self, last_day: Day, today: Day) {
  claim succeeds
    == (old @notice is some(was)
      and was.last_day >= today
      and (last_day >= was.last_day or (old self).allows(today, last_day))
      and (last_day <= was.last_day or not (old self).would_cost_more(was, last_day, today)))
  claim if fails { identical(self, old self) }
  claim if succeeds { @notice?.given == today and @notice?.last_day == last_day }

  // No day on which it was given is forgotten, and none is made up.
  claim if succeeds and old @notice is some(was) and @notice is some(now) {
    every day: Day {
      now.replaced_days.has(day) == (day == was.given or was.replaced_days.has(day))
    }
  }

  notice = @notice else fail Refusal.not_recorded
  if notice.last_day < today { fail Refusal.already_ended }
  if last_day < notice.last_day and last_day < @earliest_last_day(today) { fail Refusal.too_soon }

  var moved = Notice { ..notice, given: today, last_day }
  moved.replaced_days.push_unique(notice.given)
  if last_day > notice.last_day and @exit_fee(moved) > @exit_fee(notice) { fail Refusal.raises_fee }

  @notice = moved
}

pub fn Service.withdraw_notice(edit self) {
  if @notice is none { fail Refusal.not_recorded }
  @notice = none
}
