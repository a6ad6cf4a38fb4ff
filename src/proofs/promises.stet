// How a notice changes what's owed: on a day, then in a month, and then for the whole household.
part of promises

import ../commitment

// `left` is the leaving services once they have the notice, and `after` is the whole household.
spec fn differ_by_notice(
  switch: Switch,
  left: [(Text, Service)],
  after: [(Text, Service)],
  notice: Notice,
) -> Bool {
  opaque
  all_gain_notice(switch.leaving, left, notice)
    and is_permutation(after, left + switch.remaining.services)
}

proof fn a_count_has_two_parts(
  services: [(Text, Service)],
  leaving: [(Text, Service)],
  remaining: [(Text, Service)],
  kind: Kind,
  day: Int,
) {
  require is_permutation(services, leaving + remaining)
  claim owed.count_kept(services, kind, day)
    == owed.count_kept(leaving, kind, day) + owed.count_kept(remaining, kind, day)
}

proof fn leaving_services_count_until_they_end(
  leaving: [(Text, Service)],
  left: [(Text, Service)],
  notice: Notice,
  kind: Kind,
  day: Int,
) {
  require all_gain_notice(leaving, left, notice)
  claim owed.count_kept(left, kind, day)
    == if day <= notice.last_day { owed.count_kept(leaving, kind, day) } else { 0 }

  if leaving.size > 0 {
    last = leaving.size - 1
    leaving_services_count_until_they_end(leaving[..last], left[..last], notice, kind, day)
  }
}

// The household counts as it did through the last day, and from then on as those that remain.
spec fn counts_change(
  before: [(Text, Service)],
  after: [(Text, Service)],
  remaining: [(Text, Service)],
  last_day: Int,
  kind: Kind,
  day: Int,
) -> Bool {
  owed.count_kept(after, kind, day)
    == if day <= last_day {
      owed.count_kept(before, kind, day)
    } else {
      owed.count_kept(remaining, kind, day)
    }
}

proof fn notice_changes_a_count(
  switch: Switch,
  left: [(Text, Service)],
  after: [(Text, Service)],
  notice: Notice,
  kind: Kind,
  day: Int,
) {
  require differ_by_notice(switch, left, after, notice)

  spec before = switch.household.services
  spec remaining = switch.remaining.services
  claim counts_change(before, after, remaining, notice.last_day, kind, day)

  // Both counts have the same part for the services that remain.
  a_count_has_two_parts(before, switch.leaving, remaining, kind, day)
  a_count_has_two_parts(after, left, remaining, kind, day)
  leaving_services_count_until_they_end(switch.leaving, left, notice, kind, day)
}

proof fn notice_changes_its_own_bill(
  switch: Switch,
  left: [(Text, Service)],
  after: [(Text, Service)],
  notice: Notice,
  was: Service,
  now: Service,
  month: Month,
) {
  require differ_by_notice(switch, left, after, notice), gains_notice(was, now, notice)

  spec before = switch.household.services
  claim owed.billed(before, was, month) == owed.charge(before, was, month)
  claim owed.billed(after, now, month)
    == owed.charge_through(before, was, month, notice.last_day) + owed.exit_fee_in(now, month)

  days = range_list(month.first, month.end)
  prove every day in days {
    owed.rate_among(after, now, day)
      == if day <= notice.last_day { owed.rate_among(before, was, day) } else { 0 }
  } by {
    notice_changes_a_count(switch, left, after, notice, :phone, day)
    notice_changes_a_count(switch, left, after, notice, :broadband, day)
  }
}

proof fn notice_changes_another_bill(
  switch: Switch,
  left: [(Text, Service)],
  after: [(Text, Service)],
  notice: Notice,
  other: Service,
  month: Month,
) {
  require differ_by_notice(switch, left, after, notice)

  spec before = switch.household.services
  spec remaining = switch.remaining.services
  claim owed.billed(after, other, month) - owed.billed(before, other, month)
    == owed.charge_if_left(before, remaining, other, month, notice.last_day)
      - owed.charge(before, other, month)

  days = range_list(month.first, month.end)
  prove every day in days {
    owed.rate_among(after, other, day)
      == if day <= notice.last_day {
        owed.rate_among(before, other, day)
      } else {
        owed.rate_among(remaining, other, day)
      }
  } by {
    notice_changes_a_count(switch, left, after, notice, :phone, day)
    notice_changes_a_count(switch, left, after, notice, :broadband, day)
  }
}

proof fn a_fee_is_billed_once(was: Service, now: Service, notice: Notice, months: [Month]) {
  require gains_notice(was, now, notice), are_consecutive(months), months.size >= 1
  require months[0].first <= notice.last_day
  claim months.sum(month => owed.exit_fee_in(now, month))
    == if notice.last_day < months[months.size - 1].end { owed.exit_fee(was, notice) } else { 0 }

  prove owed.exit_fee(now, notice) == owed.exit_fee(was, notice)

  if months.size > 1 {
    a_fee_is_billed_once(was, now, notice, months[..months.size - 1])
  }
}

spec fn billed_over(services: [(Text, Service)], service: Service, months: [Month]) -> Int {
  opaque
  months.sum(month => owed.billed(services, service, month))
}

proof fn total_by_service(
  services: [(Text, Service)],
  leaving: [(Text, Service)],
  remaining: [(Text, Service)],
  months: [Month],
) {
  require is_permutation(services, leaving + remaining)
  claim owed.total_over(services, months)
    == leaving.sum(((_, service)) => billed_over(services, service, months))
      + remaining.sum(((_, other)) => billed_over(services, other, months))

  sum_by_rows_or_columns(
    months,
    services,
    (month, (_, service)) => owed.billed(services, service, month),
    month => owed.total(services, month),
    ((_, service)) => billed_over(services, service, months),
  )
}

proof fn notice_changes_its_own_bills(
  switch: Switch,
  left: [(Text, Service)],
  after: [(Text, Service)],
  notice: Notice,
  was: Service,
  now: Service,
  months: [Month],
) {
  require differ_by_notice(switch, left, after, notice), gains_notice(was, now, notice)
  require are_consecutive(months), months.size >= 1
  require months[0].first <= notice.last_day < months[months.size - 1].end

  spec before = switch.household.services
  claim billed_over(before, was, months) == owed.charges(before, was, months)
  claim billed_over(after, now, months)
    == owed.charges_through(before, was, months, notice.last_day) + owed.exit_fee(was, notice)

  a_fee_is_billed_once(was, now, notice, months)
  prove every month in months {
    owed.billed(before, was, month) == owed.charge(before, was, month)
      and owed.billed(after, now, month)
        == owed.charge_through(before, was, month, notice.last_day) + owed.exit_fee_in(now, month)
  } by {
    notice_changes_its_own_bill(switch, left, after, notice, was, now, month)
  }
}

proof fn notice_changes_other_bills(
  switch: Switch,
  left: [(Text, Service)],
  after: [(Text, Service)],
  notice: Notice,
  other: Service,
  months: [Month],
) {
  require differ_by_notice(switch, left, after, notice)

  spec before = switch.household.services
  spec remaining = switch.remaining.services
  claim billed_over(after, other, months)
    == billed_over(before, other, months)
      + owed.discounts_lost(before, remaining, other, months, notice.last_day)

  prove every month in months {
    owed.billed(after, other, month) - owed.billed(before, other, month)
      == owed.charge_if_left(before, remaining, other, month, notice.last_day)
        - owed.charge(before, other, month)
  } by {
    notice_changes_another_bill(switch, left, after, notice, other, month)
  }
}

proof fn notice_changes_the_leaving_bills(
  switch: Switch,
  left: [(Text, Service)],
  after: [(Text, Service)],
  notice: Notice,
  shares: [Share],
  months: [Month],
) {
  require differ_by_notice(switch, left, after, notice), are_consecutive(months), months.size >= 1
  require months[0].first <= notice.last_day < months[months.size - 1].end
  require are_due(shares, switch, notice, months)

  spec before = switch.household.services
  claim switch.leaving.sum(((_, was)) => billed_over(before, was, months))
    == switch.leaving.sum(((_, was)) => owed.charges(before, was, months))
  claim left.sum(((_, now)) => billed_over(after, now, months))
    == shares.sum(share => share.charges_cents) + shares.sum(share => share.exit_fee_cents)

  prove every at in 0..left.size {
    billed_over(before, switch.leaving[at].1, months)
        == owed.charges(before, switch.leaving[at].1, months)
      and billed_over(after, left[at].1, months)
        == shares[at].charges_cents + shares[at].exit_fee_cents
  } by {
    notice_changes_its_own_bills(
      switch,
      left,
      after,
      notice,
      switch.leaving[at].1,
      left[at].1,
      months,
    )
  }
}

proof fn notice_changes_the_remaining_bills(
  switch: Switch,
  left: [(Text, Service)],
  after: [(Text, Service)],
  notice: Notice,
  months: [Month],
) {
  require differ_by_notice(switch, left, after, notice)

  spec before = switch.household.services
  spec remaining = switch.remaining.services
  claim remaining.sum(((_, other)) => billed_over(after, other, months))
    == remaining.sum(((_, other)) => billed_over(before, other, months)) + remaining.sum(
      ((_, other)) => owed.discounts_lost(before, remaining, other, months, notice.last_day)
    )

  prove every (_, other) in remaining {
    billed_over(after, other, months)
      == billed_over(before, other, months)
        + owed.discounts_lost(before, remaining, other, months, notice.last_day)
  } by {
    notice_changes_other_bills(switch, left, after, notice, other, months)
  }
}

// Each share is what its service is billed under the notice.
spec fn are_due(shares: [Share], switch: Switch, notice: Notice, months: [Month]) -> Bool {
  opaque
  shares.size == switch.leaving.size and every at, share in shares {
    share.charges_cents == owed.charges_through(
      switch.household.services,
      switch.leaving[at].1,
      months,
      notice.last_day,
    ) and share.exit_fee_cents == owed.exit_fee(switch.leaving[at].1, notice)
  }
}

proof fn notice_is_in_time(
  quote: Quote,
  switch: Switch,
  today: Day,
  months: [Month],
  notice: Notice,
) {
  require has_right_shares(quote, switch, today, months), adds_up(quote)
  require every (_, service) in switch.leaving { service.has_no_announcement_after(today) }
  require today <= notice.given <= quote.give_notice_by.day_number()
  require notice.last_day == quote.last_day.day_number(), notice.replaced_days.is_empty()
  claim every (_, service) in switch.leaving { service.allows(notice.given, notice.last_day) }
  claim are_due(quote.services, switch, notice, months)
}

proof fn notice_changes_the_bills(
  switch: Switch,
  left: [(Text, Service)],
  after: [(Text, Service)],
  notice: Notice,
  quote: Quote,
  months: [Month],
) {
  require all_gain_notice(switch.leaving, left, notice), are_consecutive(months), months.size >= 1
  require months[0].first <= notice.last_day < months[months.size - 1].end
  require notice.last_day == quote.last_day.day_number(), adds_up(quote)
  require are_due(quote.services, switch, notice, months), has_right_losses(quote, switch, months)

  spec before = switch.household.services
  spec remaining = switch.remaining.services
  claim if is_permutation(after, left + remaining) {
    owed.total_over(after, months) + quote.replacement_cents
      == owed.total_over(before, months)
        - switch.leaving.sum(((_, was)) => owed.charges(before, was, months))
        + quote.total_cents
  }

  if is_permutation(after, left + remaining) {
    // Each total is split into the leaving services' bills and the others', which are compared.
    total_by_service(before, switch.leaving, remaining, months)
    total_by_service(after, left, remaining, months)
    notice_changes_the_leaving_bills(switch, left, after, notice, quote.services, months)
    notice_changes_the_remaining_bills(switch, left, after, notice, months)
  }
}

proof fn fewer_services_earn_no_more(
  service: Service,
  day: Int,
  phones: Int,
  broadband: Int,
  fewer_phones: Int,
  fewer_broadband: Int,
) {
  require fewer_phones <= phones, fewer_broadband <= broadband
  claim owed.rate_with(service, day, phones, broadband)
    <= owed.rate_with(service, day, fewer_phones, fewer_broadband)
}

proof fn rounding_keeps_order(month: Month, less: Int, more: Int) {
  require less <= more
  claim month.average(less) <= month.average(more)
}

proof fn no_discount_is_gained(switch: Switch, other: Service, months: [Month], last_day: Int) {
  spec services = switch.household.services
  spec remaining = switch.remaining.services
  claim owed.discounts_lost(services, remaining, other, months, last_day) >= 0

  prove every month in months {
    owed.charge(services, other, month)
      <= owed.charge_if_left(services, remaining, other, month, last_day)
  } by {
    days = range_list(month.first, month.end)
    prove every day in days {
      owed.rate_among(services, other, day) <= owed.rate_among(remaining, other, day)
    } by {
      a_count_has_two_parts(services, switch.leaving, remaining, :phone, day)
      a_count_has_two_parts(services, switch.leaving, remaining, :broadband, day)
      fewer_services_earn_no_more(
        other,
        day,
        owed.count_kept(services, :phone, day),
        owed.count_kept(services, :broadband, day),
        owed.count_kept(remaining, :phone, day),
        owed.count_kept(remaining, :broadband, day),
      )
    }

    rounding_keeps_order(
      month,
      days.sum(day => owed.rate_among(services, other, day)),
      days.sum(day => if day <= last_day {
        owed.rate_among(services, other, day)
      } else {
        owed.rate_among(remaining, other, day)
      }),
    )
  }
}

// On one deal, the fee only shrinks as the last day is put off.
proof fn the_fee_shrinks_on_one_deal(service: Service, was: Notice, now: Notice) {
  require was.last_day <= now.last_day
  require owed.deal_in_force(service, now.last_day) == owed.deal_in_force(service, was.last_day)
  claim was.is_free_under(service.increases)
    or owed.exit_fee(service, now) <= owed.exit_fee(service, was)

  deal = owed.deal_in_force(service, was.last_day)
  prove commitment.served_in(service.suspensions, deal.start, was.last_day + 1)
    <= commitment.served_in(service.suspensions, deal.start, now.last_day + 1)
}
