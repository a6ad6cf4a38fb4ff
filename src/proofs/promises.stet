// How a notice changes what's owed: on a day, then in a month, and then for the whole household.
part of promises

spec fn differ_by_notice(
  before: [(Text, Service)],
  after: [(Text, Service)],
  which: Int,
  notice: Notice,
) -> Bool {
  0 <= which < before.size
    and after.size == before.size
    and after.without(which) == before.without(which)
    and gains_notice(before[which].1, after[which].1, notice)
}

proof fn notice_changes_a_count(
  before: [(Text, Service)],
  after: [(Text, Service)],
  which: Int,
  notice: Notice,
  kind: Kind,
  day: Int,
) {
  require differ_by_notice(before, after, which, notice)
  claim owed.count_kept(after, kind, day)
    == if day <= notice.last_day {
      owed.count_kept(before, kind, day)
    } else {
      owed.count_kept(before.without(which), kind, day)
    }
}

proof fn notice_changes_its_own_bill(
  before: [(Text, Service)],
  after: [(Text, Service)],
  which: Int,
  notice: Notice,
  month: Month,
) {
  require differ_by_notice(before, after, which, notice)

  spec was = before[which].1
  spec now = after[which].1
  claim owed.billed(before, was, month) == owed.charge(before, was, month)
  claim owed.billed(after, now, month)
    == owed.charge_through(before, was, month, notice.last_day) + owed.exit_fee_in(now, month)

  days = range_list(month.first, month.end)
  prove every day in days {
    owed.rate_among(after, now, day)
      == if day <= notice.last_day { owed.rate_among(before, was, day) } else { 0 }
  } by {
    notice_changes_a_count(before, after, which, notice, :phone, day)
    notice_changes_a_count(before, after, which, notice, :broadband, day)
  }
}

proof fn notice_changes_another_bill(
  before: [(Text, Service)],
  after: [(Text, Service)],
  which: Int,
  notice: Notice,
  other: Service,
  month: Month,
) {
  require differ_by_notice(before, after, which, notice)

  spec remaining = before.without(which)
  claim owed.billed(after, other, month) - owed.billed(before, other, month)
    == owed.charge_if_left(before, remaining, other, month, notice.last_day)
      - owed.charge(before, other, month)

  days = range_list(month.first, month.end)
  prove every day in days {
    owed.rate_among(after, other, day)
      == if day <= notice.last_day {
        owed.rate_among(before, other, day)
      } else {
        owed.rate_among(remaining, other, day)
      }
  } by {
    notice_changes_a_count(before, after, which, notice, :phone, day)
    notice_changes_a_count(before, after, which, notice, :broadband, day)
  }
}

proof fn a_fee_is_billed_once(was: Service, now: Service, notice: Notice, months: [Month]) {
  require gains_notice(was, now, notice), are_consecutive(months), months.size >= 1
  require months[0].first <= notice.last_day
  claim months.sum(month => owed.exit_fee_in(now, month))
    == if notice.last_day < months[months.size - 1].end {
      owed.exit_fee(was, notice.given, notice.last_day)
    } else {
      0
    }

  prove owed.exit_fee(now, notice.given, notice.last_day)
    == owed.exit_fee(was, notice.given, notice.last_day)

  if months.size > 1 {
    a_fee_is_billed_once(was, now, notice, months[..months.size - 1])
  }
}

spec fn billed_over(services: [(Text, Service)], service: Service, months: [Month]) -> Int {
  opaque
  months.sum(month => owed.billed(services, service, month))
}

proof fn total_by_service(services: [(Text, Service)], which: Int, months: [Month]) {
  require 0 <= which < services.size
  claim owed.total_over(services, months)
    == billed_over(services, services[which].1, months)
      + services.without(which).sum(((_, other)) => billed_over(services, other, months))

  sum_by_rows_or_columns(
    months,
    services,
    (month, (_, service)) => owed.billed(services, service, month),
    month => owed.total(services, month),
    ((_, service)) => billed_over(services, service, months),
  )
}

proof fn notice_changes_its_own_bills(
  before: [(Text, Service)],
  after: [(Text, Service)],
  which: Int,
  notice: Notice,
  months: [Month],
) {
  require differ_by_notice(before, after, which, notice), are_consecutive(months), months.size >= 1
  require months[0].first <= notice.last_day < months[months.size - 1].end

  spec was = before[which].1
  spec now = after[which].1
  claim billed_over(before, was, months) == owed.charges(before, was, months)
  claim billed_over(after, now, months)
    == owed.charges_through(before, was, months, notice.last_day)
      + owed.exit_fee(was, notice.given, notice.last_day)

  a_fee_is_billed_once(was, now, notice, months)
  prove every month in months {
    owed.billed(before, was, month) == owed.charge(before, was, month)
      and owed.billed(after, now, month)
        == owed.charge_through(before, was, month, notice.last_day) + owed.exit_fee_in(now, month)
  } by {
    notice_changes_its_own_bill(before, after, which, notice, month)
  }
}

proof fn notice_changes_other_bills(
  before: [(Text, Service)],
  after: [(Text, Service)],
  which: Int,
  notice: Notice,
  other: Service,
  months: [Month],
) {
  require differ_by_notice(before, after, which, notice)

  spec remaining = before.without(which)
  claim billed_over(after, other, months)
    == billed_over(before, other, months)
      + owed.discounts_lost(before, remaining, other, months, notice.last_day)

  prove every month in months {
    owed.billed(after, other, month) - owed.billed(before, other, month)
      == owed.charge_if_left(before, remaining, other, month, notice.last_day)
        - owed.charge(before, other, month)
  } by {
    notice_changes_another_bill(before, after, which, notice, other, month)
  }
}

proof fn notice_changes_the_bills(
  before: [(Text, Service)],
  after: [(Text, Service)],
  which: Int,
  notice: Notice,
  months: [Month],
) {
  require differ_by_notice(before, after, which, notice), are_consecutive(months), months.size >= 1
  require months[0].first <= notice.last_day < months[months.size - 1].end

  spec was = before[which].1
  spec remaining = before.without(which)
  claim owed.total_over(after, months)
    == owed.total_over(before, months)
      - owed.charges(before, was, months)
      + owed.charges_through(before, was, months, notice.last_day)
      + owed.exit_fee(was, notice.given, notice.last_day)
      + remaining.sum(
        ((_, other)) => owed.discounts_lost(before, remaining, other, months, notice.last_day)
      )

  total_by_service(before, which, months)
  total_by_service(after, which, months)
  notice_changes_its_own_bills(before, after, which, notice, months)
  prove every (_, other) in remaining {
    billed_over(after, other, months)
      == billed_over(before, other, months)
        + owed.discounts_lost(before, remaining, other, months, notice.last_day)
  } by {
    notice_changes_other_bills(before, after, which, notice, other, months)
  }
}

proof fn fewer_services_earn_no_more(
  service: Service,
  day: Int,
  phones: Int,
  broadband: Int,
  fewer_phones: Int,
  fewer_broadband: Int,
) {
  require fewer_phones <= phones, fewer_broadband <= broadband
  claim owed.rate_with(service, day, phones, broadband)
    <= owed.rate_with(service, day, fewer_phones, fewer_broadband)
}

proof fn rounding_keeps_order(month: Month, less: Int, more: Int) {
  require less <= more
  claim month.average(less) <= month.average(more)
}

proof fn no_discount_is_gained(
  services: [(Text, Service)],
  which: Int,
  other: Service,
  months: [Month],
  last_day: Int,
) {
  require 0 <= which < services.size

  spec remaining = services.without(which)
  claim owed.discounts_lost(services, remaining, other, months, last_day) >= 0

  prove every month in months {
    owed.charge(services, other, month)
      <= owed.charge_if_left(services, remaining, other, month, last_day)
  } by {
    days = range_list(month.first, month.end)
    prove every day in days {
      owed.rate_among(services, other, day) <= owed.rate_among(remaining, other, day)
    } by {
      fewer_services_earn_no_more(
        other,
        day,
        owed.count_kept(services, :phone, day),
        owed.count_kept(services, :broadband, day),
        owed.count_kept(remaining, :phone, day),
        owed.count_kept(remaining, :broadband, day),
      )
    }

    rounding_keeps_order(
      month,
      days.sum(day => owed.rate_among(services, other, day)),
      days.sum(day => if day <= last_day {
        owed.rate_among(services, other, day)
      } else {
        owed.rate_among(remaining, other, day)
      }),
    )
  }
}
