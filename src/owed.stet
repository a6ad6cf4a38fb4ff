// What a household owes, in the plainest terms. None of this runs. Bills and quotes are worked out
// in different ways, and each is proved to give these amounts.
import ./calendar { Month }
import ./commitment
import ./offer { Discount, Kind, Replacement }
import ./service { Deal, Notice, Service }

pub spec fn is_kept(service: Service, day: Int) -> Bool {
  service.deals[0].start <= day and not (service.notice is some(notice) and notice.last_day < day)
}

pub spec fn deal_in_force(service: Service, day: Int) -> Deal {
  service.deals[service.deals.find_last_where(deal => deal.start <= day) else 0]
}

// `phones` and `broadband` count the household's other services.
pub spec fn is_earned(
  discount: Discount,
  deal: Deal,
  day: Int,
  phones: Int,
  broadband: Int,
) -> Bool {
  if discount.months is some(months) and calendar.months_later(deal.start, months) <= day {
    return false
  }

  condition = discount.requires else return true
  condition.count <= if condition.kind is :phone { phones } else { broadband }
}

// The monthly rate on one day. Here `phones` and `broadband` include this service.
pub spec fn rate_with(service: Service, day: Int, phones: Int, broadband: Int) -> Int {
  opaque
  if not is_kept(service, day) or commitment.is_suspended(service.suspensions, day) { return 0 }
  deal = deal_in_force(service, day)
  rises = service.increases.sum(rise => {
    if rise.announced >= deal.start and rise.effective <= day { rise.monthly_cents } else { 0 }
  })

  (other_phones, other_broadband) = if service.deals[0].offer.kind is :phone {
    (phones - 1, broadband)
  } else {
    (phones, broadband - 1)
  }

  earned = deal.offer.discounts.sum(discount => {
    if is_earned(discount, deal, day, other_phones, other_broadband) {
      discount.monthly_cents
    } else {
      0
    }
  })

  max(deal.offer.monthly_cents + rises - earned, 0)
}

pub spec fn count_kept(services: [(Text, Service)], kind: Kind, day: Int) -> Int {
  services.count(((_, service)) => is_kept(service, day) and service.deals[0].offer.kind == kind)
}

// The monthly rate of one of `services`.
pub spec fn rate_among(services: [(Text, Service)], service: Service, day: Int) -> Int {
  opaque
  rate_with(service, day, count_kept(services, :phone, day), count_kept(services, :broadband, day))
}

pub spec fn charge(services: [(Text, Service)], service: Service, month: Month) -> Int {
  month.average(range_list(month.first, month.end).sum(day => rate_among(services, service, day)))
}

pub spec fn exit_fee(service: Service, notice: Notice) -> Int {
  opaque
  deal = deal_in_force(service, notice.last_day)
  term = calendar.months_later(deal.start, deal.offer.minimum_term_months) - deal.start
  unserved = term - commitment.served_in(service.suspensions, deal.start, notice.last_day + 1)
  if notice.is_free_under(service.increases) or unserved <= 0 { return 0 }
  deal.offer.exit_fee_per_month_cents * deal.offer.minimum_term_months * unserved / term
}

pub spec fn exit_fee_in(service: Service, month: Month) -> Int {
  notice = service.notice else return 0
  if month.first <= notice.last_day < month.end { exit_fee(service, notice) } else { 0 }
}

// All that a month's bill has for one of `services`.
pub spec fn billed(services: [(Text, Service)], service: Service, month: Month) -> Int {
  opaque
  charge(services, service, month) + exit_fee_in(service, month)
}

pub spec fn total(services: [(Text, Service)], month: Month) -> Int {
  services.sum(((_, service)) => billed(services, service, month))
}

pub spec fn total_over(services: [(Text, Service)], months: [Month]) -> Int {
  opaque
  months.sum(month => total(services, month))
}

pub spec fn charges(services: [(Text, Service)], service: Service, months: [Month]) -> Int {
  opaque
  months.sum(month => charge(services, service, month))
}

// A month's charge for a service, if it were to end on `last_day`.
pub spec fn charge_through(
  services: [(Text, Service)],
  service: Service,
  month: Month,
  last_day: Int,
) -> Int {
  month.average(range_list(month.first, month.end).sum(day => {
    if day <= last_day { rate_among(services, service, day) } else { 0 }
  }))
}

pub spec fn charges_through(
  services: [(Text, Service)],
  service: Service,
  months: [Month],
  last_day: Int,
) -> Int {
  opaque
  months.sum(month => charge_through(services, service, month, last_day))
}

// A month's charge for `other`, if only the `remaining` services were kept after `last_day`.
pub spec fn charge_if_left(
  services: [(Text, Service)],
  remaining: [(Text, Service)],
  other: Service,
  month: Month,
  last_day: Int,
) -> Int {
  month.average(range_list(month.first, month.end).sum(day => {
    if day <= last_day {
      rate_among(services, other, day)
    } else {
      rate_among(remaining, other, day)
    }
  }))
}

pub spec fn discounts_lost(
  services: [(Text, Service)],
  remaining: [(Text, Service)],
  other: Service,
  months: [Month],
  last_day: Int,
) -> Int {
  opaque
  months.sum(month => charge_if_left(services, remaining, other, month, last_day))
    - charges(services, other, months)
}

// What another provider is paid over the months, if it takes over on the day after `last_day`.
pub spec fn replacement(price: Replacement, months: [Month], last_day: Int) -> Int {
  opaque
  price.setup_cents + months.sum(month => {
    month.average(
      price.monthly_cents * range_list(month.first, month.end).count(day => day > last_day)
    )
  })
}
