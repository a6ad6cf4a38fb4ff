// What a customer is promised, from their side. Nothing calls this code: `stet prove` proves it.
part proofs/promises

import ./calendar { Day, Month, are_consecutive }
import ./household { Household }
import ./offer { Kind }
import ./owed
import ./quote { Quote, compare, has_right_costs, holds_until_its_deadline }
import ./rate
import ./service { Deal, Notice, Service }
import ./service_view

// If I take any quote, and give notice on any day until its deadline, the notice is accepted. My
// household's bills then have the quote's total in place of the cost of staying, to the cent.
// `bill.for_month` claims that each month's total is `owed.total`.
pub fn a_quote_is_honored(
  edit household: Household,
  which: Size,
  today: Day,
  months: [Month],
  choice: Size,
  given: Day,
) -> ProofOnly<Bool> fails nothing {
  require which < household.services.size, months.size >= 1, months[0].first <= today
  proved require are_consecutive(months),
    household.services[which].1.has_no_announcement_after(today)
  claim result

  found = compare(household, which, today, months) catch _ { return proof_only(true) }
  quote = found.quotes.get(choice) else return proof_only(true)
  if not (today <= given <= quote.give_notice_by.day_number()) { return proof_only(true) }

  spec before = household.services
  notice = Notice { given, last_day: quote.last_day.day_number() }
  prove has_right_costs(quote, before, which, months)
  prove quote.charges_cents
    == owed.charges_through(before, before[which].1, months, notice.last_day)
  prove quote.total_cents == quote.charges_cents + quote.exit_fee_cents + quote.discounts_lost_cents
  proof notice_is_in_time(quote, before[which].1, today, given)
  household.services[which].1.give_notice(notice, given) catch _ { return proof_only(false) }

  proof notice_changes_the_bills(before, household.services, which, notice, months)
  proof_only(
    owed.total_over(household.services, months)
      == owed.total_over(before, months) - found.staying_cents + quote.total_cents
  )
}

// Dropping one service never makes another cheaper, so no loss in a quote is really a gain.
pub proof fn each_loss_is_a_cost(
  quote: Quote,
  services: [(Text, Service)],
  which: Size,
  months: [Month],
) {
  require has_right_costs(quote, services, which, months)
  claim every loss in quote.discounts_lost { loss.cents >= 0 }

  (remaining, last_day) = (services.without(which), quote.last_day.day_number())
  prove every (_, other) in remaining {
    owed.discounts_lost(services, remaining, other, months, last_day) >= 0
  } by {
    no_discount_is_gained(services, which, other, months, last_day)
  }
}

// If I stay through the `committed_through` that I'm shown, or I'm shown none, I pay no exit fee.
pub fn no_fee_past_the_shown_commitment(
  service: Service,
  today: Day,
  notice: Notice,
) -> ProofOnly<Bool> {
  require service.runs_on(notice.last_day)
  claim result

  shown = service_view.of("", service, today).committed_through
  if shown is some(date) and notice.last_day < date.day_number() { return proof_only(true) }

  (deal, fee) = (service.deal_on(notice.last_day), service.exit_fee(notice))
  end = service.commitment_end(deal)
  prove deal.start <= service.latest_deal().start
  if deal.has_term() {
    last = service.committed_through() else return proof_only(false)
    prove last <= notice.last_day
    prove last == end - 1
  } else {
    prove end == deal.start
    prove deal.start <= notice.last_day
  }

  proof_only(fee == 0)
}

// Whenever my upgrade starts, nothing that was recorded before it makes my new deal cost more than
// the price that I signed for.
pub fn an_upgrade_has_its_own_price(
  edit service: Service,
  deal: Deal,
  day: Day,
  kept: rate.Kept,
) -> ProofOnly<Bool> fails nothing {
  require deal.start <= day
  claim result

  service.upgrade(deal) catch _ { return proof_only(true) }
  proof_only(owed.rate_with(service, day, kept.phones, kept.broadband) <= deal.offer.monthly_cents)
}
