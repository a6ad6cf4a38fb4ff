// What a customer is promised, from their side. Nothing calls this code: `stet prove` proves it.
part proofs/promises

import ./calendar { Day, Month, are_consecutive }
import ./offer { Kind }
import ./owed
import ./quote { Quote, Replacement, compare, has_right_losses }
import ./quote_view
import ./rate
import ./service { Deal, Notice, Service }
import ./service_view
import ./switch { Switch, gains_notice }

// If I take any of a service's quotes, and give notice on any day until its deadline, the notice is
// accepted. My household's bills then have the quote's total in place of the cost of staying, to
// the cent. `bill.for_month` claims that each month's total is `owed.total`. `after` is the
// household's services once notice has been given, in any order.
pub fn a_quote_is_honored(
  switch: Switch,
  today: Day,
  months: [Month],
  choice: Size,
  given: Day,
  after: [(Text, Service)],
) -> ProofOnly<Bool> fails nothing {
  require switch.leaving.size == 1, months.size >= 1, months[0].first <= today
  proved require are_consecutive(months), switch.leaving[0].1.has_no_announcement_after(today)
  claim result

  found = compare(switch, Replacement {}, today, months) catch _ { return proof_only(true) }
  shown = quote_view.of("", found)
  quote = shown.quotes.get(choice) else return proof_only(true)
  if not (today <= given <= quote.give_notice_by.day_number()) { return proof_only(true) }

  notice = Notice { given, last_day: quote.last_day.day_number() }
  var left = copy switch.leaving
  left[0].1.give_notice(notice, given) catch _ { return proof_only(false) }
  proof_only(
    not is_permutation(after, left + switch.remaining.services)
      or owed.total_over(after, months)
        == owed.total_over(switch.household.services, months)
          - shown.staying_cents
          + quote.total_cents
  )
}

// Dropping services never makes another cheaper, so no loss in a quote is really a gain.
pub proof fn each_loss_is_a_cost(quote: Quote, switch: Switch, months: [Month]) {
  require has_right_losses(quote, switch, months)
  claim every loss in quote.discounts_lost { loss.cents >= 0 }
}

// If I stay through the `committed_through` that I'm shown, or I'm shown none, I pay no exit fee.
pub fn no_fee_past_the_shown_commitment(
  service: Service,
  today: Day,
  notice: Notice,
) -> ProofOnly<Bool> {
  require service.runs_on(notice.last_day)
  claim result

  shown = service_view.of("", service, today).committed_through
  if shown is some(date) and notice.last_day < date.day_number() { return proof_only(true) }

  (deal, fee) = (service.deal_on(notice.last_day), service.exit_fee(notice))
  end = service.commitment_end(deal)
  prove deal.start <= service.latest_deal().start
  if deal.has_term() {
    last = service.committed_through() else return proof_only(false)
    prove last <= notice.last_day
    prove last == end - 1
  } else {
    prove end == deal.start
    prove deal.start <= notice.last_day
  }

  proof_only(fee == 0)
}

// Whenever my upgrade starts, nothing that was recorded before it makes my new deal cost more than
// the price that I signed for.
pub fn an_upgrade_has_its_own_price(
  edit service: Service,
  deal: Deal,
  day: Day,
  kept: rate.Kept,
) -> ProofOnly<Bool> fails nothing {
  require deal.start <= day
  claim result

  service.upgrade(deal) catch _ { return proof_only(true) }
  proof_only(owed.rate_with(service, day, kept.phones, kept.broadband) <= deal.offer.monthly_cents)
}
