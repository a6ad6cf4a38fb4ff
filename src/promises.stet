// What a customer is promised, from their side. Nothing calls this code: `stet prove` proves it.
part proofs/promises

import ./calendar { Day, Month, are_consecutive }
import ./comparison { Quote, Share }
import ./offer { Kind, Replacement }
import ./owed
import ./quote { compare }
import ./quote_spec { adds_up, has_right_losses, has_right_shares, holds_until_its_deadline }
import ./quote_view
import ./rate
import ./service { Deal, Notice, PriceIncrease, Service }
import ./service_view
import ./switch { Switch, all_gain_notice, gains_notice, with_notice }

// If I take any switch quote, and give notice on any day until its deadline, the notice is
// accepted. My household's bills and the replacement then have the quote's total in place of the
// cost of staying, to the cent. `bill.for_month` claims that each month's total is `owed.total`.
// `after` is the household's services once notice has been given, in any order.
pub fn a_switch_quote_is_honored(
  switch: Switch,
  replacement: Replacement,
  today: Day,
  months: [Month],
  choice: Size,
  given: Day,
  after: [(Text, Service)],
) -> ProofOnly<Bool> fails nothing {
  require months.size >= 1, months[0].first <= today
  proved require are_consecutive(months),
    every (_, service) in switch.leaving { service.has_no_announcement_after(today) }
  claim result

  found = compare(switch, replacement, today, months) catch _ { return proof_only(true) }
  quote = found.quotes.get(choice) else return proof_only(true)
  if not (today <= given <= quote.give_notice_by.day_number()) { return proof_only(true) }

  notice = Notice { given, last_day: quote.last_day.day_number() }
  proof notice_is_in_time(quote, switch, today, months, notice)
  left = with_notice(switch.leaving, notice, given) catch _ { return proof_only(false) }

  proof notice_changes_the_bills(switch, left, after, notice, quote, months)
  proof_only(
    not is_permutation(after, left + switch.remaining.services)
      or owed.total_over(after, months) + owed.replacement(replacement, months, notice.last_day)
        == owed.total_over(switch.household.services, months)
          - found.staying_cents
          + quote.total_cents
  )
}

// The same goes for one service's own quotes, and its own notice.
pub fn a_quote_is_honored(
  switch: Switch,
  today: Day,
  months: [Month],
  choice: Size,
  given: Day,
  after: [(Text, Service)],
) -> ProofOnly<Bool> fails nothing {
  require switch.leaving.size == 1, months.size >= 1, months[0].first <= today
  proved require are_consecutive(months), switch.leaving[0].1.has_no_announcement_after(today)
  claim result

  found = compare(switch, Replacement {}, today, months) catch _ { return proof_only(true) }
  spec full_quotes = found.quotes
  shown = quote_view.of("", found)
  quote = shown.quotes.get(choice) else return proof_only(true)
  if not (today <= given <= quote.give_notice_by.day_number()) { return proof_only(true) }

  notice = Notice { given, last_day: quote.last_day.day_number() }
  proof notice_is_in_time(full_quotes[choice], switch, today, months, notice)
  var left = copy switch.leaving
  left[0].1.give_notice(notice, given) catch _ { return proof_only(false) }

  proof notice_changes_the_bills(switch, left, after, notice, full_quotes[choice], months)
  proof an_empty_replacement_is_free(months, notice.last_day)
  proof_only(
    not is_permutation(after, left + switch.remaining.services)
      or owed.total_over(after, months)
        == owed.total_over(switch.household.services, months)
          - shown.staying_cents
          + quote.total_cents
  )
}

// The total of one service's own quote is just its charges, its fee and the discounts lost.
pub proof fn an_empty_replacement_is_free(months: [Month], last_day: Int) {
  claim owed.replacement(Replacement {}, months, last_day) == 0
}

// Dropping services never makes another cheaper, so no loss in a quote is really a gain.
pub proof fn each_loss_is_a_cost(quote: Quote, switch: Switch, months: [Month]) {
  require has_right_losses(quote, switch, months)
  claim every loss in quote.discounts_lost { loss.cents >= 0 }

  (services, remaining) = (switch.household.services, switch.remaining.services)
  last_day = quote.last_day.day_number()
  prove every (_, other) in remaining {
    owed.discounts_lost(services, remaining, other, months, last_day) >= 0
  } by {
    no_discount_is_gained(switch, other, months, last_day)
  }
}

// If I stay through the `committed_through` that I'm shown, or I'm shown none, I pay no exit fee.
pub fn no_fee_past_the_shown_commitment(
  service: Service,
  today: Day,
  notice: Notice,
) -> ProofOnly<Bool> {
  require service.runs_on(notice.last_day)
  claim result

  shown = service_view.of("", service, today).committed_through
  if shown is some(date) and notice.last_day < date.day_number() { return proof_only(true) }

  (deal, fee) = (service.deal_on(notice.last_day), service.exit_fee(notice))
  end = service.commitment_end(deal)
  prove deal.start <= service.latest_deal().start
  if deal.has_term() {
    last = service.committed_through() else return proof_only(false)
    prove last <= notice.last_day
    prove last == end - 1
  } else {
    prove end == deal.start
    prove deal.start <= notice.last_day
  }

  proof_only(fee == 0)
}

// Whenever my upgrade starts, nothing that was recorded before it makes my new deal cost more than
// the price that I signed for.
pub fn an_upgrade_has_its_own_price(
  edit service: Service,
  deal: Deal,
  day: Day,
  kept: rate.Kept,
) -> ProofOnly<Bool> fails nothing {
  require deal.start <= day
  claim result

  service.upgrade(deal) catch _ { return proof_only(true) }
  proof_only(owed.rate_with(service, day, kept.phones, kept.broadband) <= deal.offer.monthly_cents)
}

// After a move, my service is billed through its new last day just as if it had no notice, and for
// no day after that.
pub fn a_moved_service_is_billed_through_its_last_day(
  edit service: Service,
  last_day: Day,
  today: Day,
  day: Day,
  kept: rate.Kept,
) -> ProofOnly<Bool> fails nothing {
  claim result

  var staying = copy service
  service.move_notice(last_day, today) catch _ { return proof_only(true) }
  staying.withdraw_notice() catch _ { return proof_only(false) }
  proof_only(
    owed.rate_with(service, day, kept.phones, kept.broadband)
      == if day <= last_day { owed.rate_with(staying, day, kept.phones, kept.broadband) } else { 0 }
  )
}

// I'm never billed two exit fees. After a move, only the bill for the new last day can have one,
// and no bill for a month that's over had one before the move, or has one after it.
pub fn a_move_leaves_one_exit_fee(
  edit service: Service,
  last_day: Day,
  today: Day,
  month: Month,
) -> ProofOnly<Bool> fails nothing {
  claim result

  before = service.exit_fee_in(month)
  service.move_notice(last_day, today) catch _ { return proof_only(true) }
  after = service.exit_fee_in(month)
  proof_only(
    (after == 0 or month.first <= last_day < month.end)
      and (today < month.end or before == after == 0)
  )
}

// If I gave notice in a free window, or moved it in one, no later move brings me an exit fee.
// That's so even if the window is only recorded after the move.
pub fn a_move_keeps_a_free_window(
  edit service: Service,
  last_day: Day,
  today: Day,
  late: PriceIncrease?,
  recorded_on: Day,
  month: Month,
) -> ProofOnly<Bool> fails nothing {
  claim result

  unmoved = copy service.notice else return proof_only(true)
  service.move_notice(last_day, today) catch _ { return proof_only(true) }
  if late is some(increase) {
    service.raise_price(increase, recorded_on) catch _ { return proof_only(true) }
  }

  proof_only(not unmoved.is_free_under(service.increases) or service.exit_fee_in(month) == 0)
}

// Asking to stay longer never raises my exit fee, whether or not the move is allowed.
pub fn a_later_last_day_never_raises_the_fee(
  edit service: Service,
  last_day: Day,
  today: Day,
) -> ProofOnly<Bool> fails nothing {
  claim result

  was = copy service.notice else return proof_only(true)
  if last_day < was.last_day { return proof_only(true) }
  spec agreed = owed.exit_fee(service, was)
  service.move_notice(last_day, today) catch _ {}
  proof_only(service.notice is some(now) and owed.exit_fee(service, now) <= agreed)
}

// Only a booked upgrade can stop me from staying longer, so removing it lets the move through.
pub fn only_an_upgrade_stops_a_later_last_day(
  edit service: Service,
  last_day: Day,
  today: Day,
) -> ProofOnly<Bool> fails nothing {
  claim result

  was = copy service.notice else return proof_only(true)
  if not (today <= was.last_day <= last_day) { return proof_only(true) }
  if service.deals[1..].any(deal => was.last_day < deal.start <= last_day) {
    return proof_only(true)
  }

  proof the_fee_shrinks_on_one_deal(service, was, Notice { given: today, last_day })
  service.move_notice(last_day, today) catch _ { return proof_only(false) }
  proof_only(true)
}

// Removing an upgrade while my notice stands changes neither my rate on any day nor my exit fee.
pub fn a_removal_under_notice_costs_nothing(
  edit service: Service,
  start: Day,
  day: Day,
  kept: rate.Kept,
) -> ProofOnly<Bool> fails nothing {
  claim result

  notice = copy service.notice else return proof_only(true)
  spec booked = service
  service.remove_upgrade(start) catch _ { return proof_only(true) }
  proof_only(
    owed.exit_fee(service, notice) == owed.exit_fee(booked, notice)
      and owed.rate_with(service, day, kept.phones, kept.broadband)
        == owed.rate_with(booked, day, kept.phones, kept.broadband)
  )
}
