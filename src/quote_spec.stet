// What makes quotes right, in terms of owed.stet. None of this runs: `quote.compare` claims it.
import ./calendar { Day, Month }
import ./comparison { Comparison, Quote, Share }
import ./offer { Replacement }
import ./owed
import ./service { Notice, Service }
import ./switch { Switch }

// ## All of a reply's quotes

// There's a quote for every last day from `earliest` to the end of the months, which are the ones
// that the reply says were counted.
pub spec fn has_each_last_day(found: Comparison, earliest: Day, months: [Month]) -> Bool {
  months.size >= 1
    and found.costs_from.day_number() == months[0].first
    and found.costs_through.day_number() == months[months.size - 1].end - 1
    and found.quotes.size == months[months.size - 1].end - earliest
    and every at, quote in found.quotes { quote.last_day.day_number() == earliest + at }
}

// Of the dates that cost least, it's the earliest.
pub spec fn names_the_cheapest(found: Comparison) -> Bool {
  found.quotes.has(found.cheapest)
    and every quote in found.quotes { found.cheapest.total_cents <= quote.total_cents }
    and every quote in found.quotes {
      if quote.total_cents == found.cheapest.total_cents {
        found.cheapest.last_day.day_number() <= quote.last_day.day_number()
      }
    }
}

pub spec fn names_the_first_without_fee(found: Comparison) -> Bool {
  free = found.first_without_exit_fee
    else return every quote in found.quotes { quote.exit_fee_cents != 0 }

  found.quotes.has(free) and free.exit_fee_cents == 0 and every quote in found.quotes {
    if quote.exit_fee_cents == 0 { free.last_day.day_number() <= quote.last_day.day_number() }
  }
}

// A tie goes to staying.
pub spec fn is_right_about_staying(found: Comparison, switch: Switch, months: [Month]) -> Bool {
  found.staying_cents
      == switch.leaving.sum(((_, each)) => owed.charges(switch.household.services, each, months))
    and found.staying_costs_least
      == not (any quote in found.quotes { quote.total_cents < found.staying_cents })
}

// ## One quote

pub spec fn is_right(
  quote: Quote,
  switch: Switch,
  replacement: Replacement,
  today: Day,
  months: [Month],
) -> Bool {
  has_right_shares(quote, switch, today, months)
    and is_free_in_windows(quote, switch, today)
    and has_right_losses(quote, switch, months)
    and quote.replacement_cents
      == owed.replacement(replacement, months, quote.last_day.day_number())
    and adds_up(quote)
}

pub spec fn has_right_shares(quote: Quote, switch: Switch, today: Day, months: [Month]) -> Bool {
  opaque
  (services, last_day) = (switch.household.services, quote.last_day.day_number())
  quote.services.size == switch.leaving.size and every at, share in quote.services {
    is_right_share(share, services, switch.leaving[at], today, months, last_day)
  }
}

// A service's fee and deadline depend on that service alone, whatever leaves with it.
pub spec fn is_right_share(
  share: Share,
  services: [(Text, Service)],
  leaving: (Text, Service),
  today: Day,
  months: [Month],
  last_day: Day,
) -> Bool {
  (id, service) = leaving
  share.service == id
    and share.charges_cents == owed.charges_through(services, service, months, last_day)
    and share.exit_fee_cents == owed.exit_fee(service, Notice { given: today, last_day })
    and holds_until_its_deadline(share, service, today, last_day)
}

// Notice on any day through `give_notice_by` is soon enough, and has the fee that was quoted.
pub spec fn holds_until_its_deadline(
  share: Share,
  leaving: Service,
  today: Day,
  last_day: Day,
) -> Bool {
  opaque
  give_notice_by = share.give_notice_by.day_number()
  today <= give_notice_by and every given in today..=give_notice_by {
    leaving.allows(given, last_day)
      and if leaving.has_no_announcement_after(today) {
        owed.exit_fee(leaving, Notice { given, last_day }) == share.exit_fee_cents
      } else {
        true
      }
  }
}

// A service that's in a free window has no fee.
pub spec fn is_free_in_windows(quote: Quote, switch: Switch, today: Day) -> Bool {
  opaque
  quote.services.size == switch.leaving.size and every at, (_, each) in switch.leaving {
    if service.is_in_window(each.increases, today) { quote.services[at].exit_fee_cents == 0 }
  }
}

// The quote lists just what each service that stays would lose, with all of the leaving ones gone.
pub spec fn has_right_losses(quote: Quote, switch: Switch, months: [Month]) -> Bool {
  opaque
  (services, remaining) = (switch.household.services, switch.remaining.services)
  last_day = quote.last_day.day_number()
  quote.discounts_lost_cents == remaining.sum(
    ((_, other)) => owed.discounts_lost(services, remaining, other, months, last_day)
  )
    and every (id, other) in remaining {
      owed.discounts_lost(services, remaining, other, months, last_day) == 0
        or any loss in quote.discounts_lost {
          loss.service == id
            and loss.cents == owed.discounts_lost(services, remaining, other, months, last_day)
        }
    }
    and every loss in quote.discounts_lost {
      any (id, other) in remaining {
        loss.service == id
          and loss.cents == owed.discounts_lost(services, remaining, other, months, last_day)
      }
    }
}

// Its amounts are the sums of their parts, and its deadline is the earliest of its services'.
pub spec fn adds_up(quote: Quote) -> Bool {
  opaque
  give_notice_by = quote.give_notice_by.day_number()
  quote.total_cents
      == quote.charges_cents
        + quote.exit_fee_cents
        + quote.discounts_lost_cents
        + quote.replacement_cents
    and quote.charges_cents == quote.services.sum(share => share.charges_cents)
    and quote.exit_fee_cents == quote.services.sum(share => share.exit_fee_cents)
    and quote.discounts_lost_cents == quote.discounts_lost.sum(loss => loss.cents)
    and (any share in quote.services { give_notice_by == share.give_notice_by.day_number() })
    and every share in quote.services { give_notice_by <= share.give_notice_by.day_number() }
}
