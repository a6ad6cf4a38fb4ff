// One service's quotes, as replies show them. They're those of a switch of that service alone, with
// no replacement.
import json { Json }
import time { Date }
import ./comparison { Comparison, Loss, Quote }

pub data QuoteView {
  last_day: Date,
  give_notice_by: Date,
  total_cents: Int,
  charges_cents: Int,
  exit_fee_cents: Int,
  discounts_lost_cents: Int,
  discounts_lost: List<Loss>,
}

pub QuoteView is Json

pub data ComparisonView {
  label: Text,
  costs_from: Date,
  costs_through: Date,
  staying_cents: Int,
  staying_costs_least: Bool,
  cheapest: QuoteView,
  first_without_exit_fee: QuoteView?,
  quotes: List<QuoteView>,
}

pub ComparisonView is Json { writes_null = true }

pub spec fn QuoteView.shows(self, quote: Quote) -> Bool {
  @last_day == quote.last_day
    and @give_notice_by == quote.give_notice_by
    and @total_cents == quote.total_cents
    and @charges_cents == quote.charges_cents
    and @exit_fee_cents == quote.exit_fee_cents
    and @discounts_lost_cents == quote.discounts_lost_cents
    and @discounts_lost == quote.discounts_lost
}

pub fn of(label: Str, take found: Comparison) -> ComparisonView {
  // No figure changes, so what `quote.compare` claims is true of these quotes too.
  spec given = old found
  claim result.costs_from == given.costs_from and result.costs_through == given.costs_through
  claim result.staying_cents == given.staying_cents
  claim result.staying_costs_least == given.staying_costs_least
  claim result.cheapest.shows(given.cheapest)
  claim match given.first_without_exit_fee {
    some(free) => result.first_without_exit_fee is some(view) and view.shows(free)
    none => result.first_without_exit_fee is none
  }

  claim result.quotes.size == given.quotes.size
    and every at, view in result.quotes { view.shows(given.quotes[at]) }

  var quotes = List<QuoteView>()
  for quote in take found.quotes { quotes.push(view_of(quote)) }
  ComparisonView {
    label,
    costs_from: found.costs_from,
    costs_through: found.costs_through,
    staying_cents: found.staying_cents,
    staying_costs_least: found.staying_costs_least,
    cheapest: view_of(found.cheapest),
    first_without_exit_fee: found.first_without_exit_fee.map(free => view_of(free)),
    quotes,
  }
}

fn view_of(take quote: Quote) -> QuoteView {
  QuoteView {
    last_day: quote.last_day,
    give_notice_by: quote.give_notice_by,
    total_cents: quote.total_cents,
    charges_cents: quote.charges_cents,
    exit_fee_cents: quote.exit_fee_cents,
    discounts_lost_cents: quote.discounts_lost_cents,
    discounts_lost: quote.discounts_lost,
  }
}
