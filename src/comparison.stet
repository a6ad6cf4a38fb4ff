// What a customer is told about leaving. quote.stet works it out, and quote_spec.stet says what
// makes it right.
import json { Json }
import time { Date }

// How much more one of the remaining services will cost.
pub data Loss { service: Text, cents: Int }

// One leaving service's part of a quote. `charges_cents` is its own bills until it ends, from the
// start of this month, which hasn't been billed yet.
pub data Share { service: Text, give_notice_by: Date, charges_cents: Int, exit_fee_cents: Int }

// A quote holds for notice that's given from today through `give_notice_by`.
pub data Quote {
  last_day: Date,
  give_notice_by: Date,
  total_cents: Int,
  charges_cents: Int,
  exit_fee_cents: Int,
  discounts_lost_cents: Int,
  discounts_lost: List<Loss>,
  services: List<Share>,
  replacement_cents: Int,
}

pub Quote is Json

// Every quote counts costs over the same days, so that they can be compared.
pub data Comparison {
  costs_from: Date,
  costs_through: Date,
  staying_cents: Int,
  staying_costs_least: Bool,
  cheapest: Quote,
  first_without_exit_fee: Quote?,
  quotes: List<Quote>,
}

pub Comparison is Json { writes_null = true }
