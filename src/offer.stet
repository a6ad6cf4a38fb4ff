// What product staff put on sale, and what another provider offers instead. The limits are
// generous, and keep every sum far from overflow.
import json { Json }

pub type Name = Text
  where not it.is_blank() and it.char_count() <= 80, "must have 1 to 80 characters"

pub type Cents = Int where 0 <= it <= 100_000_000
pub type PositiveCents = Int where 1 <= it <= 100_000_000
pub type TermMonths = Int where 0 <= it <= 60
pub type DiscountMonths = Int where 1 <= it <= 60
pub type NoticeDays = Int where 0 <= it <= 365
pub type ServiceCount = Int where 1 <= it <= 20

pub type Kind = phone | broadband

// The household has to keep at least `count` other services of this kind.
pub data Condition { kind: Kind, count: ServiceCount = 1 }

// A promotional price is a discount with `months`, and a bundle price is one with `requires`.
pub data Discount {
  name: Name,
  monthly_cents: PositiveCents,
  months: DiscountMonths? = none,
  requires: Condition? = none,
}

pub type Discounts = List<Discount> where it.size <= 10, "must have at most 10 discounts"

pub data Offer {
  name: Name,
  kind: Kind,
  monthly_cents: Cents,
  minimum_term_months: TermMonths,
  notice_days: NoticeDays,
  exit_fee_per_month_cents: Cents,
  discounts: Discounts = [],
}

pub Offer is Json

// What another provider charges for replacing all of the services that are leaving.
pub data Replacement { monthly_cents: Cents = 0, setup_cents: Cents = 0 }
