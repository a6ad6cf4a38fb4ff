// Values that several files of tests share.
import ./offer { Offer }

// 20.00 a month for 12 months, with 30 days' notice and an exit fee of 15.00 a month.
pub fn phone() -> Offer {
  Offer {
    name: "Talk",
    kind: :phone,
    monthly_cents: 2000,
    minimum_term_months: 12,
    notice_days: 30,
    exit_fee_per_month_cents: 1500,
  }
}
