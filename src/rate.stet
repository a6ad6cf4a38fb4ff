// A service's monthly rate on one day. A month's bill is the average of its days' rates.
import ./calendar { Day }
import ./offer { Cents, Discount, Kind }
import ./owed
import ./service { Deal, Service }

// How many services of each kind a household has on some day. Suspended ones count.
pub data Kept { phones: Int = 0, broadband: Int = 0 }

pub fn Kept.count(self, kind: Kind) -> Int {
  match kind {
    :phone => @phones
    :broadband => @broadband
  }
}

pub fn Kept.plus(self, kind: Kind, change: Int) -> Kept {
  match kind {
    :phone => Kept { ..self, phones: @phones + change }
    :broadband => Kept { ..self, broadband: @broadband + change }
  }
}

pub type Standing = applies | expired | unmet

// What one of a deal's discounts takes off.
pub data Saving { standing: Standing, cents: Cents }

// `deal` is a position in the service's deals, and there's a saving for each of its discounts.
pub data Price { deal: Size, plan: Int, increase: Size, savings: List<Saving> }

pub type Rate = not_running | suspended | billed(Price)

// What `cents` returns, for claims that can't assume that it won't panic.
pub spec fn Rate.spec_cents(self) -> Int {
  :billed(price) = self else return 0
  price.plan + price.increase - price.savings.sum(saving => saving.cents)
}

pub fn Rate.cents(self) -> Int {
  claim result == @spec_cents()

  price = match self {
    :not_running | :suspended => return 0
    :billed(price) => price
  }

  price.plan + price.increase - price.savings.sum(saving => saving.cents)
}

fn standing_of(discount: Discount, deal: Deal, day: Day, others: Kept) -> Standing {
  claim (result is :applies) == owed.is_earned(discount, deal, day, others.phones, others.broadband)

  if discount.months is some(months) and day >= calendar.months_after(deal.start, months) {
    :expired
  } else if discount.requires is some(condition)
      and others.count(condition.kind) < condition.count {
    :unmet
  } else {
    :applies
  }
}

// `kept` includes this service.
pub fn on(day: Day, service: Service, kept: Kept) -> Rate {
  // However discounts pile up, nobody is paid to have a service.
  claim result.spec_cents() >= 0
  claim result.spec_cents() == owed.rate_with(service, day, kept.phones, kept.broadband)

  if not service.runs_on(day) { return :not_running }
  if service.is_suspended_on(day) { return :suspended }

  at = service.deal_index_on(day)
  deal = service.deals[at]
  plan = deal.offer.monthly_cents

  // An upgrade has a price of its own, which replaces the increases announced before it.
  increase = service.increases.sum(each => {
    if each.announced >= deal.start and each.effective <= day { each.monthly_cents } else { 0 }
  })

  others = kept.plus(service.kind(), -1)
  var savings = List<Saving>(), left = plan + increase
  for done, discount in deal.offer.discounts {
    invariant left == plan + increase - savings.sum(saving => saving.cents)
    invariant left == max(
      plan + increase - deal.offer.discounts[..done].sum(each => {
        if owed.is_earned(each, deal, day, others.phones, others.broadband) {
          each.monthly_cents
        } else {
          0
        }
      }),
      0,
    )

    standing = standing_of(discount, deal, day, others)
    cents = if standing is :applies { min(discount.monthly_cents, left) } else { 0 }
    savings.push(Saving { standing, cents })
    left -= cents
  }

  :billed(Price { deal: at, plan, increase, savings })
}
