// A service as replies show it.
import json { Json }
import time { Date }
import ./calendar { date_of }
import ./offer { Kind, Offer }
import ./service { Service }

data DealView { starts_on: Date, offer: Offer }
data SuspensionView { first_day: Date, last_day: Date }

pub data ServiceView {
  id: Text,
  label: Text,
  kind: Kind,
  committed_through: Date?,
  deals: List<DealView>,
  suspensions: List<SuspensionView>,
}

pub ServiceView is Json { writes_null = true }

pub fn of(id: Str, service: Service) -> ServiceView {
  latest = service.latest_deal()
  end = service.commitment_end(latest)
  ServiceView {
    id,
    label: service.label,
    kind: service.kind(),
    committed_through: if end > latest.start { date_of(end - 1) } else { none },
    deals: service.deals.map(deal => DealView {
      starts_on: date_of(deal.start),
      offer: deal.offer,
    }),
    suspensions: service.suspensions.map(suspension => SuspensionView {
      first_day: date_of(suspension.first),
      last_day: date_of(suspension.last),
    }),
  }
}
