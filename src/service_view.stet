// A service as replies show it.
import json { Json }
import time { Date }
import ./calendar { date_of }
import ./offer { Kind, Offer }
import ./service { Deal, Service }

data DealView { starts_on: Date, committed_through: Date?, offer: Offer }

pub data ServiceView { id: Text, label: Text, kind: Kind, deals: List<DealView> }
pub ServiceView is Json { writes_null = true }

pub fn of(id: Str, service: Service) -> ServiceView {
  ServiceView {
    id,
    label: service.label,
    kind: service.kind(),
    deals: service.deals.map(deal => deal_view(service, deal)),
  }
}

fn deal_view(service: Service, deal: Deal) -> DealView {
  end = service.commitment_end(deal)
  DealView {
    starts_on: date_of(deal.start),
    committed_through: if end > deal.start { date_of(end - 1) } else { none },
    offer: deal.offer,
  }
}
