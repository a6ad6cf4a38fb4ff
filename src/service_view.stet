// Services as replies show them.
import json { Json }
import time { Date }
import ./calendar { Day, date_of }
import ./commitment
import ./offer { Kind, Offer }
import ./service { Service }

data DealView { starts_on: Date, offer: Offer }
data SuspensionView { first_day: Date, last_day: Date }
data IncreaseView { announced_on: Date, effective_on: Date, free_through: Date, monthly_cents: Int }
data NoticeView { given_on: Date, given_before: List<Date>, last_day: Date, exit_fee_cents: Int }

pub data ServiceView {
  id: Text,
  label: Text,
  kind: Kind,
  committed_through: Date?,
  free_to_cancel_through: Date?,
  deals: List<DealView>,
  suspensions: List<SuspensionView>,
  price_increases: List<IncreaseView>,
  notice: NoticeView?,
}

pub ServiceView is Json { writes_null = true }

pub fn of(id: Str, service: Service, today: Day) -> ServiceView {
  // The customer is committed through the day on which they serve the last day of their term.
  spec signed = service.latest_deal()
  claim result.committed_through?.day_number() == service.committed_through()
  claim if signed.term_days() > 0 {
    result.committed_through is some(date)
      and commitment.served_in(service.suspensions, signed.start, date.day_number() + 1)
        == signed.term_days()
      and not commitment.is_suspended(service.suspensions, date.day_number())
  }

  claim result.free_to_cancel_through?.day_number() == service.free_through(today)
  claim result.notice?.exit_fee_cents == service.notice.map(notice => service.exit_fee(notice))

  spec end = service.commitment_end(signed)
  proof commitment.served_or_suspended(service.suspensions, signed.start, end)
  ServiceView {
    id,
    label: service.label,
    kind: service.kind(),
    committed_through: service.committed_through().map(day => date_of(day)),
    free_to_cancel_through: service.free_through(today).map(day => date_of(day)),
    deals: service.deals.map(deal => DealView {
      starts_on: date_of(deal.start),
      offer: deal.offer,
    }),
    suspensions: service.suspensions.map(suspension => SuspensionView {
      first_day: date_of(suspension.first),
      last_day: date_of(suspension.last),
    }),
    price_increases: service.increases.map(increase => IncreaseView {
      announced_on: date_of(increase.announced),
      effective_on: date_of(increase.effective),
      free_through: date_of(increase.free_through),
      monthly_cents: increase.monthly_cents,
    }),
    notice: service.notice.map(notice => NoticeView {
      given_on: date_of(notice.given),
      given_before: notice.given_before().map(day => date_of(day)),
      last_day: date_of(notice.last_day),
      exit_fee_cents: service.exit_fee(notice),
    }),
  }
}

pub data ServicesView { services: List<ServiceView> }

pub ServicesView is Json

pub fn list_of(services: [(Text, Service)], today: Day) -> ServicesView {
  ServicesView { services: services.map(((id, service)) => of(id, service, today)) }
}
