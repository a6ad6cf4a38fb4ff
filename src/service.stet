// A phone line or a broadband connection, and all that has been recorded about it.
import server/store
import ./calendar { Day }
import ./commitment { Suspension }
import ./offer { Kind, Name, Offer }

// A deal has its own copy of the offer, so that it stays as it was signed.
pub data Deal { start: Day, offer: Offer }

// The length of the minimum term, before any suspension.
pub fn Deal.term_days(self) -> Size {
  calendar.months_after(@start, @offer.minimum_term_months) - @start
}

pub type Service {
  pub readonly label: Name,
  pub readonly deals: List<Deal>,
  pub readonly suspensions: List<Suspension> = [],
}
  claim @deals.size >= 1
  claim commitment.are_in_order(@suspensions)

pub Service is store.Row

pub fn Service.new(label: Name, first_deal: Deal) -> Service {
  Service { label, deals: [first_deal] }
}

pub fn Service.kind(self) -> Kind { @deals[0].offer.kind }

pub fn Service.start(self) -> Day { @deals[0].start }

// The first day on which a deal's commitment no longer applies.
pub fn Service.commitment_end(self, deal: Deal) -> Int {
  claim result
    == deal.start + deal.term_days() + commitment.suspended_in(@suspensions, deal.start, result)

  commitment.end_of(deal.start, deal.term_days(), @suspensions)
}
