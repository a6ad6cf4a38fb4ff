// A phone line or a broadband connection, and all that has been recorded about it. The rules of
// notice are in notice.stet.
part notice

import server/store
import ./calendar { Day, Month }
import ./commitment { Suspension }
import ./offer { Kind, Name, Offer, PositiveCents }
import ./owed
import ./refusal { Refusal }

// How many records of each kind a service can have.
const max_records = 100

pub type Service {
  pub readonly label: Name,
  pub readonly deals: List<Deal>,  // the first deal, and then each upgrade
  pub readonly suspensions: List<Suspension> = [],
  pub readonly increases: List<PriceIncrease> = [],
  pub readonly notice: Notice? = none,
}
  claim @deals.size >= 1
  // allow(slow-guard): `max_records` limits the deals.
  claim every j in 0..@deals.size {
    every i in 0..j { @deals[i].start < @deals[j].start }
  }
  claim commitment.are_in_order(@suspensions)

  claim every method { deals_are_as_signed(old @deals, @deals) }

  // Recording or removing one kind of thing leaves the other kinds alone.
  claim every method except [upgrade, remove_upgrade] { @deals == old @deals }
  claim every method except [suspend, remove_suspension] { @suspensions == old @suspensions }
  claim every method except [raise_price, remove_increase] { @increases == old @increases }
  claim every method except [give_notice, move_notice, withdraw_notice] { @notice == old @notice }

  // An increase belongs to the deal in force on the day that it's announced, and stays with it.
  claim every method {
    every increase in old @increases {
      owed.deal_in_force(self, increase.announced)
        == owed.deal_in_force(old self, increase.announced)
    }
  }

  // Nothing that's recorded, moved or removed later takes a free window from a notice that was
  // given in it.
  claim every method except [withdraw_notice] {
    if (old self).has_free_notice() { @has_free_notice() }
  }

pub Service is store.Row

pub fn Service.new(label: Name, first_deal: Deal) -> Service {
  Service { label, deals: [first_deal] }
}

pub fn Service.kind(self) -> Kind { @deals[0].offer.kind }

pub fn Service.start(self) -> Day { @deals[0].start }

pub fn Service.runs_on(self, day: Day) -> Bool {
  @start() <= day and not (@notice is some(notice) and notice.last_day < day)
}

// ## Deals and upgrades

// A deal has its own copy of the offer, so that it stays as it was signed.
pub data Deal { start: Day, offer: Offer }

pub fn Deal.has_term(self) -> Bool { @offer.minimum_term_months > 0 }

// The length of the minimum term, before any suspension.
pub fn Deal.term_days(self) -> Size {
  claim @start + result == calendar.months_later(@start, @offer.minimum_term_months)
  claim if @has_term() { result >= 28 } else { result == 0 }

  calendar.months_after(@start, @offer.minimum_term_months) - @start
}

// Upgrades may come and go, but the first deal stays, and no deal gets other terms.
pub fn deals_are_as_signed(signed: [Deal], deals: [Deal]) -> Bool {
  deals.first() == signed.first()
    and deals.all(now => signed.all(was => now.start != was.start or now == was))
}

fn Service.upgrades(self) -> [Deal] { @deals[1..] }

// Before the service starts, this is its first deal.
pub fn Service.deal_index_on(self, day: Day) -> Size {
  claim result < @deals.size and (result == 0 or @deals[result].start <= day)
  claim every deal in @deals { deal.start <= @deals[result].start or deal.start > day }

  @deals.find_last_where(deal => deal.start <= day) else 0
}

pub fn Service.deal_on(self, day: Day) -> read Deal { @deals[@deal_index_on(day)] }

// An upgrade that would start after the service has ended doesn't count.
pub fn Service.latest_deal(self) -> read Deal {
  claim result == @deal_on(@notice?.last_day else @deals[@deals.size - 1].start)

  if @notice is some(notice) { @deal_on(notice.last_day) } else { @deals[@deals.size - 1] }
}

// The new deal replaces the old one's price, discounts and commitment.
pub fn Service.upgrade(edit self, deal: Deal) {
  claim @deals == if succeeds { old @deals + [deal] } else { old @deals }
  claim succeeds
    == (@notice is none
      and deal.offer.kind == @deals[0].offer.kind
      and (old @deals).size <= 100
      and (old @deals).all(earlier => earlier.start < deal.start)
      and @increases.all(increase => increase.announced < deal.start))

  if @notice is not none { fail Refusal.under_notice }
  if deal.offer.kind != @kind() { fail Refusal.wrong_kind }
  if deal.start <= @latest_deal().start { fail Refusal.out_of_order }

  // On the very day of an announcement, even a full service gets `day_of_increase`.
  is_full = @upgrades().size >= max_records
  if is_full and not @has_announcement_on(deal.start) { fail Refusal.too_many }

  // The new deal would take over any increase that was announced on or after its first day.
  if @increases.any(each => each.announced >= deal.start) { fail Refusal.day_of_increase }
  @deals.push(deal)
}

// Under notice, only an upgrade that would start after the last day can go.
pub fn Service.remove_upgrade(edit self, start: Day) {
  claim @deals[0] == (old @deals)[0]
  claim @deals
    == if succeeds { (old @deals).filter(deal => deal.start != start) } else { old @deals }
  claim succeeds
    == ((@notice is none or @notice is some(notice) and notice.last_day < start)
      and (old @deals)[1..].any(deal => deal.start == start)
      and @increases.all(each => owed.deal_in_force(old self, each.announced).start != start))

  at = @upgrades().find_where(deal => deal.start == start) else fail Refusal.not_recorded
  if @notice is some(notice) and start <= notice.last_day { fail Refusal.under_notice }
  if @increases.any(each => @deal_on(each.announced).start == start) { fail Refusal.has_increase }

  _ = @deals.remove(at + 1)
}

// ## Commitments and suspensions

// The first day on which a deal's commitment no longer applies.
pub fn Service.commitment_end(self, deal: Deal) -> Int {
  claim result
    == deal.start + deal.term_days() + commitment.suspended_in(@suspensions, deal.start, result)

  commitment.end_of(deal.start, deal.term_days(), @suspensions)
}

// The last day of the latest term. An upgrade that has no term only frees the customer once it has
// started, so if one cuts that term short, this is the upgrade's first day.
pub fn Service.committed_through(self) -> Day? {
  spec signed = @latest_deal()
  claim (result is none)
    == every deal in @deals { deal.start > signed.start or not deal.has_term() }
  claim if signed.has_term() { result == @commitment_end(signed) - 1 }

  // Otherwise too, leaving a day sooner would leave some of a term unserved.
  claim if not signed.has_term() and result is some(last) {
    last < @commitment_end(@deal_on(last - 1))
  }

  latest = @deal_index_on(@latest_deal().start)
  at = try @deals[..latest + 1].find_last_where(deal => deal.has_term())
  last_of_term = @commitment_end(@deals[at]) - 1
  if at == latest { last_of_term } else { min(last_of_term, @deals[at + 1].start) }
}

pub fn Service.is_suspended_on(self, day: Day) -> Bool {
  @suspensions.any(suspension => suspension.first <= day <= suspension.last)
}

// Suspensions may follow each other with no day between them.
pub fn Service.last_unsuspended_before(self, day: Day) -> Day {
  var last = day - 1
  for suspension in reverse @suspensions {
    if suspension.first <= last <= suspension.last { last = suspension.first - 1 }
  }

  last
}

pub fn Service.suspend(edit self, new: Suspension) {
  claim if succeeds { is_permutation(@suspensions, old @suspensions + [new]) }
  claim if fails { @suspensions == old @suspensions }
  claim succeeds
    == ((old self).runs_on(new.first)
      and (old @suspensions).size < 100
      and every other in old @suspensions { other.last < new.first or new.last < other.first })

  if not @runs_on(new.first) { fail Refusal.not_running }
  if @suspensions.any(other => other.first <= new.last and new.first <= other.last) {
    fail Refusal.already_suspended
  }

  if @suspensions.size >= max_records { fail Refusal.too_many }
  at = @suspensions.find_where(other => other.first > new.last) else @suspensions.size
  @suspensions.insert(at, new)
}

pub fn Service.remove_suspension(edit self, first: Day) {
  claim succeeds == (old @suspensions).any(other => other.first == first)
  claim @suspensions == (old @suspensions).filter(other => other.first != first)

  at = @suspensions.find_where(other => other.first == first) else fail Refusal.not_recorded
  _ = @suspensions.remove(at)
}

// ## Price increases

// Its free cancellation window is from `announced` through `free_through`.
pub data PriceIncrease {
  announced: Day,
  effective: Day,
  free_through: Day,
  monthly_cents: PositiveCents,
} where announced <= effective, announced <= free_through

fn Service.has_announcement_on(self, day: Day) -> Bool {
  @increases.any(increase => increase.announced == day)
}

// `raise_price` sees to this, unless the clock is set back.
pub spec fn Service.has_no_announcement_after(self, today: Int) -> Bool {
  every increase in @increases { increase.announced <= today }
}

pub fn Service.raise_price(edit self, new: PriceIncrease, today: Day) {
  claim @increases == if succeeds { old @increases + [new] } else { old @increases }
  claim if succeeds { new.announced <= today }

  if new.announced > today { fail Refusal.in_the_future }
  if not @runs_on(new.announced) { fail Refusal.not_running }
  if @has_announcement_on(new.announced) { fail Refusal.already_announced }

  if @increases.size >= max_records { fail Refusal.too_many }
  @increases.push(new)
}

pub fn Service.remove_increase(edit self, announced: Day) {
  claim if fails { @increases == old @increases }
  claim if succeeds {
    any at, removed in old @increases {
      removed.announced == announced and @increases == (old @increases).without(at)
    }
  }

  at = @increases.find_where(other => other.announced == announced) else fail Refusal.not_recorded
  var remaining = copy @increases
  _ = remaining.remove(at)
  if @notice is some(notice)
      and notice.was_given_during(@increases[at])
      and not remaining.any(other => notice.was_given_during(other)) {
    fail Refusal.relied_on
  }

  @increases = remaining
}
