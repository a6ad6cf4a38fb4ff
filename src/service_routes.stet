// The routes that show a household's services, and those with which agents record changes. Each
// member has one household, whose id is their own.
import error
import json { Json }
import server/http { Created, Reply, Request, Response, SignedIn }
import server/private_rows { Private }
import server/saved_state { Tx }
import server/verbs { Verbs }
import ./access { Agent }
import ./calendar { Day, SentDate, day_of }
import ./commitment { Suspension }
import ./offer { Name, Offer, PositiveCents }
import ./refusal { Refusal }
import ./saving
import ./service { Deal, Notice, PriceIncrease, Service }
import ./service_view
import ./state { State, database }
import ./switch { ServiceIds }

pub fn add_routes(edit router: http.Router<Text>) {
  router.read("GET /households/:household/services", list)
  router.write("POST /households/:household/services", create)
  router.write("DELETE /households/:household/services/:id", delete)
  router.write("POST /households/:household/services/:id/upgrades", upgrade)
  router.write("DELETE /households/:household/services/:id/upgrades/:on", remove_upgrade)
  router.write("POST /households/:household/services/:id/suspensions", suspend)
  router.write("DELETE /households/:household/services/:id/suspensions/:on", remove_suspension)
  router.write("POST /households/:household/services/:id/price-increases", raise_price)
  router.write("DELETE /households/:household/services/:id/price-increases/:on", remove_increase)
  router.write("POST /households/:household/services/:id/notice", give_notice)
  router.write("PUT /households/:household/services/:id/notice", move_notice)
  router.write("DELETE /households/:household/services/:id/notice", withdraw_notice)
  router.write("POST /households/:household/notice", give_switch_notice)
}

// ## Listing, adding and deleting services

fn list(caller: SignedIn<Text>, request: Request, household: Str) -> Response {
  (members, today) = (database.members(), day_of(Clock.now()))
  database.read(request, state => {
    home = access.household(state, access.viewer_for(caller, members, household))
    http.json_of(200, service_view.list_of(home.services, today))
  })
}

fn offer_on_sale(state: State, id: Str) -> Offer {
  state.offers.get(id) else fail error.conflict("that offer isn't on sale", code: "not_on_sale")
}

data NewService is Json { label: Name, offer: Text, starts_on: SentDate }

fn create(agent: Agent, request: Request, household: Str, new: NewService) -> Response {
  database.write(request, agent.staff, (state, tx) => {
    viewer = access.writer_for(tx, household)
    _ = error.found(tx.members.get(household))
    deal = Deal { start: new.starts_on.day_number(), offer: offer_on_sale(state, new.offer) }
    (id, service) = (tx.new_id(), Service(new.label, deal))
    state.services.insert(viewer.key(id), Private(household, service))
    Created(service_view.of(id, service, day_of(tx.now))).respond()
  })
}

// This is for a service that was recorded by mistake. One that the customer drops gets a notice.
fn delete(agent: Agent, request: Request, household: Str, id: Str) -> Response {
  database.write(request, agent.staff, (state, tx) => {
    viewer = access.writer_for(tx, household)
    _ = access.service(state, viewer, id)
    state.services.remove(viewer.key(id))
    http.empty(204)
  })
}

// ## Changing one service

// Changes one service, and replies with all of it.
fn record(
  edit state: State,
  tx: Tx,
  household: Str,
  id: Str,
  change: fn(edit Service) fails Refusal,
) -> Response {
  changed = saving.record_change(edit state, access.writer_for(tx, household), id, change)
  http.json_of(200, service_view.of(id, changed, day_of(tx.now)))
}

// ## Upgrades, suspensions and price increases

data NewUpgrade is Json { offer: Text, starts_on: SentDate }

fn upgrade(agent: Agent, request: Request, household: Str, id: Str, new: NewUpgrade) -> Response {
  database.write(request, agent.staff, (state, tx) => {
    _ = access.writer_for(tx, household)  // Its 403 comes before `not_on_sale`.
    deal = Deal { start: new.starts_on.day_number(), offer: offer_on_sale(state, new.offer) }
    record(edit state, tx, household, id, service => service.upgrade(deal))
  })
}

fn remove_upgrade(
  agent: Agent,
  request: Request,
  household: Str,
  id: Str,
  on: SentDate,
) -> Response {
  database.write(request, agent.staff, (state, tx) => {
    record(edit state, tx, household, id, service => service.remove_upgrade(on.day_number()))
  })
}

data NewSuspension is Json { first_day: SentDate, last_day: SentDate }

fn suspend(
  agent: Agent,
  request: Request,
  household: Str,
  id: Str,
  new: NewSuspension,
) -> Response {
  (first, last) = (new.first_day.day_number(), new.last_day.day_number())
  error.check(first <= last, "last_day can't be before first_day")
  database.write(request, agent.staff, (state, tx) => {
    record(edit state, tx, household, id, service => service.suspend(Suspension { first, last }))
  })
}

fn remove_suspension(
  agent: Agent,
  request: Request,
  household: Str,
  id: Str,
  on: SentDate,
) -> Response {
  database.write(request, agent.staff, (state, tx) => {
    record(edit state, tx, household, id, service => service.remove_suspension(on.day_number()))
  })
}

data NewIncrease is Json {
  monthly_cents: PositiveCents,
  effective_on: SentDate,
  announced_on: SentDate? = none,
  free_through: SentDate? = none,
}

const usual_window_days = 30

fn NewIncrease.completed(self, today: Day) -> PriceIncrease {
  announced = @announced_on?.day_number() else today
  effective = @effective_on.day_number()
  free_through = @free_through?.day_number() else (announced + usual_window_days)
  error.check(announced <= effective, "effective_on can't be before announced_on")
  error.check(announced <= free_through, "free_through can't be before announced_on")
  PriceIncrease { announced, effective, free_through, monthly_cents: @monthly_cents }
}

fn raise_price(
  agent: Agent,
  request: Request,
  household: Str,
  id: Str,
  new: NewIncrease,
) -> Response {
  database.write(request, agent.staff, (state, tx) => {
    today = day_of(tx.now)
    increase = new.completed(today)
    record(edit state, tx, household, id, service => service.raise_price(increase, today))
  })
}

fn remove_increase(
  agent: Agent,
  request: Request,
  household: Str,
  id: Str,
  on: SentDate,
) -> Response {
  database.write(request, agent.staff, (state, tx) => {
    record(edit state, tx, household, id, service => service.remove_increase(on.day_number()))
  })
}

// ## Notice

data NewNotice is Json { given_on: SentDate? = none, last_day: SentDate? = none }

fn give_notice(
  agent: Agent,
  request: Request,
  household: Str,
  id: Str,
  new: NewNotice,
) -> Response {
  database.write(request, agent.staff, (state, tx) => {
    today = day_of(tx.now)
    given = new.given_on?.day_number() else today
    record(edit state, tx, household, id, service => {
      last_day = new.last_day?.day_number() else service.earliest_last_day(given)
      service.give_notice(Notice { given, last_day }, today)
    })
  })
}

data NoticeMove is Json { last_day: SentDate }

fn move_notice(
  agent: Agent,
  request: Request,
  household: Str,
  id: Str,
  new: NoticeMove,
) -> Response {
  database.write(request, agent.staff, (state, tx) => {
    (last_day, today) = (new.last_day.day_number(), day_of(tx.now))
    record(edit state, tx, household, id, service => service.move_notice(last_day, today))
  })
}

fn withdraw_notice(agent: Agent, request: Request, household: Str, id: Str) -> Response {
  database.write(request, agent.staff, (state, tx) => {
    record(edit state, tx, household, id, service => service.withdraw_notice())
  })
}

data NewSwitchNotice is Json {
  services: ServiceIds,
  given_on: SentDate? = none,
  last_day: SentDate? = none,
}

// This is one change to the store, so all of its notices are saved or none is.
fn give_switch_notice(
  agent: Agent,
  request: Request,
  household: Str,
  new: NewSwitchNotice,
) -> Response {
  database.write(request, agent.staff, (state, tx) => {
    viewer = access.writer_for(tx, household)
    leaving = access.services(state, viewer, new.services)
    today = day_of(tx.now)
    given = new.given_on?.day_number() else today
    last_day = new.last_day?.day_number() else switch.earliest_last_day(leaving, given)
    notice = Notice { given, last_day }
    changed = saving.record_notices(edit state, viewer, leaving, notice, today) catch refused {
      return refused.refusal.reply_naming(refused.label)
    }

    http.json_of(200, service_view.list_of(changed, today))
  })
}
