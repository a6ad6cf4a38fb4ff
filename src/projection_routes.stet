// The routes that look ahead. A large household's replies are many megabytes, so they're encoded
// inside `database.read` or `request.compute`, which share the core. Outside those, they could pass
// the limit on CPU time.
import error
import format
import json
import url
import server/http { Later, Request, Response, SignedIn }
import server/verbs { Verbs }
import ./access
import ./bill
import ./calendar { SentMonth, day_of, month_of }
import ./comparison { Comparison }
import ./household { MonthCount }
import ./offer { Cents, Replacement }
import ./quote
import ./quote_view
import ./state { database }
import ./switch { ServiceIds, Switch }

pub fn add_routes(edit router: http.Router<Text>) {
  router.stream("GET /households/:household/bills", list_bills)
  router.read("GET /households/:household/services/:id/quotes", list_quotes)
  router.read("GET /households/:household/switch-quotes", list_switch_quotes)
}

// The library skips a name that T doesn't have, so a misspelled one would get its default. That's
// refused before the values are read, or a misspelled `services` would only be called missing.
fn read_strictly<T: http.Query + http.Input>(query: Later<T>, request: Request) -> T {
  names = format.names_of<T, http.InQuery>() catch _ { panic("a query is a record") }
  for param in url.parse_query(request.target().cut('?').1 else "") {
    if not names.has(param.name) {
      fail error.with_field(
        error.bad_request("isn't a known field", code: "unknown_name"),
        param.name,
      )
    }
  }

  query.read()
}

data WantedBills is http.Query { from: SentMonth? = none, months: MonthCount? = none }

// Bills are sent one at a time, since all of them together may not fit in a request's memory.
fn list_bills(
  caller: SignedIn<Text>,
  edit out: http.Stream,
  request: Request,
  household: Str,
  query: Later<WantedBills>,
) {
  wanted = read_strictly(query, request)
  (members, today) = (database.members(), day_of(Clock.now()))
  first = month_of(wanted.from?.first_day().day_number() else today)
  home = database.read(request, state => {
    access.household(state, access.viewer_for(caller, members, household))
  })

  out.send_with(http.json(200, ""), to => {
    to.add(`{"bills":[`)
    for at, month in home.months_from(first, wanted.months) {
      if at > 0 { to.add(",") }
      to.add(request.compute(() => json.encode(bill.for_month(home, month))))
    }

    to.add("]}")
  })
}

// Replies with the quotes for dropping the services in `ids`, in the form that `respond` gives
// them.
fn send_quotes(
  caller: SignedIn<Text>,
  request: Request,
  household: Str,
  ids: [Text],
  replacement: Replacement,
  count: MonthCount?,
  respond: fn(Switch, take Comparison) -> Response,
) -> Response {
  (members, today) = (database.members(), day_of(Clock.now()))
  database.read(request, state => {
    home = access.household(state, access.viewer_for(caller, members, household))
    months = home.months_from(month_of(today), count)
    switch = error.found(Switch.named(home, ids))
    found = quote.compare(switch, replacement, today, months) catch refusal {
      fail refusal.to_error()
    }

    respond(switch, found)
  })
}

data WantedQuotes is http.Query { months: MonthCount? = none }

// This is a switch of one service, with no replacement.
fn list_quotes(
  caller: SignedIn<Text>,
  request: Request,
  household: Str,
  id: Str,
  query: Later<WantedQuotes>,
) -> Response {
  wanted = read_strictly(query, request)
  send_quotes(
    caller,
    request,
    household,
    [copy id],
    Replacement {},
    wanted.months,
    (switch, found) => {
      http.json_of(200, quote_view.of(switch.leaving[0].1.label, found))
    },
  )
}

data WantedSwitch is http.Query {
  services: Text,
  new_monthly_cents: Cents = 0,
  new_setup_cents: Cents = 0,
  months: MonthCount? = none,
}

// The list is read as one in a body is, since only a reader gives the message of `ServiceIds`.
fn WantedSwitch.ids(self) -> ServiceIds {
  ids: List<Text> = if @services.is_empty() { [] } else { @services.split(',').map(id => copy id) }
  json.decode<ServiceIds>(json.encode(ids)) catch e {
    fail error.with_logged_field(error.bad_request(e.reason_as_sentence()), "services")
  }
}

fn list_switch_quotes(
  caller: SignedIn<Text>,
  request: Request,
  household: Str,
  query: Later<WantedSwitch>,
) -> Response {
  wanted = read_strictly(query, request)
  replacement = Replacement {
    monthly_cents: wanted.new_monthly_cents,
    setup_cents: wanted.new_setup_cents,
  }

  send_quotes(caller, request, household, wanted.ids(), replacement, wanted.months, (_, found) => {
    http.json_of(200, found)
  })
}
