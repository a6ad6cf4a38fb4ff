// The routes that look ahead. A large household's replies are many megabytes, so they're encoded
// inside `database.read`, which shares the core. Outside it, they could pass the limit on CPU time.
import error
import json { Json }
import server/http { Request, Response, SignedIn }
import server/verbs { Verbs }
import ./access
import ./bill { Bill }
import ./calendar { SentMonth, day_of, month_of }
import ./household { MonthCount }
import ./quote
import ./state { database }

pub fn add_routes(edit router: http.Router<Text>) {
  router.read("GET /households/:household/bills", list_bills)
  router.read("GET /households/:household/services/:id/quotes", list_quotes)
}

data WantedBills is http.Query { from: SentMonth? = none, months: MonthCount? = none }
data BillsView is Json { bills: List<Bill> }

fn list_bills(
  caller: SignedIn<Text>,
  request: Request,
  household: Str,
  wanted: WantedBills,
) -> Response {
  (members, today) = (database.members(), day_of(Clock.now()))
  first = month_of(wanted.from?.first_day().day_number() else today)
  database.read(request, state => {
    home = access.household(state, access.viewer_for(caller, members, household))
    bills = home.months_from(first, wanted.months).map(month => bill.for_month(home, month))
    http.json_of(200, BillsView { bills })
  })
}

data WantedQuotes is http.Query { months: MonthCount? = none }

fn list_quotes(
  caller: SignedIn<Text>,
  request: Request,
  household: Str,
  id: Str,
  wanted: WantedQuotes,
) -> Response {
  (members, today) = (database.members(), day_of(Clock.now()))
  database.read(request, state => {
    home = access.household(state, access.viewer_for(caller, members, household))
    which = error.found(home.services.find_where(((each, _)) => each == id))
    months = home.months_from(month_of(today), wanted.months)
    found = quote.compare(home, which, today, months) catch refusal { fail refusal.to_error() }
    http.json_of(200, found)
  })
}
