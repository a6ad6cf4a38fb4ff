// The routes that look ahead.
import json { Json }
import server/http { Request, SignedIn }
import server/verbs { Verbs }
import ./access
import ./bill { Bill }
import ./calendar { SentMonth, day_of, month_of }
import ./household { MonthCount }
import ./quote { Comparison }
import ./state { database }

pub fn add_routes(edit router: http.Router<Text>) {
  router.read("GET /households/:household/bills", list_bills)
  router.read("GET /households/:household/services/:id/quotes", list_quotes)
}

data WantedBills is http.Query { from: SentMonth? = none, months: MonthCount? = none }
data BillsView is Json { bills: List<Bill> }

fn list_bills(
  caller: SignedIn<Text>,
  request: Request,
  household: Str,
  wanted: WantedBills,
) -> BillsView {
  (members, today) = (database.members(), day_of(Clock.now()))
  first = month_of(wanted.from?.first_day().day_number() else today)
  database.read(request, state => {
    home = access.household(state, access.viewer_for(caller, members, household))
    BillsView {
      bills: home.months_from(first, wanted.months).map(month => bill.for_month(home, month)),
    }
  })
}

data WantedQuotes is http.Query { months: MonthCount? = none }

fn list_quotes(
  caller: SignedIn<Text>,
  request: Request,
  household: Str,
  id: Str,
  wanted: WantedQuotes,
) -> Comparison {
  (members, today) = (database.members(), day_of(Clock.now()))
  database.read(request, state => {
    viewer = access.viewer_for(caller, members, household)
    (home, leaving) = (access.household(state, viewer), access.service(state, viewer, id))
    months = home.months_from(month_of(today), wanted.months)
    quote.compare(home, id, leaving, today, months) catch refusal { fail refusal.to_error() }
  })
}
