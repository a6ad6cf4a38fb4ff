# When My Deal Ends

An HTTP service that shows phone and broadband customers how their commitments and discounts change
their bills, and when leaving would cost least. Product staff define offers, agents record what
happens to each service, and customers see their coming bills and ask for quotes.

## Running it

    stet build
    ADMIN_NAME=boss ADMIN_PASSWORD='a long password' tmp/main

It listens on `HOST` (127.0.0.1) and `PORT` (8080), and keeps its data in the folder `DATA` (data).
The admin is added on the first start, so `ADMIN_PASSWORD` doesn't undo a later change of password.
Starting with a new name adds another admin, who can demote the first. Then, in another shell:

```sh
api() { curl -s "127.0.0.1:8080$2" -H "Authorization: Bearer $1" ${3:+--json "$3"}; }
field() { python3 -c 'import json, sys; print(json.load(sys.stdin)[sys.argv[1]])' "$1"; }

boss=$(curl -s 127.0.0.1:8080/login --json '{"name":"boss","password":"a long password"}' | field token)
ann=$(curl -s 127.0.0.1:8080/join --json '{"name":"ann","password":"her own password"}' | field token)
home=/households/$(api $ann /me | field id)

talk=$(api $boss /offers '{"name":"Talk","kind":"phone","monthly_cents":2000,
  "minimum_term_months":12,"notice_days":30,"exit_fee_per_month_cents":1500}' | field id)
fiber=$(api $boss /offers '{"name":"Fiber","kind":"broadband","monthly_cents":4000,
  "minimum_term_months":18,"notice_days":14,"exit_fee_per_month_cents":3800,"discounts":[
  {"name":"Welcome","monthly_cents":1000,"months":6},
  {"name":"Bundle","monthly_cents":500,"requires":{"kind":"phone"}}]}' | field id)

line=$(api $boss $home/services '{"label":"Mobile","offer":"'$talk'","starts_on":"2027-01-01"}' | field id)
net=$(api $boss $home/services '{"label":"Home","offer":"'$fiber'","starts_on":"2026-10-19"}' | field id)

api $ann "$home/bills?from=2027-04&months=2"             # the Welcome discount runs out
api $ann $home/services/$line/quotes | field cheapest    # includes the lost Bundle discount
```

Ann is offered both services elsewhere, for 45.00 a month and 20.00 to set up. She asks what
switching would cost, picks a last day, and has an agent give notice by its `give_notice_by`:

```sh
switch="$home/switch-quotes?services=$line,$net&new_monthly_cents=4500&new_setup_cents=2000"
api $ann "$switch" | field staying_costs_least
api $ann "$switch" | field cheapest                      # has a last_day and a give_notice_by

api $boss $home/notice '{"services":["'$line'","'$net'"],"last_day":"2028-04-18"}'
```

## Routes

Money is in whole cents, dates are like 2027-03-01, and a range includes both of its ends. A field
with `?` may be left out. A refusal looks like `{"error":"too_soon","message":"…"}`. A write that
repeats an `Idempotency-Key` header gets the first reply, or 409 `already_done` if that was over 1
MiB.

Whoever joins is a `customer`, with a household whose id is their own. An `admin` can make them an
`agent`, `product` staff or another admin, and can change anyone's role but their own. An admin may
also do all that agents and product staff can. Below, `H` stands for `/households/:household` and
`S` for `H/services/:id`.

| Route | Who | Takes |
|-|-|-|
| `POST /join`, `POST /login` | anyone | `name`, `password` |
| `POST /logout`, `GET /me` | members | |
| `PUT /me/password` | members | `old_password`, `new_password` |
| `GET /members` | agents | `name` |
| `PUT /members/:id/role` | admins | `role` |
| `GET /offers` | members | `limit?`, and `from?`, which is the last page's `next` |
| `POST /offers`, `DELETE /offers/:id` | product | an offer, as above |
| `GET H/services` | its customer, agents | |
| `GET H/bills` | its customer, agents | `from?` (this month), `months?` |
| `GET S/quotes` | its customer, agents | `months?` |
| `GET H/switch-quotes` | its customer, agents | `services` (ids, separated by commas), `new_monthly_cents?` (0), `new_setup_cents?` (0), `months?` |
| `POST H/services` | agents | `label`, `offer`, `starts_on` |
| `POST S/upgrades` | agents | `offer`, `starts_on` |
| `POST S/suspensions` | agents | `first_day`, `last_day` |
| `POST S/price-increases` | agents | `monthly_cents` (the rise), `effective_on`, `announced_on?` (today), `free_through?` (30 days after that) |
| `POST S/notice` | agents | `given_on?` (today), `last_day?` (the earliest allowed) |
| `PUT S/notice` | agents | `last_day` |
| `POST H/notice` | agents | `services` (a list of ids), `given_on?` (today), `last_day?` (the earliest that all allow) |

To undo a mistake, an agent sends `DELETE` to `S`, `S/notice`, `S/upgrades/:starts_on`,
`S/suspensions/:first_day` or `S/price-increases/:announced_on`.

Staff find a member by the name that they log in with, in upper or lower case. A name may be an
email address, but nobody checks that the address belongs to whoever joined with it.

**Changing a password** replies as `GET /me` does, with a new `token`. All of the member's earlier
tokens then get 401, and only the new password logs in. A wrong old password gets 403
`bad_password`, and a new one that joining would refuse gets 400. Neither changes anything. Wrong
guesses are slowed as a login's are. After ten, a member gets one try every 30 seconds, and the rest
get 429. Someone with a stolen token can use those tries up, and so hold off the change for as long
as they keep guessing. Nobody can change another member's password, and a forgotten one can't be
reset. The reply isn't kept for an `Idempotency-Key`, so if it's lost, log in with the new password.

Nobody can change their own household. An agent or an admin can read theirs, but every well-formed
write to it gets 403 `not_allowed`, so another agent or admin has to make the change.

**A price increase** belongs to the deal in force on the day that it's announced, and stays with it.
That puts two limits on upgrades:
- One that would start on or before the day that any recorded increase was announced gets 409
  `day_of_increase`. Start it after that day, or remove the increase first. If the increase was
  meant for the new deal, record it again after the upgrade.
- Removing one that an increase belongs to gets 409 `has_increase`. Remove the increase first.

**A discount** lasts for `months?` from the start of the deal, and applies while the household keeps
`requires?.count` (1 by default) other services of `requires.kind`.

**A bill** covers a calendar month, charged by the day. It has `lines` that add up to `total_cents`,
and dated `reasons` that add up to `change_cents`, its difference from the month before. Bills are
sent one at a time, so a long reply breaks off if the server stops partway.

**The quotes** are one for each possible last day, along with the `cheapest`, the
`first_without_exit_fee`, and `staying_cents` for keeping the service. Each holds if notice is given
by its `give_notice_by`. Its `total_cents` is the service's own `charges_cents`, its
`exit_fee_cents` and the other services' `discounts_lost_cents`, all counted from `costs_from` (the
start of this month) to `costs_through`. `staying_costs_least` is true just when no quote's total is
below `staying_cents`. Look at it first, since `cheapest` names a leaving date even then. Lost
discounts count only up to `costs_through`, even those with no end. These quotes leave out the cost
of any replacement, which favors leaving early.

**A switch** ends several services together, and pays another provider for them afterwards. It has
two limits: the services share one last day, and the replacement has one flat monthly price. Its
quotes are like a service's, without the `label`, and there's one for each last day that all of the
services allow. `staying_cents` is for keeping them all, and `discounts_lost` is what the others
lose with all of them gone. Each quote has two more fields:
- `services` has each one's id as `service`, with its own `give_notice_by`, `charges_cents` and
  `exit_fee_cents`, in the order asked. The quote has their sums, and their earliest deadline.
- `replacement_cents` is the setup charge, plus the monthly price from the day after the last day
  through `costs_through`. It's part of `total_cents`.

They get 409 `under_notice` if any of the services is, or `too_few_months` if no last day fits.

`POST H/notice` records an ordinary notice on each service, which can be withdrawn by itself, and
replies with those `services`. If any refuses, none is recorded. The reply is then the first such
service's refusal, with its label at the start of the message.

**Moving a notice.** `PUT S/notice` moves one service's last day, even if its notice was given in a
switch, and replies with the service. The recorded day or a later one needs no notice period. An
earlier one gets 409 `too_soon` unless notice given today could name it. `given_on` becomes today,
and the exit fee is worked out for the new last day, but a notice that was given or moved in a free
window stays free. A service with no notice gets 404, and once its last day has passed, any move
gets 409 `already_ended`.

Every notice that's shown has `given_before`, which lists the other days on which it was given or
moved, oldest first and once each. It leaves out `given_on`, and is `[]` if there are none. A window
on any of those days makes the notice free, so look at them before you withdraw one.

A later day that would raise the fee, by bringing in a booked upgrade, gets 409 `raises_fee`. Remove
the upgrade first. While notice stands, an upgrade that starts after its last day can be removed,
though `has_increase` still applies. Removing any other, or adding one, gets 409 `under_notice`.

Bills, a service's quotes and switch quotes refuse a query name that they don't take with 400
`unknown_name`, and give it as `field`. That comes ahead of any 404 or 409. Other routes ignore one.

Without `months`, bills and quotes run for two years, or until a month after the household's last
known change if that's later, up to 120 months. NOTES.md has the finer rules.

## What's proved, and what's only tested

src/owed.stet says in plain terms what a household owes. Bills and quotes are worked out in
different ways, and both are proved to match it.

**Proved:**
- *Free windows.* Notice given in a free window has no exit fee, whether in a quote, on the service
  as it's shown, or on any bill. The same goes for a notice that's moved in one. While such a notice
  stands, no move or other edit takes its window away, though withdrawing the notice does. A window
  that's recorded after a move still counts. Outside a window, the fee is in proportion to the days
  of the term that weren't served.
- *Suspensions.* A commitment lasts for its term plus exactly the days suspended before it ends.
  Removing a suspension leaves the others alone, and takes just its own days off the commitment.
  That's if it began within the term, and every suspension begins before the commitment's new end.
- *Commitments.* If a service has no notice, leaving on or after `committed_through`, or on any day
  if that's null, has no exit fee. Under notice, this holds only up to the recorded last day, since
  `committed_through` then leaves out any upgrade that's booked for later. If the latest deal that
  counts has a term, `committed_through` is that term's last day, after suspensions.
- *Quotes.* Each has the right charges and exit fee, lists what each other service would lose, and
  adds up. No loss is negative. Notice given on any day from today through `give_notice_by` is
  accepted. The household's bills for the quoted months then change by the quote's total less
  `staying_cents`, to the cent (src/promises.stet). That's if nothing else is recorded or moved, and
  the clock hasn't been set back past the announcement of a price increase.
- *Switches.* The same goes for a switch, counting the replacement along with the bills, so no lost
  discount is counted twice. Each service's fee is the one that it would have alone. Notice is
  accepted just when each of the services would accept it, and then all of them have it. Otherwise
  nothing is changed. That a crash can't save part of it is only tested.
- *Moves.* A move is refused only if there's no notice, its last day has passed, the new day is both
  earlier than that and too soon for notice given today, or it's later and would raise the exit fee.
  It's always refused then, and nothing in the service changes. After a move, the notice has today's
  date and the new last day. The service is billed through that day as if it had no notice, and for
  no day after it. Only that month's bill can have its exit fee, and no move adds a fee to a month
  that's over, or takes one from it.
- *Later last days.* Moving a last day later never raises the exit fee. Until the service has ended,
  such a move is refused only if an upgrade starts in the days that it adds. Removing an upgrade
  while notice stands changes neither the fee nor the service's rate on any day.
- *Dates.* There's a quote for every last day through `costs_through` that notice given today could
  name. In a switch, every service has to allow the day. Quotes are refused only if there's no such
  day, or a leaving service is already under notice. `cheapest` is the earliest of those that cost
  least, and `first_without_exit_fee` the earliest with no fee, if any.
- *Staying.* `staying_cents` is the leaving services' own charges if they're kept, and
  `staying_costs_least` is true just when no quote's total is below that. It says nothing of costs
  after `costs_through`.
- *Bills.* A bill's total is what's owed for the month, and is the sum of its lines. Its change is
  the difference from the month before. Discounts never take a service's rate below zero. The months
  that are picked for a projection have no gap.
- *Signed deals.* No route changes a service's first deal or the terms of an upgrade. Recording or
  removing a suspension, a price increase or a notice leaves the deals alone. An agent can still
  remove an upgrade or a whole service, and record another. Nothing recorded before an upgrade
  makes it cost more than its offer's price.
- *Price increases.* No edit to a service changes which deal was in force when a recorded increase
  was announced. Adding or removing an upgrade is refused only if it would change that, or break
  another rule here or in NOTES.md. That an increase is billed on that deal alone is only tested.
- *Access.* Only product staff and admins change offers, and only agents and admins change services.
  No account changes its own household's services, whatever its role, though an admin could make a
  second account that does. Only agents, admins and the household's own customer can read a saved
  service.

The proofs stop at the functions that the routes call, except those of signed deals and access,
which cover every route and trust the server library's sign-in and storage. They rely on the
standard library's calendar, and say nothing of a call that panics.

**Checked as it runs:** each bill's reasons add up to its change, and a household has at most 50
services.

**Only tested:**
- That a route finds all of a household's services, passes on the right services, prices, date and
  months, saves the changed service, and writes the answer as JSON, with a bill for each month.
- Which refusal a move or a switch gets, and which service a switch's message names.
- That bills and quotes refuse an unknown query name, in the same way for a made-up household.
- That a notice shows each day on which it was given or moved.
- That a move leaves the other services' notices alone.
- That src/owed.stet has the rules in NOTES.md. On random households, bills and quotes match a
  separate plain model.
- How a bill's total is split into lines, and each reason's cause, date and amount. Each service's
  share and each reason are compared with that model. The rest, and the wording, have examples.
- That `give_notice_by` is as late as it can be, and that a projection's default length takes in the
  last change.
- That an outsider learns nothing from a reply's status or body. Every GET, and every write with an
  id in its path, answers them the same for a real household or service as for a made-up or deleted
  one. That takes in a switch's `services`, and leaves out other query strings, headers and timing.
- That staff find a member by any name that they can log in with.
- All that's said above of changing a password.
- Who may give roles, that any role can be taken away, and that one admin is always left.
- That a write to a household by any other member than an agent or an admin gets 403, as does a
  well-formed one to the caller's own.
- Crashes, disk faults, retries and agents who act at once, in simulation. test/largest.py runs a
  household with the most services and records, and the longest names, through the built server. On
  an idle machine each reply takes under two seconds, though the script doesn't insist on that.
