# When My Deal Ends

This is an HTTP service for a company that sells phone lines and broadband. Each of a household's
services has its own minimum term, notice period and discounts, and some discounts depend on keeping
another service. That makes it hard for a customer to see why a bill changed, or when leaving would
cost least, and this service tells them both. Product staff define the offers, agents record what
happens to each service, and customers see their coming bills and ask for quotes.

## Running it

Build the server, and start it with a name and a password for its first admin:

    stet build
    ADMIN_NAME=boss ADMIN_PASSWORD='a long password' tmp/main

It listens on `HOST` (127.0.0.1) and `PORT` (8080), and keeps its data in the folder `DATA` (data).
The admin is added on the first start, so `ADMIN_PASSWORD` doesn't undo a later change of password.
Starting with a new name adds another admin, who can demote the first.

## An example

Run these commands in another shell, against a server that has no data yet. They need curl and
Python 3. Amounts are in cents. First Ann joins, and the admin sells her a phone line and broadband:

```sh
api() { curl -s "127.0.0.1:8080$2" -H "Authorization: Bearer $1" ${3:+--json} ${3:+"$3"}; }

# Prints fields of a reply, one on each line. A field is named like id or bills.0.month.
field() { python3 -c 'import json, sys
reply = json.load(sys.stdin)
for path in sys.argv[1:]:
    value = reply
    for key in path.split("."): value = value[int(key) if key.isdigit() else key]
    print(value if isinstance(value, str) else json.dumps(value))' "$@"; }

boss=$(curl -s 127.0.0.1:8080/login --json '{"name":"boss","password":"a long password"}' | field token)
ann=$(curl -s 127.0.0.1:8080/join --json '{"name":"ann","password":"her own password"}' | field token)
home=/households/$(api $ann /me | field id)

talk=$(api $boss /offers '{"name":"Talk","kind":"phone","monthly_cents":2000,
  "minimum_term_months":12,"notice_days":30,"exit_fee_per_month_cents":1500}' | field id)
fiber=$(api $boss /offers '{"name":"Fiber","kind":"broadband","monthly_cents":4000,
  "minimum_term_months":18,"notice_days":14,"exit_fee_per_month_cents":3800,"discounts":[
  {"name":"Welcome","monthly_cents":1000,"months":6},
  {"name":"Bundle","monthly_cents":500,"requires":{"kind":"phone"}}]}' | field id)

line=$(api $boss $home/services '{"label":"Mobile","offer":"'$talk'","starts_on":"2027-01-01"}' | field id)
net=$(api $boss $home/services '{"label":"Home","offer":"'$fiber'","starts_on":"2026-10-19"}' | field id)
```

**Why does her bill go up in April 2027?**

```sh
api $ann "$home/bills?from=2027-04&months=1" |
  field bills.0.total_cents bills.0.change_cents bills.0.reasons.0.explanation
```
```text
4900
400
From 2027-04-19, Home reaches the end of its Welcome discount. The next bill has the rest of this change.
```
That bill is 49.00, which is 4.00 more than March's, because a discount runs out partway through the
month. These figures are the same on whatever day you ask.

**When would dropping the phone line cost least?** A quote is for notice that's given from today,
and counts costs from the start of this month. So every date and amount from here on depends on
today's date, and so can the advice. These were printed on 2027-01-08.

```sh
api $ann $home/services/$line/quotes | field staying_cents staying_costs_least \
  cheapest.last_day cheapest.total_cents cheapest.exit_fee_cents cheapest.discounts_lost_cents
```
```text
48000
false
2027-12-30
30000
49
6016
```
Keeping the line for two years costs 480.00, and staying isn't her cheapest choice. Ending it on
2027-12-30 costs 300.00 in all. Besides the line's own bills, that includes an exit fee of 0.49, and
the 60.16 of Bundle discount that her broadband would lose.

**Should she move both services to another provider,** who asks 45.00 a month and 20.00 to set up?

```sh
switch="$home/switch-quotes?services=$line,$net&new_monthly_cents=4500&new_setup_cents=2000"
api $ann "$switch" | field staying_cents staying_costs_least \
  cheapest.last_day cheapest.total_cents cheapest.give_notice_by
```
```text
128400
false
2028-04-18
122000
2028-03-19
```
Keeping both costs 1,284.00. Switching after 2028-04-18 costs 1,220.00, counting the new provider's
bills, so she saves 64.00 if notice is given by 2028-03-19. She takes that quote, and the admin
gives notice for its last day:

```sh
last_day=$(api $ann "$switch" | field cheapest.last_day)
api $boss $home/notice '{"services":["'$line'","'$net'"],"last_day":"'$last_day'"}' |
  field services.0.notice services.1.notice
```
```text
{"given_on": "2027-01-08", "given_before": [], "last_day": "2028-04-18", "exit_fee_cents": 0}
{"given_on": "2027-01-08", "given_before": [], "last_day": "2028-04-18", "exit_fee_cents": 0}
```
Both services now end on that day, and neither has an exit fee.

## Routes

Money is in whole cents, dates are like 2027-03-01, and a range includes both of its ends. A field
with `?` may be left out, and its default is in parentheses. Send the `token` from joining or
logging in as `Authorization: Bearer`. Below, `H` stands for `/households/:household` and `S` for
`H/services/:id`.

| Route | Who | Takes |
|-|-|-|
| `GET /healthz` | anyone | |
| `POST /join`, `POST /login` | anyone | `name`, `password` |
| `POST /logout`, `GET /me` | members | |
| `PUT /me/password` | members | `old_password`, `new_password` |
| `GET /members` | agents | `name` |
| `PUT /members/:id/role` | admins | `role` |
| `GET /offers` | members | `limit?`, and `from?`, which is the last page's `next` |
| `POST /offers`, `DELETE /offers/:id` | product | an offer, as above |
| `GET H/services` | its customer, agents | |
| `GET H/bills` | its customer, agents | `from?` (this month), `months?` |
| `GET S/quotes` | its customer, agents | `months?` |
| `GET H/switch-quotes` | its customer, agents | `services` (ids, separated by commas), `new_monthly_cents?` (0), `new_setup_cents?` (0), `months?` |
| `POST H/services` | agents | `label`, `offer`, `starts_on` |
| `POST S/upgrades` | agents | `offer`, `starts_on` |
| `POST S/suspensions` | agents | `first_day`, `last_day` |
| `POST S/price-increases` | agents | `monthly_cents` (the rise), `effective_on`, `announced_on?` (today), `free_through?` (30 days after that) |
| `POST S/notice` | agents | `given_on?` (today), `last_day?` (the earliest allowed) |
| `PUT S/notice` | agents | `last_day` |
| `POST H/notice` | agents | `services` (a list of ids), `given_on?` (today), `last_day?` (the earliest that all allow) |

The sections below go by what you want to do. NOTES.md has the finer rules.

### Seeing the coming bills

A bill covers a calendar month, and is charged by the day. It has `lines` that add up to
`total_cents`, and dated `reasons` that add up to `change_cents`, which is its difference from the
month before. Bills are sent one at a time, so a long reply breaks off if the server stops partway.

Without `months`, bills and quotes run for two years, or until a month after the household's last
known change if that's later, up to 120 months. A change to any of its services counts.

### Finding the cheapest day to leave

A service's quotes are one for each possible last day, along with the `cheapest`, the
`first_without_exit_fee`, and `staying_cents` for keeping the service. Each holds if notice is given
by its `give_notice_by`. A service that's already under notice gets 409 `under_notice`, and if no
last day fits in the months, the reply is 409 `too_few_months`.

A quote's `total_cents` is the service's own `charges_cents`, its `exit_fee_cents` and the other
services' `discounts_lost_cents`. All of them are counted from `costs_from`, which is the start of
this month, to `costs_through`, even a lost discount that has no end. These quotes leave out the
cost of any replacement, which favors leaving early.

`staying_costs_least` is true just when no quote's total is below `staying_cents`. Look at it first,
since `cheapest` names a leaving date even then.

### Pricing a switch to another provider

A switch ends several services together, and pays another provider for them afterwards. It has two
limits: the services share one last day, and the replacement has one flat monthly price. Its quotes
are like a service's, without the `label`, and there's one for each last day that all of the
services allow. They get `under_notice` if any of the services is. `staying_cents` is for keeping
them all, and `discounts_lost` is what the others lose with all of them gone. Each quote has two
more fields:
- `services` has each one's id as `service`, with its own `give_notice_by`, `charges_cents` and
  `exit_fee_cents`, in the order asked. The quote has their sums, and their earliest deadline.
- `replacement_cents` is the setup charge, plus the monthly price from the day after the last day
  through `costs_through`. It's part of `total_cents`.

### Giving notice, and moving it

`POST S/notice` gives notice for one service. `POST H/notice` does it for a switch: it records an
ordinary notice on each service, which can be withdrawn by itself, and replies with those
`services`. If any of them refuses, none is recorded. The reply is then the first such service's
refusal, with its label at the start of the message.

`PUT S/notice` moves one service's last day, even if its notice was given in a switch, and replies
with the service. The recorded day or a later one needs no notice period. An earlier one gets 409
`too_soon` unless notice given today could name it. `given_on` becomes today, and the exit fee is
worked out for the new last day, but a notice that was given or moved in a free window stays free. A
service with no notice gets 404, and once its last day has passed, any move gets 409
`already_ended`.

A later day that would raise the fee, by bringing in a booked upgrade, gets 409 `raises_fee`. Remove
the upgrade first. While notice stands, an upgrade that starts after its last day can be removed,
though `has_increase`, below, still applies. Removing any other, or adding one, gets 409
`under_notice`.

Every notice that's shown has `given_before`, which lists the other days on which it was given or
moved, oldest first and once each. It leaves out `given_on`, and is `[]` if there are none. A window
on any of those days makes the notice free, even if it's recorded later. Withdrawing a notice gives
them all up, so look at them first.

### Defining offers, and recording changes

An offer has the fields that the example shows. A discount lasts for `months?` from the start of the
deal, and applies while the household keeps `requires?.count` (1) other services of `requires.kind`.
Offers are listed in the order that they were defined, 50 to a page unless `limit` says 1 to 200.

A price increase belongs to the deal in force on the day that it's announced, and stays with it.
That puts two limits on upgrades:
- One that would start on or before the day that any recorded increase was announced gets 409
  `day_of_increase`. Start it after that day, or remove the increase first. If the increase was
  meant for the new deal, record it again after the upgrade.
- Removing one that an increase belongs to gets 409 `has_increase`. Remove the increase first.

To undo a mistake, an agent sends `DELETE` to `S`, `S/notice`, `S/upgrades/:starts_on`,
`S/suspensions/:first_day` or `S/price-increases/:announced_on`.

### Managing accounts and roles

Whoever joins is a `customer`, with a household whose id is their own. An `admin` can make them an
`agent`, `product` staff or another admin, and can change anyone's role but their own. An admin may
also do all that agents and product staff can.

Nobody can change their own household. An agent or an admin can read theirs, but every well-formed
write to it gets 403 `not_allowed`, so another agent or admin has to make the change.

Staff find a member by the name that they log in with, in upper or lower case. A name may be an
email address, but nobody checks that the address belongs to whoever joined with it.

Logging out ends only the token that it's sent with. Changing a password ends all of the member's
tokens, which then get 401, and only the new password logs in. It replies as `GET /me` does, with a
new `token`. A wrong old password gets 403 `bad_password`, and a new one that joining would refuse
gets 400. Neither changes anything. Nobody can change another member's password, and a forgotten one
can't be reset.

Wrong guesses at the old password are slowed as a login's are. After ten, a member gets one try
every 30 seconds, and the rest get 429. Someone with a stolen token can use those tries up, and so
hold off the change for as long as they keep guessing.

### Handling refusals and retries

A refusal looks like `{"error":"too_soon","message":"…"}`. Bills, a service's quotes and switch
quotes refuse a query name that they don't take with 400 `unknown_name`, and give it as `field`.
That comes ahead of any 404 or 409. Other routes ignore one.

To retry a change to an offer, a household or a role safely, send it with an `Idempotency-Key`
header. If the change was saved, the same request with the same key gets the first reply for a day,
even if the change has since been undone. It gets 409 `already_done` instead if that reply was over
1 MiB. If the request was refused, nothing was kept, so a repeat runs again and may succeed. The
reply to a login or a password change is never kept. If you lose the reply to a password change, log
in with the new password.

`GET /healthz` needs no token, and gets 200 while the server is up.

## What's proved, and what's only tested

A proof covers every input, while a test covers the ones that it tries. `stet prove` runs the
proofs, and `stet test --scripts` runs the tests. The top of src/main.stet leads from each of the
main rules to its claim or its test.

### What's proved

src/owed.stet says in plain terms what a household owes. Bills and quotes are worked out in
different ways, and both are proved to match it.

- *Free windows.* Notice given in a free window has no exit fee, whether in a quote, on the service
  as it's shown, or on any bill. The same goes for a notice that's moved in one. While such a notice
  stands, no move or other edit takes its window away, though withdrawing the notice does. A window
  that's recorded after a move still counts. Outside a window, the fee is in proportion to the days
  of the term that weren't served.
- *Suspensions.* A commitment lasts for its term plus exactly the days suspended before it ends.
  Removing a suspension leaves the others alone, and takes just its own days off the commitment.
  That's if it began within the term, and every suspension begins before the commitment's new end.
- *Commitments.* If a service has no notice, leaving on or after `committed_through`, or on any day
  if that's null, has no exit fee. Under notice, this holds only up to the recorded last day, since
  `committed_through` then leaves out any upgrade that's booked for later. If the latest deal that
  counts has a term, `committed_through` is that term's last day, after suspensions.
- *Quotes.* Each has the right charges and exit fee, lists what each other service would lose, and
  adds up. No loss is negative. Notice given on any day from today through `give_notice_by` is
  accepted. The household's bills for the quoted months then change by the quote's total less
  `staying_cents`, to the cent (src/promises.stet). That's if nothing else is recorded or moved, and
  the clock hasn't been set back past the announcement of a price increase.
- *Switches.* The same goes for a switch, counting the replacement along with the bills, so no lost
  discount is counted twice. Each service's fee is the one that it would have alone. Notice is
  accepted just when each of the services would accept it, and then all of them have it. Otherwise
  nothing is changed. That a crash can't save part of it is only tested.
- *Moves.* A move is refused only if there's no notice, its last day has passed, the new day is both
  earlier than that and too soon for notice given today, or it's later and would raise the exit fee.
  It's always refused then, and nothing in the service changes. After a move, the notice has today's
  date and the new last day. The service is billed through that day as if it had no notice, and for
  no day after it. Only that month's bill can have its exit fee, and no move adds a fee to a month
  that's over, or takes one from it.
- *Later last days.* Moving a last day later never raises the exit fee. Until the service has ended,
  such a move is refused only if an upgrade starts in the days that it adds. Removing an upgrade
  while notice stands changes neither the fee nor the service's rate on any day.
- *Dates.* There's a quote for every last day through `costs_through` that notice given today could
  name. In a switch, every service has to allow the day. Quotes are refused only if there's no such
  day, or a leaving service is already under notice. `cheapest` is the earliest of those that cost
  least, and `first_without_exit_fee` the earliest with no fee, if any.
- *Staying.* `staying_cents` is the leaving services' own charges if they're kept, and
  `staying_costs_least` is true just when no quote's total is below that. It says nothing of costs
  after `costs_through`.
- *Bills.* A bill's total is what's owed for the month, and is the sum of its lines. Its change is
  the difference from the month before. Discounts never take a service's rate below zero. The months
  that are picked for a projection have no gap.
- *Signed deals.* No route changes a service's first deal or the terms of an upgrade. Recording or
  removing a suspension, a price increase or a notice leaves the deals alone. An agent can still
  remove an upgrade or a whole service, and record another. Nothing recorded before an upgrade
  makes it cost more than its offer's price.
- *Price increases.* No edit to a service changes which deal was in force when a recorded increase
  was announced. Adding or removing an upgrade is refused only if it would change that, or break
  another rule here or in NOTES.md. That an increase is billed on that deal alone is only tested.
- *Access.* Only product staff and admins change offers, and only agents and admins change services.
  No account changes its own household's services, whatever its role, though an admin could make a
  second account that does. Only agents, admins and the household's own customer can read a saved
  service.

The proofs stop at the functions that the routes call, except those of signed deals and access,
which cover every route and trust the server library's sign-in and storage. They rely on the
standard library's calendar, and say nothing of a call that panics.

### What's checked as it runs

The server checks that each bill's reasons add up to its change, and that a household has at most 50
services.

### What's only tested

- A route finds all of a household's services, passes on the right services, prices, date and
  months, saves the changed service, and writes the answer as JSON, with a bill for each month.
- A move or a switch gets the right refusal, and a switch's message names the right service.
- Bills and quotes refuse an unknown query name, in the same way for a made-up household.
- A notice shows each day on which it was given or moved.
- A move leaves the other services' notices alone.
- src/owed.stet has the rules given here and in NOTES.md. On random households, bills and quotes
  match a separate plain model.
- A bill's total is split into the right lines, and each reason has the right cause, date and
  amount. Each service's share and each reason are compared with that model. The rest, and the
  wording, have examples.
- `give_notice_by` is as late as it can be, and a projection's default length takes in the last
  change.
- An outsider learns nothing from a reply's status or body. Every GET, and every write with an id in
  its path, answers them the same for a real household or service as for a made-up or deleted one.
  That takes in a switch's `services`, and leaves out other query strings, headers and timing.
- Staff find a member by any name that they can log in with.
- Logging out, changing a password and paging through the offers work as described above.
- Only an admin gives roles, any role can be taken away, and one admin is always left.
- A write to a household by any other member than an agent or an admin gets 403, as does a
  well-formed one to the caller's own.
- In simulation, saved changes survive crashes and disk faults, a retry isn't saved twice, and
  agents who act at once don't break these rules.
- The built server handles a household with the most services and records, and the longest names
  (test/largest.py). On an idle machine each reply takes under two seconds, though the script
  doesn't insist on that.
