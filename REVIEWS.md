# Reviews

## 2027-01-08, at c7931f3: one bug

This review looked where the one below didn't.

### Bug: staff can't find anyone who joined with an email address as their name
**Input.** Send `POST /join` with `{"name":"ann@example.com","password":"her own password"}`. It gets
200, she can log in, and `GET /me` shows that name. Then, as the admin, send
`GET /members?name=ann%40example.com`.

**The right answer** is 200 with her id, name and role, as for a member called `ann`. README.md lets
anyone join, says nothing against such a name, and has staff look members up by `name`. That's the
only route by which they can learn someone's id, which every household route and every change of
role needs. If such names aren't wanted, it's the join that should be refused.

**What it did.** It replied 404 `not_found`, just as for a name that nobody has, while joining with
that name again got 409 `taken`. It still does after she's given a service or a role, and after a
restart. So when she rings, an agent is told that she doesn't exist, and can't give or move her
notice unless she logs in and reads out her id, or someone kept it. Likewise an admin can't look up
an agent called `sam@example.com` to take their role away, though that agent can read every household.

`a@b` and `Ann.Lee@Example.com` fail too. `@ann`, `a+b`, `ann lee` and `José` are found, and so is an
admin whose address came from `ADMIN_NAME`.

### What else was tried
All of it went through the built server, except the changes of date, which were simulated.
- 250 random households, many with several changes on one day. About 32,000 bill lines matched a
  model written for this review in name and days, and to within a cent. About 4,000 reasons had the
  right sign, where their cause fixes one, and the right prices and discounts in their wording. No
  bill changed after a projection's default length.
- Days passing while a free notice stands: the window closing, a new month, a restart, a move on the
  last day and one after it. The notice stayed free.
- Data saved by three earlier builds (70327db, 93cfa4d and 1d395a8), opened by this one. Sessions,
  records and bill totals were kept, and old free notices stayed free when moved.
- A disk that refuses writes: a move got 507, the notice was kept, and a retry after a restart
  worked. A data folder reached through a link worked too.
- 100 stalled readers of 38 MB of bills. Nobody else was held up, and one that read on after 35
  seconds got the bills as they were before an agent's changes.
- Other spellings of one's own id, misspelled fields inside a discount, repeated query names, one
  idempotency key on two routes, withdrawing an offer between pages, and the README's example.

### For the owner to decide
Each was seen, and the project's own rules allow it or leave it open. Today and Fiber are as in the
review below.

1. **Cancelling before a service starts costs nearly the whole term's fee.** Fiber is booked for
   2027-03-01, and notice given today costs 599.17. Only deleting the service, which is meant for
   mistakes, avoids that. Should there be a way to cancel an order?
2. **A suspension can put a fee on a notice that had none.** On Fiber since 2026-04-01, notice for
   2028-03-31 is free. Suspending June through August 2027 then makes it cost 75.51, since the term
   moves and the last day doesn't. Should the agent be warned, or the last day move too?
3. **An unrelated line can reverse the advice to stay.** For that Fiber, switch quotes with 50.00 a
   month and 100.00 to set up say that staying costs least. Once a phone with no discounts is given
   notice for 2030-06-30, they say that leaving saves 45.00, since the default cut-off moves from
   2028-12-31 to 2030-08-31. Should it depend only on the services that the switch affects?
4. **A free window can be kept open for good.** Notice given in a window in June 2026, for
   2999-12-31, was moved today to 2027-02-07 with no fee. Should a free notice have a latest day?
5. **A password can't be changed or reset.** A household belongs to one account, so a customer who
   forgets theirs can't see it again, and one whose password leaks can't shut anyone out.

## 2027-01-08, at 662d6db: no bug found

### What was tried
All of it went through the built server.
- 600 random households, with upgrades, suspensions, increases, notices, moves and removals, against
  a model written for this review. Every exit fee, each service's monthly charge and the sum of its
  reasons matched. So did about 2,200 moves and their refusals, and 1,876 switch quotes with their
  deadlines.
- Strangers, product staff, an agent's own household, a demoted admin after a restart, repeated
  idempotency keys, odd bodies and query strings, and dates in 1970 and 2999.
- Agents who move, withdraw and give one notice at once, 70 new services racing for 48 places, and
  five kills in the middle of moves. No acknowledged move was lost, and no fee was billed twice.
- The largest household, with four-byte characters in every name. With ten large reads at once, the
  slowest took 1.6 seconds, and another customer wasn't held up.
- A second server on the same data is refused, and so is a journal that's cut short after a clean
  stop. If it's cut after a kill, the store takes that for a torn write, logs it and starts.

Not tried: a real change of date while a notice stands. Backdated records stood in for that.

### For the owner to decide
Each was seen, and could hurt someone. None is counted as a bug, since the project's own rules allow
it or leave it open. The worst is first. Today is 2027-01-08, and Fiber is 55.00 a month, with a
term of 24 months, 30 days' notice and an exit fee of 25.00 a month.

1. **Moving a last day by a week can bring a large fee, with no warning.** A service with no term
   has an upgrade to Fiber booked for 2027-02-01. Notice given on 2026-12-20 for 2027-01-28 shows a
   fee of 0 and a `committed_through` of null. Moved to 2027-02-04, its fee is 596.71. Nobody could
   have asked first, since quotes get `under_notice`. Moving it back gets `too_soon`, and removing
   the upgrade gets `under_notice`, so the only way out is to withdraw the notice and backdate
   another. Should a move leave such an upgrade out, be refused, or be quoted first?
2. **A move hides the date that made a notice free, and withdrawing it forgets that date.** A window
   runs from 2026-11-20 through 2026-12-20, on Fiber since 2026-04-01. Notice given on 2026-12-15 is
   moved today, and stays free, but replies show only 2027-01-08. If it's withdrawn, as it has to be
   to correct an upgrade, notice given again with the date that was shown costs 343.09. Should
   replies show the earlier dates?
3. **Only a customer who rings gets a window that opens after their notice.** Notice on that Fiber,
   given on 2026-12-15 for 2027-01-14, costs 362.79, and still does once an increase is announced
   today. A move to the very same day makes it 0. If the increase was a mistake, removing it then
   gets `relied_on`. So does removing one whose window saved nothing, as on a deal with no term.
4. **A misspelled price is taken as a free replacement.** For that Fiber, switch quotes with
   `new_monthly_cents=9000` say to stay. With `new_monthly=9000` they get 200, and say that leaving
   saves 908.16. Unknown fields in a body get 400. Should those in a query string?
5. **Withdrawing a notice brings back a service that ended long ago.** One that ended on 2026-07-01
   loses its exit fee, and is billed 55.00 for every month since, though a move would get
   `already_ended`. Is that wanted for undoing mistakes, however old?
6. **A rise that's meant for a deal that hasn't started is never billed.** With an upgrade booked for
   2027-02-01, a rise announced today for 2027-04-01 is on no bill. Yet its window frees the
   customer from the upgrade's whole term. For a service that hasn't started it's refused, so that
   customer gets no window.
7. **An admin can still change their own household, through a second account.** They join under
   another name, make that account an agent, and can then delete their own service with it. Rule 10
   holds for accounts, and not for people.
