# Reviews

## 2027-01-08, at 662d6db: no bug found

### What was tried
All of it went through the built server.
- 600 random households, with upgrades, suspensions, increases, notices, moves and removals, against
  a model written for this review. Every exit fee, each service's monthly charge and the sum of its
  reasons matched. So did about 2,200 moves and their refusals, and 1,876 switch quotes with their
  deadlines.
- Strangers, product staff, an agent's own household, a demoted admin after a restart, repeated
  idempotency keys, odd bodies and query strings, and dates in 1970 and 2999.
- Agents who move, withdraw and give one notice at once, 70 new services racing for 48 places, and
  five kills in the middle of moves. No acknowledged move was lost, and no fee was billed twice.
- The largest household, with four-byte characters in every name. With ten large reads at once, the
  slowest took 1.6 seconds, and another customer wasn't held up.
- A second server on the same data is refused, and so is a journal that's cut short after a clean
  stop. If it's cut after a kill, the store takes that for a torn write, logs it and starts.

Not tried: a real change of date while a notice stands. Backdated records stood in for that.

### For the owner to decide
Each was seen, and could hurt someone. None is counted as a bug, since the project's own rules allow
it or leave it open. The worst is first. Today is 2027-01-08, and Fiber is 55.00 a month, with a
term of 24 months, 30 days' notice and an exit fee of 25.00 a month.

1. **Moving a last day by a week can bring a large fee, with no warning.** A service with no term
   has an upgrade to Fiber booked for 2027-02-01. Notice given on 2026-12-20 for 2027-01-28 shows a
   fee of 0 and a `committed_through` of null. Moved to 2027-02-04, its fee is 596.71. Nobody could
   have asked first, since quotes get `under_notice`. Moving it back gets `too_soon`, and removing
   the upgrade gets `under_notice`, so the only way out is to withdraw the notice and backdate
   another. Should a move leave such an upgrade out, be refused, or be quoted first?
2. **A move hides the date that made a notice free, and withdrawing it forgets that date.** A window
   runs from 2026-11-20 through 2026-12-20, on Fiber since 2026-04-01. Notice given on 2026-12-15 is
   moved today, and stays free, but replies show only 2027-01-08. If it's withdrawn, as it has to be
   to correct an upgrade, notice given again with the date that was shown costs 343.09. Should
   replies show the earlier dates?
3. **Only a customer who rings gets a window that opens after their notice.** Notice on that Fiber,
   given on 2026-12-15 for 2027-01-14, costs 362.79, and still does once an increase is announced
   today. A move to the very same day makes it 0. If the increase was a mistake, removing it then
   gets `relied_on`. So does removing one whose window saved nothing, as on a deal with no term.
4. **A misspelled price is taken as a free replacement.** For that Fiber, switch quotes with
   `new_monthly_cents=9000` say to stay. With `new_monthly=9000` they get 200, and say that leaving
   saves 908.16. Unknown fields in a body get 400. Should those in a query string?
5. **Withdrawing a notice brings back a service that ended long ago.** One that ended on 2026-07-01
   loses its exit fee, and is billed 55.00 for every month since, though a move would get
   `already_ended`. Is that wanted for undoing mistakes, however old?
6. **A rise that's meant for a deal that hasn't started is never billed.** With an upgrade booked for
   2027-02-01, a rise announced today for 2027-04-01 is on no bill. Yet its window frees the
   customer from the upgrade's whole term. For a service that hasn't started it's refused, so that
   customer gets no window.
7. **An admin can still change their own household, through a second account.** They join under
   another name, make that account an agent, and can then delete their own service with it. Rule 10
   holds for accounts, and not for people.
