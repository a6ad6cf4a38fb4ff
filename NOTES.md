# Notes

## Rules that must always hold
1. If I give notice within a free cancellation window, I never pay an exit fee, however its last day
   is moved afterwards. A move that's made in a window counts as notice given in it.
2. A suspension extends my commitment by exactly the days suspended.
3. A quote, for one service or for a switch, includes each discount that I'd lose on my other
   services, once. If I take it, my bills and any replacement come to what it said, to the cent.
4. The date that I'm told is cheapest is the cheapest, and I'm told that staying costs least just
   when no leaving date costs less.
5. Every jump in my bill is explained, to the cent.
6. The deal that I signed doesn't change when the offers do, or when anything else is recorded.
7. A price increase stays with the deal that it was recorded for, whatever is recorded or removed
   afterwards.
8. Notice for a switch is recorded for all of its services, or for none.
9. After a move, my service is billed through its new last day and no further, and I'm never billed
   two exit fees for it. A move that's refused leaves my notice just as it was.
10. Moving my last day later never raises my exit fee.
11. Only I and the agents can see my household, and only an agent from another household can change
    it. Only product staff can define offers. An admin counts as both kinds of staff.
12. If I can log in with a name, staff can find me by it.
13. Once I've changed my password, neither the old one nor an earlier token lets anyone in.

## Other rules
These are the ones that neither SPEC.md nor README.md gives.

### Dates and money
- Today is the date in UTC. There's one currency, and prices include any tax.
- A term or a discount of N months stops before the same day N months on, or before that month's
  last day if it's too short.
- Each service's charge for a month is rounded once, to the nearest cent, with a half going up. An
  exit fee is rounded down, and is on the bill for the service's last day.
- Agents can backdate a record, and bills for past months change to match: they're worked out when
  asked for, and aren't invoices. An announcement or a notice can't be dated in the future.

### Offers and upgrades
- Offers can't be edited. Product staff withdraw one and define another.
- Discounts apply in the offer's order, and stop when the price reaches zero.
- An upgrade is to an offer of the same kind that's on sale, and starts after the latest deal did.
  It replaces the old commitment, with no fee, even if the new term ends sooner.
- A service is committed through the last day of its latest term, counting upgrades that are still
  to start. If an upgrade with no term cuts that term short, it's through that upgrade's first day.

### Suspensions
- A suspension's days aren't billed, and the service still counts as kept for the others' discounts.
- It doesn't extend a promotion or a notice period, or move a notice's last day, so it can put a fee
  on a notice that had none. One that begins after the commitment has ended doesn't bring it back.
- Suspensions can't overlap, and need an end date. To change one, remove it and record it again.

### Price increases
- An increase ends with its deal. Its window opens on the day that it's announced, and a service can
  have one announcement a day.
- A price can't rise on a deal that hasn't started. For a new service it's refused, so no window
  opens. For a booked upgrade it's taken as a rise on the current deal, so it opens a window but
  isn't billed once the upgrade starts.
- An increase can't be removed while a notice needs its window.

### Notice and exit fees
- The notice period is that of the deal in force when notice is given. If waiting for a recorded
  upgrade would let the customer leave sooner, that sooner date is allowed.
- Notice can be given before a service starts, but it runs for at least its first day.
- The exit fee is the offer's fee for each month of the minimum term, shrinking evenly with each day
  served. It's that of the deal in force on the last day, so a booked upgrade counts only if the
  last day is on or after its start, or is moved there.
- Notice in a free window needs the usual notice period. It's free for any leaving date, even if the
  customer has upgraded since the window opened.

### Bills and quotes
- When a service starts, ends, is suspended or is upgraded, that's the one reason given for the
  day's whole change in its rate. Resuming brings back the rate that was last billed, and what has
  changed since then gets reasons of its own, dated the day that the service resumes.
- A reason's amount is rounded up or down, so that a bill's reasons add up.
- A replacement is charged by the day and rounded each month, as our services are, and earns none of
  our discounts. Its setup charge is in every quote, even the one for the last day that's counted.

### The order of refusals
- A switch is refused with 400 for no services, a repeated id or a bad amount, then with 404 for an
  id that isn't in the household, and only then with a 409. A blank id, as after a stray comma, is
  one that isn't in the household. For quotes, `under_notice` comes before `too_few_months`.
- Of several unknown names in a query for bills or quotes, the first is reported, even if it has no
  value. It comes ahead of a missing name or a bad value.

### Accounts
- A new password may be the same as the old one. The change still ends every earlier token.
- A customer's write to any household, their own included, gets 403 `forbidden`. For staff, a 403 is
  `not_allowed`.
- Nobody can delete their account, since it holds their commitments.

### Limits
- A service that has ended counts toward a household's 50. A service has at most 100 each of
  upgrades, suspensions and price increases, and an offer at most 10 discounts.
- An amount is at most 1,000,000.00, a term or a timed discount 60 months, a notice period 365 days,
  a discount's condition 20 services, and a name 80 characters. Dates are from 1970 to 2999.
