# Notes

## Open questions about the spec
- Should guesses at an old password be slowed exactly as logins are? The first ten are. After that,
  the accounts library allows a member one every 30 seconds and gives the rest 429, where a login
  would wait. That's kept, as the stricter limit. But someone with a stolen token could use up those
  tries, and hold off the change for as long as they kept guessing.

## Rules that must always hold
1. If I give notice within a free cancellation window, I never pay an exit fee, however its last day
   is moved afterwards. A move that's made in a window counts as notice given in it.
2. A suspension extends my commitment by exactly the days suspended.
3. A quote includes the discounts that I'd lose on my other services, and adds up to the cent: if I
   leave on that date, my bills come to just what it said.
4. The date that I'm told is cheapest is the cheapest.
5. Every jump in my bill is explained, to the cent.
6. The deal that I signed doesn't change when the offers do, or when anything else is recorded.
7. Only I and the agents can see my household, only agents can change it, and only product staff
   can define offers. An admin counts as both kinds of staff.
8. I'm told that staying costs least just when no leaving date costs less.
9. A price increase stays with the deal that it was recorded for, whatever is recorded or removed
   afterwards.
10. Nobody can change their own household, whatever their role.
11. If I take a switch quote, my bills and the replacement come to just what it said, with each lost
    discount counted once.
12. Notice for a switch is recorded for all of its services, or for none.
13. After a move, my service is billed through its new last day and no further, and I'm never billed
    two exit fees for it.
14. A move that's refused leaves my notice just as it was.
15. If I can log in with a name, staff can find me by it.
16. Moving my last day later never raises my exit fee.
17. Once I've changed my password, neither the old one nor an earlier token lets anyone in.

## Other rules
- Today is the date in UTC. There's one currency, and prices include any tax.
- A term or a discount of N months stops before the same day N months on, or before that month's
  last day if it's too short.
- Each service's charge for a month is rounded once, to the nearest cent, with a half going up. An
  exit fee is rounded down, and is on the bill for the service's last day.
- Discounts apply in the offer's order, and stop when the price reaches zero.
- The exit fee is the offer's fee for each month of the minimum term, shrinking evenly with each day
  served. It's that of the deal in force on the last day. An upgrade that's due later is ignored.
- Notice in a free window is free for any leaving date, even if the customer has upgraded since the
  window opened. The notice period still applies.
- A notice is free if any day on which it was given or moved is in a window, even one that's
  recorded later. Withdrawing it gives them all up.
- A move that's allowed past the start of a booked upgrade brings that upgrade into force, so the
  exit fee is then the new deal's. A move to an earlier day can still raise the fee.
- An upgrade replaces the old commitment, with no fee, even if the new term ends sooner.
- A service is committed through the last day of its latest term, counting upgrades that are still
  to start. If an upgrade with no term cuts that term short, it's through that upgrade's first day.
- The notice period is that of the deal in force when notice is given. If waiting for a recorded
  upgrade would let the customer leave sooner, that sooner date is allowed.
- Notice can be given before a service starts, but it runs for at least its first day.
- When a service starts, ends, is suspended or is upgraded, that's the one reason given for the
  day's whole change in its rate. Resuming brings back the rate that was last billed, and what has
  changed since then gets reasons of its own, dated the day that the service resumes.
- A reason's amount is rounded up or down, so that a bill's reasons add up.
- Lost discounts count up to a cut-off, even those with no end. All of a reply's quotes share one,
  which the reply states and the customer can change.
- Quotes compare money paid: the service's own bills until it ends, its exit fee, and the discounts
  that the others lose. One service's quotes leave out any replacement, which favors leaving early.
  A switch's quotes count the one that the customer gives.
- In a switch, each service keeps its own notice period, commitment, suspensions and free window. A
  window on one frees no other.
- A replacement is charged by the day and rounded each month, as our services are, and earns none of
  our discounts. Its setup charge is in every quote, even the one for the last day that's counted.
- A switch is refused with 400 for no services, a repeated id or a bad amount, then with 404 for an
  id that isn't in the household, and only then with a 409. A blank id, as after a stray comma, is
  one that isn't in the household. For quotes, `under_notice` comes before `too_few_months`.
- Of several unknown names in a query for bills or quotes, the first is reported, even if it has no
  value. It comes ahead of a missing name or a bad value.
- Among dates that cost the same, the earliest is the cheapest. If staying costs the same as that,
  staying costs least. `cheapest` names a leaving date either way.
- A price increase belongs to the deal in force on the day that it's announced, and ends with it.
  Its window opens on that day. A service can have one announcement a day.
- A price can't rise on a deal that hasn't started. For a new service it's refused, so no window
  opens. For a booked upgrade it's taken as a rise on the current deal, so it opens a window but
  isn't billed once the upgrade starts.
- Agents can backdate a record, and bills for past months change to match: they're worked out when
  asked for, and aren't invoices. An announcement or a notice can't be dated in the future.
- A suspension's days aren't billed. It doesn't extend a promotion or a notice period, and the
  service still counts as kept for the others' discounts. One that begins after the commitment has
  ended doesn't bring the commitment back.
- Suspensions can't overlap, and need an end date. To change one, remove it and record it again.
- An upgrade is to an offer of the same kind that's on sale, and starts after the latest deal did.
- While a notice stands, the service gets no quotes, and a price increase can't be removed if the
  notice needs its window.
- Offers can't be edited. Product staff withdraw one and define another.
- A new password may be the same as the old one. The change still ends every earlier token.
- Admins can demote each other.
- A customer's write to any household, their own included, gets 403 `forbidden`. For staff, a 403 is
  `not_allowed`.
- Nobody can delete their account, since it holds their commitments.
- A household has at most 50 services, counting those that have ended. A service has at most 100
  each of upgrades, suspensions and price increases, and an offer at most 10 discounts.
- An amount is at most 1,000,000.00, a term or a timed discount 60 months, a notice period 365 days,
  a discount's condition 20 services, and a name 80 characters. Dates are from 1970 to 2999.
