# Notes

## Open questions about the spec
The spec is a short brief. Each of these has the answer that the program takes for now.

- **How far ahead do lost discounts count?** A discount with no end is lost for ever, so a total
  needs a cut-off. All of a reply's quotes share one, which the reply states and the customer can
  change.
- **What does "cost least" compare?** Money paid: the service's own bills until it ends, its exit
  fee, and the discounts that the others lose. The price of a replacement isn't known, so it's left
  out, which favors leaving early. The first date with no exit fee is given as well.
- **What is the exit fee?** The offer's fee for each month of the minimum term, shrinking evenly
  with each day served.
- **Does notice in a free window have to be for the earliest date?** No. It's free for any leaving
  date, even if the customer has upgraded since the window opened. The notice period still applies.
- **What does an upgrade do to the old commitment?** It replaces it, with no fee, even if the new
  term ends sooner.
- **What else does a suspension do?** Its days aren't billed. It doesn't extend a promotion or a
  notice period, and the service still counts as kept for the others' discounts. One that begins
  after the commitment has ended doesn't bring the commitment back.

## Rules that must always hold
1. If I give notice within a free cancellation window, I never pay an exit fee.
2. A suspension extends my commitment by exactly the days suspended.
3. A quote includes the discounts that I'd lose on my other services, and adds up to the cent: if I
   leave on that date, my bills come to just what it said.
4. The date that I'm told is cheapest is the cheapest.
5. Every jump in my bill is explained, to the cent.
6. The deal that I signed doesn't change when the offers do.
7. Only I and the agents can see my household, only agents can change it, and only product staff
   can define offers. An admin counts as both kinds of staff.
