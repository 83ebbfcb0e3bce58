# Notes

## Rules that must always hold
1. My traffic is added up across stations before my intervals are ranked.
2. My billed rate is the total of one real interval: the busiest that's left once my free bursts are
   forgiven. If I stay within my free bursts, I pay only my monthly fee.
3. A missing sample is reported, and never invented. No sample is counted twice, and none is lost
   once it's been acknowledged.
4. My traffic during an emergency that covers me never uses up a free burst, and never sets my price.
   Correcting my terms never takes that cover away, in a month in which I have a sample from a station that
   was hit. An emergency that doesn't cover me in a month changes nothing that I'm billed or shown for it.
5. The lowest bill that I'm shown is a true floor: more traffic never takes my bill below it.
6. Once a month is closed, my bill for it never changes, even in a later release.
7. No other customer sees my traffic or my prices, and only staff and my stations' collectors can
   affect my bill.
8. A discard removes only the sample that it names, however often it's repeated, and that sample never
   counts again unless an engineer takes the discard back.
9. A month never closes while an emergency in it has no end.
10. An emergency's cost is never negative, and in an open month `bill_without` is just what withdrawing it
    would bill.
11. A volume price never makes my bill higher than the same terms would without it.
12. Ending a service never drops terms, or leaves billable samples unbilled, unless an admin confirms it.
13. Editing an emergency never widens it from some customers to everyone, and never takes off its end unless
    that's asked for.

## Other rules
These are the ones that neither SPEC.md nor README.md gives.

### Bills
- Months and days are in UTC. The number of free bursts is rounded down, and emergencies and missing samples
  don't shrink it.
- An interval counts even if only some of its stations reported, at the sum of the samples that arrived.
- A burst is a ranked interval strictly above the committed rate. `bursts_used` goes on counting past
  `free_bursts`, and `bursts_remaining` stops at 0.
- If there are no more ranked intervals than free bursts, no interval sets the price. Otherwise the one that
  does is shown, even while the month runs, and even if it's below the committed rate.
- The billed rate is compared with `from_mbps` in bits per second. A charge is rounded once, and half a cent
  rounds up.

### Terms
- Terms cover whole months, and hold until the customer's next dated terms. They can be corrected until
  their month is closed.
- Their stations say whose samples are accepted and expected. Samples that were accepted still count if their
  station is later taken off the list, and one that's sent again is still a duplicate.
- Ending the service cancels later terms. Ending it again at a later month doesn't put off the end, and a later
  end of service doesn't count as terms that would be dropped.
- A customer is never removed. Their samples outlast the end of their service, and count again if those
  months are given terms.
- Terms with no volume price are shown with no `volume` field.

### Samples
- A sample has one rate, and the collector chooses whether it measures inbound traffic, outbound or both.
- A sample that starts exactly halfway through an interval goes to the next. Its month is its interval's, so
  one from 23:58 on a month's last day goes by the next month's terms and cover.
- A station's first sample in an interval stands. The same one again is a duplicate, and any other is
  a conflict, until an engineer discards the first.
- A sample is refused until its five minutes are over, and an emergency until it has started. A
  caller's clock may be a minute fast.
- One malformed sample gets its whole batch a 400. One that's rejected doesn't hold up the others.
- A sample is missing from five minutes after its interval ends, even during an emergency.
- A discard is of one customer's sample with one station, start and rate, and starts are compared to the
  microsecond. Every discard is remembered, even several in one interval.

### Emergencies
- A rejected or discarded sample gives no cover. So discarding the last one from a station that has left the
  terms can raise a bill, and it can't be sent again until the station is back on them.
- Customers see only the emergencies that cover them in that month, and only their times.
- On a POST, an `end` or a list that's left out or null means none. On a PUT, a null list stays as it was, and
  the start has to be before the end, even one that's left out.
- A list's order means nothing, and it's shown sorted. Ids that are already in it aren't checked again. A PUT
  that happens to list every customer or station is accepted.
- An emergency's cost has an item for each covered customer who has service in the month, even at 0.00, and
  none if it excuses no interval of that month. `bill_without` leaves all other emergencies standing, so two
  that excuse the same traffic each cost nothing for it.

### Closing
- A month can be closed from five minutes after it ends. Closing gives no warning of missing samples, and a
  month that's already closed still gets 200.
- An emergency with no end holds up a close just if it excuses an interval that the call would newly close,
  so one from 00:02:29 on the 1st holds up the month before. An end after the closed months can be taken off again.
- An emergency can't be declared, changed or withdrawn if that would alter which intervals it excuses in a
  closed month, whoever it covers. So after a close, a new one starts at 00:02:30 on the 1st at the earliest.
  Once it excuses any interval of a closed month, neither list can change, whether or not a bill would move.

### Refusals
Another customer's account gets 404, as if it didn't exist. Where several refusals apply, the first is given:

| Call | Refusals, in order |
|-|-|
| Sending a sample | `not_finished`, `discarded`, `conflict`, `month_closed`, `not_contracted` |
| Discarding a sample, or taking that back | 400 for a rate that's missing, malformed or past the limit, 404, 409 `month_closed` |
| Setting terms | 400, which a price with too many decimal places gets too, 404, 409 `month_closed` |
| Ending a service | 400 for a `confirm` that isn't just `true` or `false`, 404, 409 `month_closed`, 409 `confirm_needed` |
| Declaring or editing an emergency | A plain 400 for its times or for a list that's too long or has a malformed or repeated id, 400 `unknown_station`, 400 `unknown_customer`, 409 `month_closed`, 409 `would_cover_everyone` |
| Closing a month | 409 `month_not_over`, 409 `emergency_not_ended` |

### Limits
- Terms have up to 32 stations, a fee of up to $1 billion, and a price of up to $10,000 for each Mbps. A
  sample or a commitment is at most 100 Tbps.
- A sample's or an emergency's time has to be in the years 0 to 9999, in UTC.
