# Notes

## Open questions about the spec
- **Should a station that's known only from saved samples be allowed in an emergency's list?** If the only terms
  that listed a station are replaced, listing it gets 400 `unknown_station`, even in a month with samples from it.
  The ticket on cover says that it doesn't matter whether terms change before or after an emergency is declared,
  but an earlier ticket asked for just this refusal, so it's kept. Until that's decided, declare the emergency
  first, or name the customers in it.

## Rules that must always hold
1. My traffic is added up across stations before my intervals are ranked.
2. My billed rate is the total of one real interval: the busiest that's left once my free bursts are
   forgiven. If I stay within my free bursts, I pay only my monthly fee.
3. A missing sample is reported, and never invented. No sample is counted twice, and none is lost
   once it's been acknowledged.
4. My traffic during an emergency that covers me never uses up a free burst, and never sets my price.
5. The lowest bill that I'm shown is a true floor: more traffic never takes my bill below it.
6. Once a month is closed, my bill for it never changes, even in a later release.
7. No other customer sees my traffic or my prices, and only staff and my stations' collectors can
   affect my bill.
8. A sample that an engineer discarded never counts again, unless an engineer takes the discard back.
9. A discard never removes any sample but the one that it names, however often it's repeated.
10. A month never closes while an emergency in it has no end.
11. An emergency that doesn't cover me in a month changes nothing that I'm billed or shown for that month.
12. An emergency's cost is never negative, and in an open month `bill_without` is just what withdrawing it
    would bill.
13. Terms with no volume price, which includes all that were saved before there was one, bill just as they
    did then.
14. A volume price never makes my bill higher than the same terms would without it.
15. Correcting my terms never takes away an emergency's cover for a month in which I have a sample from a
    station that it hit.
16. Ending a service never drops terms, or leaves billable samples unbilled, unless an admin confirms it.
17. Editing an emergency never widens it from some customers to everyone, and never takes off its end unless
    that's asked for.

## Other rules
- Each contract says what share of intervals is forgiven, and the default is 5%. It's a share of the
  calendar month, rounded down. Emergencies and missing samples don't shrink it.
- If there are no more measured intervals than free bursts, all are forgiven. No interval sets the price,
  there is no billed rate, and the customer pays the monthly fee.
- An interval counts even if only some of its stations reported, at the sum of the samples that arrived.
- A sample has one rate, and the collector chooses whether it measures inbound traffic, outbound or both.
- Months and days are in UTC, and a contract covers whole months.
- A bill is final when an admin closes the month. Until then, late samples and late emergencies still
  count. Closing gives no warning of missing samples, and can't be undone.
- A sample is accepted however far it starts from an interval's start, and goes to the nearest interval.
  One that starts exactly halfway through an interval goes to the next.
- A station's first sample in an interval stands. The same one again is a duplicate, and any other is
  a conflict, until an engineer discards the first.
- A sample with the customer, station, start and rate of a discarded one is rejected as `discarded`, ahead
  of `conflict`, `month_closed` and `not_contracted`. Every discard is remembered, even several in one
  interval, except those that were made under a release that kept no record of them.
- A discard, or taking one back, gets 400 if its rate is missing, malformed or past the limit. Then it gets
  404 if nothing matches, and only then 409 `month_closed`. Starts are compared to the microsecond.
- A sample is refused until its five minutes are over, and an emergency until it has started. A
  caller's clock may be a minute fast.
- One malformed sample gets its whole batch a 400. One that's rejected doesn't hold up the others.
- A sample is missing from five minutes after its interval ends, even during an emergency. A month can
  be closed from then on for its last interval, however many samples are missing.
- A contract's stations say whose samples are accepted and expected, for the whole month. Samples that
  were accepted still count if their station is later taken off the list, and one that's sent again is
  still a duplicate.
- An emergency excuses every interval within 150 seconds of it, since alignment moves a sample that
  far. One from 10:00 to 11:00 excuses the intervals that start from 09:55 to 11:00.
- An emergency whose `stations` and `customers` are both empty covers everyone, as all do that were saved
  before there were lists. Any other covers a customer in a month if it names them, if their terms for
  that month list one of its stations, or if any interval of that month has a saved sample of theirs from one.
- A rejected or discarded sample gives no cover. So discarding the last one from a station that has left the
  terms can raise a bill, and it can't be sent again until the station is back on them.
- Samples give no cover in a month that was closed by a release from before they did. Its reports, days and
  costs stay as they were.
- A covered customer's whole interval is excused, at all their stations. It's the interval's month in which
  they have to be covered, so a sample from 23:58 on a month's last day goes by the next month's terms.
- An `end` that's left out or null means no end on a POST. On a PUT, only null takes it off. One that's left out
  stays as it was, and the start has to be before it.
- A list that's left out or null is empty on a POST, and stays as it was on a PUT. Its order means nothing,
  and it's shown sorted. One with a malformed or repeated id, or more than 200, gets a plain 400.
- A PUT that would leave both lists empty, when they weren't, gets 409 `would_cover_everyone`, after any 400 or
  `month_closed`. One that happens to list every customer or station is accepted.
- A station that's in nobody's saved terms, for any month, gets 400 `unknown_station`. After that, a customer
  who doesn't exist gets 400 `unknown_customer`. Ids that are already in that list of the emergency aren't
  checked again. Any 400 comes before a 409.
- An emergency can't be declared, changed or withdrawn if that would alter which intervals it excuses in a
  closed month, whoever it covers. So after a close, a new one starts at 00:02:30 on the 1st at the earliest.
  Once it excuses any interval of a closed month, neither list can change, whether or not a bill would move.
- An emergency with no end holds up a close just if it excuses an interval that the call would newly close,
  so one from 00:02:29 on the 1st holds up the month before. `month_not_over` comes first, and a month
  that's already closed still gets 200. An end after the closed months can be taken off again.
- Customers see only the emergencies that cover them in that month, and only their times.
- An emergency's cost in a month, open or closed, has an item for each covered customer who has service in
  it, even at 0.00, and none if it excuses no interval of that month. `bill_without` leaves all other
  emergencies standing, so two that excuse the same traffic each cost nothing for it.
- A burst is a ranked interval strictly above the committed rate. `bursts_used` goes on counting past
  `free_bursts`, and `bursts_remaining` stops at 0.
- Of ranked intervals with the billed total, the earliest is shown. It's shown while the month runs
  too, and even if it's below the committed rate.
- The lowest possible bill can go down only by what staff do: an emergency, a discarded sample or
  new terms. Terms can be corrected until their month is closed, and apply to all of it.
- Terms hold until the customer's next dated terms. Ending the service also cancels later terms.
  Ending it again at a later month doesn't put off the end: set terms for the months between.
- Ending the service has to be confirmed if the customer has terms dated that month or later, or a saved sample
  in a month that would lose its service. A later end of service isn't terms, and a discarded sample isn't saved.
  A `confirm` that isn't just `true` or `false` gets 400, even an empty one. Then come 404, `month_closed` and
  `confirm_needed`.
- A customer is never removed. Their samples outlast the end of their service, and count again if
  those months are given terms.
- From a billed rate of `from_mbps` on, compared in bits per second, all of it above the commitment is charged
  at the volume price. Below that, the charge is the lower of the burst price's and what `from_mbps` would cost.
- A volume price belongs to its dated terms. Terms that leave it out or give null have none, whatever
  earlier terms had, and are shown with no `volume` field.
- `from_mbps` has to be above the commitment, and the volume price above 0 and below the burst price. Any
  other `volume` gets 400, ahead of a 404 for the customer or a 409.
- A charge is rounded once, and half a cent rounds up. A price with too many decimal places is refused.
- Another customer's account gets 404, as if it didn't exist.
- Limits: 32 stations a contract, 100 Tbps a sample, a commitment or a `from_mbps`, a fee of $1 billion,
  and $10,000 for each Mbps. A sample's or an emergency's time has to be in the years 0 to 9999, in UTC.
- A closed bill isn't stored. It's worked out each time it's shown, so samples are kept for good, and a
  release that changes how bills are worked out has to leave closed months as they were.
