# Reviews

## 2027-01-07, of 0f1c512: no bug found

Examples use the ticket's terms: nassau and ponce, 100 Mbps committed, a $500 fee, a $2 burst price and no free
bursts. The month is December 2026.

### For the owner to decide
README.md or NOTES.md allows each of these, but each can cost someone money. All were seen on the built server.

1. **Just under a volume threshold, the bill is lower than the ticket says.** With $1.50 from 1100 Mbps, a rate
   of 1000 Mbps bills $2,000, and the ticket's rule gives $2,300. This is NOTES.md's open question. Its $500 at
   most is for those terms only: with $1 from 10,000 Mbps, 9000 Mbps bills $10,400 and not $18,300. Closing
   such a month gives no warning, and makes it final.
2. **A mistyped end gives away the rest of a month.** An emergency from the 20th that ends on 2027-12-22, in
   place of 2026-12-22, excuses 2100 Mbps on the 28th, so $4,500 becomes $500. The month closes, since the
   emergency has an end, and the correction then gets 409.
3. **A month closes however much is missing.** With none of its 17,856 samples, a customer's bill became final at
   $500, and a late sample of 2100 Mbps was rejected.
4. **Taking a broken station off the terms bills its emergency traffic.** Send 2100 Mbps at ponce during an
   emergency that lists ponce: $500. Correct that month's terms to list only nassau: $4,500, with a burst used,
   and the customer is gone from the emergency's costs. The sample still counts, but is no longer covered.
   SPEC.md says that such traffic never uses up a burst.
5. **A PUT drops what it leaves out, except an emergency's lists.** One that mends an emergency's reason and has no
   `end` reopens it, and the $4,500 in item 2 shows as $500 until it's ended again. A close is refused meanwhile.
   New terms with no `volume` take 2100 Mbps from $3,500 to $4,500, as the ticket asks.
6. **A collector that polls off the marks changes bills.** 90 Mbps from 09:57:30 and 90 Mbps at another station from
   10:02:29 bill $660. After a station's sample from 10:02:30, its 900 Mbps from 10:07:29 is rejected as a conflict.
7. **A wrong sample can come back.** A discarded 2100 Mbps is stored again if it's resent with a start that's one
   second later, or unchanged if it was discarded under a release that kept no record. $500 goes back to $4,500.
8. **An emergency that's declared twice seems to cost nothing.** Both copies show 0.00, though $4,000 was forgiven.

### Seen once, under overload
A page of 200 costs got 500 `over_cpu`, while 12 customers and 6 collectors were calling without a pause. It didn't
recur in about 500 more pages, under that kind of load and others. One of 40 such pages that were asked for at once
got 503 after 54 s. The pages that were given under these two loads were all the same.

### What was tried
- Rates at each edge of the volume price and of rounding, 27 odd or malformed forms of `volume`, the years 0 and
  9999, offsets, a leap second, nanoseconds, and the example in README.md.
- Strangers, wrong roles, another customer's paths and cursors, and repeats under an `Idempotency-Key`, also
  across a restart and with the largest replies.
- 16 collectors racing through 8 kills, which lost no acknowledged sample. Closes racing with samples, terms and
  emergencies, after which no closed report changed.
- A second server on the same folder, which is refused, and a folder reached through a link. Each data file of a
  small store was cut short or removed, and the server then either refused to start or had every sample.
- 30 customers' open and closed months from the release before the volume price. Reports, terms and costs were
  byte for byte the same. That release refuses a folder with a volume price, and leaves it intact.
- 6.5 million samples for 204 customers, 4,000 emergencies, 300 dated terms for one customer, and pages of costs
  that cover 3 of 3,000 customers. The largest page allowed, 200 customers at 32 stations each, wasn't tried.
