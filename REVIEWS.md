# Reviews

## 2027-01-07, of 0f1c512: no bug found

Examples use the ticket's terms: nassau and ponce, 100 Mbps committed, a $500 fee, a $2 burst price and no free
bursts. The month is December 2026.

### For the owner to decide
README.md or NOTES.md allows each of these, but each can cost someone money. All were seen on the built server.

1. **Just under a volume threshold, the bill is lower than the ticket says.** With $1.50 from 1100 Mbps, a rate
   of 1000 Mbps bills $2,000, and the ticket's rule gives $2,300. This is NOTES.md's open question. Its $500 at
   most is for those terms only: with $1 from 10,000 Mbps, 9000 Mbps bills $10,400 and not $18,300. Closing
   such a month gives no warning, and makes it final.
2. **A mistyped end gives away the rest of a month.** An emergency from the 20th that ends on 2027-12-22, in
   place of 2026-12-22, excuses 2100 Mbps on the 28th, so $4,500 becomes $500. The month closes, since the
   emergency has an end, and the correction then gets 409.
3. **A month closes however much is missing.** With none of its 17,856 samples, a customer's bill became final at
   $500, and a late sample of 2100 Mbps was rejected.
4. **Taking a broken station off the terms bills its emergency traffic.** Send 2100 Mbps at ponce during an
   emergency that lists ponce: $500. Correct that month's terms to list only nassau: $4,500, with a burst used,
   and the customer is gone from the emergency's costs. The sample still counts, but is no longer covered.
   SPEC.md says that such traffic never uses up a burst.
5. **A PUT drops what it leaves out, except an emergency's lists.** One that mends an emergency's reason and has no
   `end` reopens it, and the $4,500 in item 2 shows as $500 until it's ended again. A close is refused meanwhile.
   New terms with no `volume` take 2100 Mbps from $3,500 to $4,500, as the ticket asks.
6. **A collector that polls off the marks changes bills.** 90 Mbps from 09:57:30 and 90 Mbps at another station from
   10:02:29 bill $660. After a station's sample from 10:02:30, its 900 Mbps from 10:07:29 is rejected as a conflict.
7. **A wrong sample can come back.** A discarded 2100 Mbps is stored again if it's resent with a start that's one
   second later, or unchanged if it was discarded under a release that kept no record. $500 goes back to $4,500.
8. **An emergency that's declared twice seems to cost nothing.** Both copies show 0.00, though $4,000 was forgiven.

### Seen once, under overload
A page of 200 costs got 500 `over_cpu`, while 12 customers and 6 collectors were calling without a pause. It didn't
recur in about 500 more pages, under that kind of load and others. One of 40 such pages that were asked for at once
got 503 after 54 s. The pages that were given under these two loads were all the same.

### What was tried
- Rates at each edge of the volume price and of rounding, 27 odd or malformed forms of `volume`, the years 0 and
  9999, offsets, a leap second, nanoseconds, and the example in README.md.
- Strangers, wrong roles, another customer's paths and cursors, and repeats under an `Idempotency-Key`, also
  across a restart and with the largest replies.
- 16 collectors racing through 8 kills, which lost no acknowledged sample. Closes racing with samples, terms and
  emergencies, after which no closed report changed.
- A second server on the same folder, which is refused, and a folder reached through a link. Each data file of a
  small store was cut short or removed, and the server then either refused to start or had every sample.
- 30 customers' open and closed months from the release before the volume price. Reports, terms and costs were
  byte for byte the same. That release refuses a folder with a volume price, and leaves it intact.
- 6.5 million samples for 204 customers, 4,000 emergencies, 300 dated terms for one customer, and pages of costs
  that cover 3 of 3,000 customers. The largest page allowed, 200 customers at 32 stations each, wasn't tried.

## 2027-01-07, of 2a35264: no bug found

This second review looked where the first didn't. Its examples use the same terms and month.

### For the owner to decide
README.md or NOTES.md allows each of these, and all were seen on the built server. The numbers go on from above.

9. **Taking the last station off an emergency excuses everyone.** An emergency lists only nassau. A PUT with
   `"stations": []` gets 200, and a customer at kingston with 2100 Mbps in it goes from $4,500 to $500.
10. **Deleting mistaken terms ends the service.** `DELETE /customers/reef/contracts/2026-12` doesn't go back to
    November's terms. December's $4,500 becomes 404 `no_contract`, terms from 2027-03 are dropped, and January's
    samples are rejected. Sending November's terms again doesn't undo it. December then closes with no warning,
    and can never be billed.
11. **A station that's left off the terms is free, and isn't reported as missing.** Its 5000 Mbps is rejected as
    `not_contracted`, which only its collector sees. Adding the station afterward leaves the bill as it was,
    unless the collector sends the sample again.
12. **A wild sample can become a final bill.** One of 100 Tbps is stored, and the month closes at $200,000,300.
    Free bursts would forgive a few such samples.
13. **One damaged bit can lose a closed bill,** since it's worked out from the samples each time. With a bit flipped
    in a table file, the server started and `/healthz` said ok, but one customer's closed month got 500 `damaged`.
    README.md says nothing of backups.

### Under overload, or while stopping
These are the server library's ways of stopping and of holding off callers, so they aren't counted as bugs.
- A page of costs that needs over 10 s of CPU gets 500 `over_cpu` if the server is sent SIGTERM meanwhile (3 times
  of 3). It happened at no other time, so the first review's `over_cpu` is still unexplained.
- With 12 customers and 6 collectors calling without a pause, 2 of 6 pages that need 23 s each got 503 after 67 s.
- Of 200 reports at 32 stations that were asked for at once, about 165 got 429, and the server took 6.4 GB. With
  `STET_MEMORY=1G` it stayed under that limit, and gave 8 to 16 of them.

### What was tried
- The largest page of costs: 200 customers with full months at 32 stations, or 57 million samples. It took 8 to 12 s,
  and all 200 pairs of bills matched a separate model. It was the same after a close, and after 8 kills or stops in
  the middle of writes, which lost no acknowledged sample.
- 60,000 random calls and restarts against a model written from NOTES.md, with samples and emergencies at the ends
  of months, in 1969 to 1970 and a leap February too. Receipts, refusals, bills, costs and paged lists all agreed.
- 5,000 customers with 64-letter ids, 32 collectors sending for all of them at once, and 120,000 dated terms.
- Keys revoked during writes and halfway through a request's body, and one `Idempotency-Key` on different discards
  and from two collectors.
- Discarding a sample by the start that a day shows, with fractions of a second and offsets. Odd numbers, paths,
  names and roles, and the minute of grace against the real clock.
- Writes refused by a limit on file size, which got 507 and lost nothing. Bits flipped in table files and journals,
  which never gave a wrong report.
- A folder from 43cc418, with a month closed over an unended emergency, and an emergency that ends after 9999.
  Its reports were byte for byte the same, and the next month could be closed once the first was ended.
- Not tried: the turn of a month on the real clock, a disk that's really full, and restoring a backup.
