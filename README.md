# Burstable Cable Capacity

An HTTP service that bills undersea cable customers on their near-peak traffic, and tells them how
many free bursts remain this month.

1. Collectors send five-minute samples. Each goes, unchanged, into the five-minute UTC interval that
   it overlaps most, and a customer's samples in an interval are added up across stations.
2. Intervals in an emergency that covers the customer are set aside. So are those with no samples.
3. The busiest of the rest are forgiven: 5% of the month's intervals, unless the contract says otherwise.
4. The next busiest sets the price. The bill is the monthly fee, plus the burst price for each Mbps
   of that interval's total above the committed rate. Terms may have a lower volume price for a heavy
   month. Money is in US dollars.

NOTES.md has the finer rules.

## Running it

    stet build
    ADMIN_TOKENS=root:[REDACTED] tmp/main

`ADMIN_TOKENS` is a list of `name:token` pairs, with commas between them. `HOST` and `PORT` default
to 127.0.0.1 and 8080, `DATA` is the data folder (`data`), and `HOSTS` lists the names that it answers
to. It speaks plain HTTP, so put TLS in front of it. Once a discard has been remembered, an emergency
has been given a list, or terms a volume price, a release from before that feature won't open the data folder.
Nor will one from before samples gave cover, once a later release has closed a month.

On an empty data folder, this bills December for a customer with no free bursts, so that one interval
is enough to set a price:

```sh
URL=http://127.0.0.1:8080
admin() { curl -s -H 'Authorization: Bearer [REDACTED]' "$@"; }
key() { admin $URL/keys --json "$1" | sed 's/.*"token":"\([^"]*\)".*/\1/'; }

admin -X PUT $URL/customers/reef --json '{"name": "Reef Networks"}'
admin -X PUT $URL/customers/reef/contracts/2026-12 --json '{"stations": ["nassau", "kingston"],
  "committed_mbps": 100, "monthly_fee": 500, "burst_price_per_mbps": 2, "free_burst_percent": 0}'

for station in nassau kingston; do
  token=$(key '{"label": "collector", "role": {"kind": "collector", "station": "'$station'"}}')
  curl -s -H "Authorization: Bearer $token" $URL/samples --json '{"samples": [
    {"customer": "reef", "start": "2026-12-10T20:00:07Z", "bits_per_second": 75000000},
    {"customer": "reef", "start": "2026-12-20T20:00:07Z", "bits_per_second": 900000000}]}'
done

admin $URL/emergencies --json '{"start": "2026-12-20T18:00:00Z", "end": "2026-12-22T00:00:00Z",
  "reason": "Anchor strike", "stations": ["kingston"]}'
admin -X POST $URL/months/2026-12/close

token=$(key '{"label": "Reef", "role": {"kind": "customer", "customer": "reef"}}')
curl -s -H "Authorization: Bearer $token" $URL/customers/reef/months/2026-12
```

The report's `price_setting_interval` is 150 Mbps on the 10th, and its `lowest_possible_bill` is
600.00. That is the bill if no more traffic arrives, and once `status` is `closed`, it's the final bill.

### Backups

**Closed bills depend on the data folder.** A bill isn't stored, but is worked out from the samples, terms and
emergencies there each time it's shown. If the folder is lost, or one bit in it is damaged, only a backup can
bring that bill back. **`/healthz` doesn't look for damage,** and nor does starting the server read every sample.
So it can say ok while a report gets 500 `damaged`.

Back up after each close, before each upgrade, and as often in between as you can't afford to lose samples.
Run these commands in the server's working folder, with `BACKUP` set to the backup's file, as in
`BACKUP=/backups/2027-01-07.tar.gz`. If `DATA` names another folder, write that in place of `data`.

**To back up,** stop the server with SIGTERM or Ctrl-C, and wait for it to exit. A copy that's made while it runs
may be useless. Then run this, with a new name for each backup, and start the server again:

```sh
(umask 077 && tar -czhf "$BACKUP" -C data . && sync "$BACKUP")
```

Copy the file to another machine, and keep it private, since it has every customer's traffic and prices. Keep
older ones too: a backup of a damaged folder has the same damage. To check one, restore it somewhere else, and
ask for each customer's closed months. The server isn't told of these backups, so its log still says that it
knows of none.

**To restore,** stop the server, and run this. It checks the file, and sets aside any folder that's there:

```sh
gzip -t "$BACKUP" &&
  { [ ! -e data ] || mv data "data.set-aside-$(date +%s)"; } &&
  mkdir -m 700 data && tar -xzf "$BACKUP" -C data && sync
```

If that succeeds, start the same release or a later one. `ADMIN_TOKENS` isn't in the backup, so set it as before.
With `DATA_THERE=1`, the server refuses to start on an empty folder.

**A restore undoes everything since the backup,** even what was acknowledged:

- Months that were closed since are open again, and their bills can change. Redo the rest of this list, and compare
  each bill with the one that was sent, before closing them again.
- Samples are gone, until the collectors send them again. Discards, and take-backs of them, are undone too, so
  a sample that was discarded can count again.
- Customers, terms, ends of service and emergencies are as they were at the backup.
- **Keys that were revoked since work again,** so revoke them again. Those that were issued since don't work.
- A write that's retried under an `Idempotency-Key` from after the backup is carried out anew.

### A volume price

Terms may have one more field, as in `"volume": {"from_mbps": 1100, "price_per_mbps": 1.50}`. When the
month's billed rate is `from_mbps` or more, all of it that's above the commitment is charged at that price,
in place of the burst price. Forgiven and excused intervals don't count toward it.

At a lower rate the burst price applies, but **the charge never goes above what `from_mbps` would cost.**
Otherwise more traffic could lower a bill, and an emergency could raise one. With 100 Mbps committed, a fee
of $500, a burst price of $2 and the `volume` above:

| Billed rate | Burst charge | Bill | Without the volume price |
|-|-|-|-|
| 600 Mbps | 500 × $2 = $1,000 | $1,500 | $1,500 |
| 850 Mbps | 750 × $2 = $1,500 | $2,000 | $2,000 |
| 1000 Mbps | $1,500, as for 1100 Mbps | $2,000 | $2,300 |
| 1100 Mbps | 1000 × $1.50 = $1,500 | $2,000 | $2,500 |
| 2100 Mbps | 2000 × $1.50 = $3,000 | $3,500 | $4,500 |

`from_mbps` is a whole number, above `committed_mbps` and at most 100,000,000. `price_per_mbps` has up to four
decimal places, and is above 0 and below the burst price. Both are needed. Terms that leave `volume` out, or
give null, have none, so send it again with each later set of terms that should keep it.

### Setting up a collector

**Poll on the five-minute marks** (10:00:00, 10:05:00 and so on, in UTC), at every station. A few seconds
late does no harm. A sample from any other time is still accepted, and goes to the nearest interval, which
can cost a customer money:

- One burst can use up two. A station's samples from 10:02:29 and 10:02:30 go to different intervals,
  though they measure almost the same traffic.
- Peaks at different times can be added up. Two stations' samples from 09:57:30 and 10:02:29 go to the
  same interval, though they share one second. At 90 Mbps each, the terms above then bill $660, not $500.
- Near the middle of an interval, jitter puts two samples in one interval and none in the next. The
  second is rejected as a `conflict`, and the customer's report shows a gap.

## Routes

An admin may also do what an engineer may, and an engineer may see every customer's account.

| Route | Who | What |
|-|-|-|
| `GET /customers/:customer/months/:month` | the customer | Bursts used and remaining, the lowest possible bill, the interval that sets it, emergencies and counts of missing samples. The month is as in `2026-12`, or `current` |
| `GET /customers/:customer/months/:month/missing` | the customer | Each station's gaps, for a month as in `2026-12` |
| `GET /customers/:customer/days/:day` | the customer | A day's 288 intervals, with their samples |
| `GET /customers/:customer`, `GET /customers/:customer/contracts` | the customer | Their name and terms |
| `POST /samples` | a collector | Up to 5,000 samples in 1 MiB, for its own station |
| `GET`, `POST /emergencies`; `PUT`, `DELETE /emergencies/:id` | an engineer | Declare it with no `end` while it's going on. `stations` and `customers` list who was hit, with up to 200 ids each. If both are empty, everyone is covered. A PUT keeps an end or a list that it leaves out, and `"end": null` takes the end off. It gets 409 `would_cover_everyone` if it would take off the last id |
| `GET /emergencies/:id/months/:month` | an engineer | What it cost in a month as in `2026-12`. Each covered customer has an item, such as `{"customer": "reef", "bursts_excused": 1, "bill": 600.00, "bill_without": 2100.00, "cost": 1500.00}` |
| `DELETE /customers/:customer/samples/:station/:start?bits_per_second=N` | an engineer | Discards the sample with just that start, at any offset, and that rate. It's rejected if it's sent again. 404 if there's no such sample |
| `DELETE /customers/:customer/discards/:station/:start?bits_per_second=N` | an engineer | Takes that discard back, so that the collector can send the sample again. It stores no sample. 404 if there's no such discard |
| `GET /customers` | an engineer | Lists the customers |
| `PUT /customers/:customer` | an admin | Adds or renames a customer |
| `PUT /customers/:customer/contracts/:month` | an admin | Sets or corrects the terms from that month on |
| `DELETE /customers/:customer/contracts/:month` | an admin | Ends the service from that month on, and doesn't go back to earlier terms. If that would drop terms, or take the service from a month that has a sample, it gets 409 `confirm_needed` and changes nothing, unless it has `?confirm=true` |
| `POST /months/:month/close` | an admin | Makes every bill up to that month final. This can't be undone. If an emergency in what it would close has no end, it gets 409 `emergency_not_ended`, with that emergency's id, and closes nothing. An estimated end is enough |
| `GET`, `POST /keys`; `DELETE /keys/:id` | an admin | Keys of `kind` `engineer`, `collector` or `customer`. A token is shown once |
| `GET /healthz` | anyone | Readiness |

An emergency can list only stations that are in somebody's terms, for any month. Any other gets 400
`unknown_station`, even if there are samples from it. So declare the emergency before you take a broken station
off the last terms that list it, or else name its customers.

A batch is answered with `{"stored": 1, "duplicates": 0, "rejected": [{"index": 1, "reason": "conflict"}]}`,
and is safe to send again. The other reasons are `not_finished`, `discarded`, `not_contracted` and `month_closed`.
A list is `{"items": […], "next": …}`, and takes `?limit=` and `?cursor=`. A page of emergencies with long
lists may be shorter than its limit, so follow `next` until it's null. An error is
`{"error": "month_closed", "message": "…"}`. Any other write can be retried safely under an
`Idempotency-Key` header, though a repeat of `POST /keys` gets 409 and not the token.

## What's proved, and what's tested

The numbers are those of the rules in NOTES.md.

### Proved
**A report shows the right bill for what's saved (1, 2).** It's made only from that customer's samples
in that month's intervals, that month's terms, and the emergencies that cover them.
- An emergency covers a customer if it names them, if it lists a station in that month's terms, or if both
  its lists are empty. It also does if it lists a station from which they have a saved sample in that month,
  unless the month was closed by a release from before that rule. It excuses their intervals that are in it, or
  within 150 seconds of it.
- Intervals that have samples and aren't excused are ranked by their totals across stations. The billed rate
  is the highest total that's left once the free bursts are forgiven. In a tie, the earliest is shown.
- The burst charge is exact to the nearest cent. From a volume price's `from_mbps` on, it's at that price.
  Below that it's at the burst price, but never more than `from_mbps` would cost.
- Whoever stays within their free bursts pays just the fee.
- `bursts_remaining` is the free bursts less those used, down to 0. While some remain, any traffic at
  all in that many intervals costs nothing. Past the free bursts, the billed rate is above the commitment.
- A report is refused only if the customer doesn't exist, or has no service in that month.

**A volume price only helps (11).** A bill is never higher than under the same terms without one, and has
the same bursts and price-setting interval. Terms with none pay the burst price for all of the billed rate
that's above the commitment.

**No sample is lost or invented (3).**
- Every change, by any route, either only adds samples, or removes a single one and adds none. Each new
  sample is filed under its nearest interval.
- A batch saves every sample that its receipt doesn't reject, as it was sent, and no other. A sample
  is stored if it's finished and isn't discarded, its month is open, and its station is on the contract
  and has none yet in that interval.
- The missing counts and the gaps are just the samples that the contract's stations owe by now, and
  that aren't saved. A day shows just its saved samples, and no rate where there are none.

**Emergencies are free (4).** Adding, changing or removing samples that overlap a saved emergency
changes no part of the bill for a month in which it covers the customer, so long as the same emergencies
still cover them. No batch changes which do, but discarding the last sample from a station that has left the
terms can. A day marks just the intervals that are excused for them.

**Correcting terms keeps an emergency's cover (4).** If a customer has a sample in a month from a station
that an emergency lists, then under any terms it uses up no burst in that month, and doesn't set the price.
That leaves out only the months that were closed by a release from before this rule.

**Ending a service loses no bill unless it's confirmed (12).** Without that, it drops no terms, and every month
that has a sample keeps the terms that it had. Confirmation is asked for only if terms would be dropped, or a
month with a sample would lose its service. A refusal changes nothing.

**Editing an emergency doesn't widen it to everyone, or reopen it unasked (13).** No route empties both lists of
one that had an id in either. The emergency that's made from a PUT's body keeps the end and the lists that the
body left out, and loses its end only to a null.

**Other people's emergencies change nothing (4).** If an emergency doesn't cover a customer in a month,
their report, gaps and days for that month are the same as if it weren't there.

**An emergency's cost is right (10).** `bill` is the total in the customer's report, and `bill_without` is
the total in the report that they'd get with just that emergency removed. `cost` is the difference, and
`bursts_excused` is the difference in `bursts_used`. Neither is ever negative. A customer has an item
if the emergency covers them and excuses some of a month in which they have service, and not otherwise.

**The lowest bill is a floor (5).** No batch of samples lowers it, or gives back a burst. Until the month is
closed, staff can still lower it by an emergency, a discard or new terms.

**A closed bill is final (6).** No route reopens a closed month, removes a customer, or changes that
month's terms, its samples, which of its intervals an emergency excuses, that emergency's lists, or whether
samples give cover in it. So after any number of changes, its report is still given, with the same terms,
bursts, charges and price-setting interval.

**Reports keep secrets (7).** A customer's month, gaps and days, and their refusals, are the same whatever
other customers there are, and whatever their traffic and prices. These replies give away neither an
emergency's reason nor who else it covers. Once signed in, a customer is let into only their own account,
and a collector into none. Only an admin passes the check for an admin, only staff the one for an engineer,
and only a collector the one for a collector.

**A discard sticks (8).** Every change that removes a sample remembers it, and no route saves a sample
while its discard is remembered. A discard is forgotten only by a change that does nothing else. Taking
one back forgets only the one that's named. That works if there is one and its month is open, and not
otherwise. A sample with another start or rate is a different sample, and isn't kept out.

**A discard removes only its own sample (8).** It works if the customer has a sample with that
station, start and rate in an open month, and otherwise changes nothing. It removes and remembers no other.

**No month closes over an unended emergency (9).** No route closes a month while an emergency with no end
excuses any of it. The check for this objects to no other emergency, even one whose end is years away.

### Where the proofs stop
- They assume that the library's store and calendar work as documented. Most are about calls that
  return, so they don't rule out a panic, a request that runs out of time, or a 429, 500 or 503 from a
  busy server.
- They're about one data folder as it goes on. Restoring a backup undoes what came after it, even a close.
- They start once a request has been parsed and its caller signed in, and end before the reply is
  written as JSON.
- Rules 4 and 8 need every saved sample to be under its nearest interval. That's proved of an empty store,
  and every change keeps it so, but a data folder that's already there isn't checked.
- Rule 8 doesn't cover a discard that was made under a release that kept no record of them. That sample is
  stored again if it's resent.
- Rule 6 is proved of one version of the program, and only tested from one release to the next. A closed
  report's list of emergencies isn't part of its bill, and changes if one that runs on past the month is
  ended or amended.
- Rule 7's proofs say nothing of how long a reply takes, or of a route that's added later.

### Checked at run time
- At every change: that only an admin changes customers, terms or keys, or closes a month; that only
  staff change an emergency, discard a sample or take that back; and that a sample is added only by its
  station's collector, under a contract that lists the station (7).
- The ranges of all inputs, that a volume price starts above the commitment and is below the burst price,
  that an interval has at most one sample from each station (3), and that a total or a charge doesn't overflow.

### Only tested
- Sign-in, that each route asks for the right caller, and reading and writing JSON.
- That the routes hand the proved code the right time, and `POST /samples` the batch that was sent.
- That staff's routes save the terms, emergencies and closes that were asked for, that a month can't be
  closed before it's over, and that a discard or a take-back hands the proved code the sample in its URL.
- That only `?confirm=true` confirms an end of service, and that the service then does end.
- That an emergency's lists are checked for slips and sorted, and that withdrawing an emergency removes just
  that one.
- That the pages of an emergency's costs have every customer's item, once and in order.
- Which status and error refused terms get, or a refused end of service, emergency, discard, take-back or close.
- Which month is `current`, a report's list of emergencies, its `status` before it's closed, the reason
  given for a rejected sample, and how a receipt splits the rest into stored and duplicates.
- That the other routes, such as a customer's name and contracts, keep secrets. Three tests run the
  server with and without a secret, and compare all that another customer is sent.
- That acknowledged samples survive races, crashes and power cuts.
- That a new release leaves closed bills alone (6). A test opens test/closed-2026-12/, a data folder from
  an earlier release. Its one bill depends on rounding half a cent up, and on the margin after an emergency.
  Another opens test/closed-over-a-break/, whose emergency was saved without lists, and still covers everyone.
  A third opens test/closed-without-cover/, where samples give no cover in the closed month, but do in the next.
- That the steps for a backup work. test/backup.py runs the commands above.
- That terms from before there were volume prices are read as having none. A test opens
  test/open-2026-12/, and expects the earlier release's report, byte for byte.

test/months.py compares whole months and their costs from the built server with a separate model. A month's
report takes about 25 ms at 3 stations, and 0.6 s at the limit of 32. A batch of 5,000 samples takes about
0.1 s and 0.3 s. A page of costs takes about 0.1 s for each customer with a full month at 32 stations, so
20 s for 200 of them, and that route may run for 10 minutes. If an emergency lists stations, and doesn't cover
a customer by name or by their terms, their month's samples are read to tell. At 32 stations, that adds about
30 ms to a day in that emergency, and to a page of costs for each such customer that it passes.
test/full_page.py asks for a full page at one station each, and test/long_lists.py declares 5,000 emergencies
with the longest lists.
