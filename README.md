# Burstable Cable Capacity

This is an HTTP service that bills undersea cable customers on their near-peak traffic. Collectors at the landing
stations send it traffic samples, engineers declare emergencies after a cable break, and an admin keeps each
customer's terms and closes each month. Customers see how many free bursts they have left, the lowest bill that's
still possible, and the five minutes that set their price.

A month's bill is worked out in four steps:

1. Each sample goes, unchanged, into the five-minute UTC interval that it overlaps most. A customer's samples in an
   interval are added up across stations.
2. Intervals in an emergency that covers the customer are set aside, and so are those with no samples.
3. The rest are ranked, and the busiest are forgiven as free bursts. That's 5% of the month's intervals, unless the
   terms say otherwise.
4. The next busiest interval sets the price, and in a tie the earliest is shown. The bill is the monthly fee, plus
   the burst price for each Mbps of that interval's total above the committed rate. Money is in US dollars.

NOTES.md has the finer rules, and AGENTS.md is a guide to the code.

## Billing a month

Build the server, and start it:

    stet build
    ADMIN_TOKENS=root:[REDACTED] tmp/main

Then run this in another shell, while the data folder is still empty. It signs up a customer, sends their samples
from two stations, declares an emergency, closes December 2026 and asks for the bill. The customer has no free
bursts, so one interval is enough to set a price.

```sh
URL=http://127.0.0.1:8080
admin() { curl -s -H 'Authorization: Bearer [REDACTED]' "$@"; }
key() { admin $URL/keys --json "$1" | sed 's/.*"token":"\([^"]*\)".*/\1/'; }

admin -X PUT $URL/customers/reef --json '{"name": "Reef Networks"}'
admin -X PUT $URL/customers/reef/contracts/2026-12 --json '{"stations": ["nassau", "kingston"],
  "committed_mbps": 100, "monthly_fee": 500, "burst_price_per_mbps": 2, "free_burst_percent": 0}'

for station in nassau kingston; do
  token=$(key '{"label": "collector", "role": {"kind": "collector", "station": "'$station'"}}')
  curl -s -H "Authorization: Bearer $token" $URL/samples --json '{"samples": [
    {"customer": "reef", "start": "2026-12-10T20:00:07Z", "bits_per_second": 75000000},
    {"customer": "reef", "start": "2026-12-20T20:00:07Z", "bits_per_second": 900000000}]}'
done

admin $URL/emergencies --json '{"start": "2026-12-20T18:00:00Z", "end": "2026-12-22T00:00:00Z",
  "reason": "Anchor strike", "stations": ["kingston"]}'
admin -X POST $URL/months/2026-12/close

token=$(key '{"label": "Reef", "role": {"kind": "customer", "customer": "reef"}}')
curl -s -H "Authorization: Bearer $token" $URL/customers/reef/months/2026-12
```

The 1,800 Mbps on the 20th is in the emergency, so it's free. The report's `price_setting_interval` is the 150 Mbps
on the 10th, and the `total` of its `lowest_possible_bill` is 600.00.

While a month is open, that figure is the bill if no more traffic arrives. Late samples can raise it, and only staff
can lower it, by an emergency, a discard or new terms. Once the report's `status` is `closed`, it's the final bill.

## Using the service

An admin may also do what an engineer may, and an engineer may see every customer's account. A month is written as
`2026-12`, and a day as `2026-12-10`.

| Route | Who | What it does |
|-|-|-|
| `GET /customers/:customer/months/:month` | the customer | Reports the bursts and the bill. The month may be `current`. |
| `GET /customers/:customer/months/:month/missing` | the customer | Lists each station's gaps. |
| `GET /customers/:customer/days/:day` | the customer | Shows a day's 288 intervals and their samples. |
| `GET /customers/:customer`, `GET /customers/:customer/contracts` | the customer | Shows their name, or their terms. |
| `POST /samples` | a collector | Stores a batch from its own station. |
| `GET`, `POST /emergencies`; `PUT`, `DELETE /emergencies/:id` | an engineer | Lists, declares, edits or withdraws emergencies. |
| `GET /emergencies/:id/months/:month` | an engineer | Shows what an emergency cost. |
| `DELETE /customers/:customer/samples/:station/:start?bits_per_second=N` | an engineer | Discards a wrong sample. |
| `DELETE /customers/:customer/discards/:station/:start?bits_per_second=N` | an engineer | Takes a discard back. |
| `GET /customers` | an engineer | Lists the customers. |
| `PUT /customers/:customer` | an admin | Adds or renames a customer. |
| `PUT /customers/:customer/contracts/:month` | an admin | Sets or corrects the terms from that month on. |
| `DELETE /customers/:customer/contracts/:month` | an admin | Ends the service from that month on. |
| `POST /months/:month/close` | an admin | Makes every bill up to that month final. |
| `GET`, `POST /keys`; `DELETE /keys/:id` | an admin | Lists, issues or revokes keys. |
| `GET /healthz` | anyone | Says whether the server is ready. |

A key's `kind` is `engineer`, `collector` or `customer`, and its token is shown once. A list is
`{"items": […], "next": …}`, and takes `?limit=` and `?cursor=`. A page may be shorter than its limit, so follow
`next` until it's null. An error is `{"error": "month_closed", "message": "…"}`. A write can be retried safely under
an `Idempotency-Key` header, though a repeat of `POST /keys` gets 409 and not the token.

### Sending samples

A batch holds up to 5,000 samples in 1 MiB, and is safe to send again. It's answered with
`{"stored": 1, "duplicates": 0, "rejected": [{"index": 1, "reason": "conflict"}]}`. The other reasons are
`not_finished`, `discarded`, `not_contracted` and `month_closed`.

**Poll on the five-minute marks** (10:00:00, 10:05:00 and so on, in UTC), at every station. A few seconds
late does no harm. A sample from any other time is still accepted, and goes to the nearest interval, which
can cost a customer money:

- One burst can use up two. A station's samples from 10:02:29 and 10:02:30 go to different intervals,
  though they measure almost the same traffic.
- Peaks at different times can be added up. Two stations' samples from 09:57:30 and 10:02:29 go to the
  same interval, though they share one second. At 90 Mbps each, the example's terms then bill $660, not $500.
- Near the middle of an interval, jitter puts two samples in one interval and none in the next. The
  second is rejected as a `conflict`, and the customer's report shows a gap.

To discard a sample, name its start, at any offset, and its rate. It's then rejected if it's sent again. Taking the
discard back stores nothing, but lets the collector send it again. Both calls get 404 if nothing matches.

### Emergencies

Declare an emergency with no `end` while it's going on. Its `stations` and `customers` say who was hit, with up to
200 ids each. It covers a customer in a month if it names them, if it lists a station that's in their terms or that
they have a saved sample from in that month, or if both lists are empty. It excuses each of their intervals that's
within 150 seconds of it, at all their stations. One from 10:00 to 11:00 excuses those that start from 09:55 to 11:00.

**A station that's in nobody's terms, for any month, gets 400 `unknown_station`,** even if there are samples from
it. So declare the emergency first, before you take a broken station off the last terms that list it, or else name
its customers. A customer who doesn't exist gets 400 `unknown_customer`.

A PUT keeps an end or a list that it leaves out, and `"end": null` takes the end off. A PUT that would take off the
last id gets 409 `would_cover_everyone`.

An emergency's cost has an item for each covered customer, such as
`{"customer": "reef", "bursts_excused": 1, "bill": 600.00, "bill_without": 2100.00, "cost": 1500.00}`.

### Ending a service, and closing a month

Deleting terms ends the service, and doesn't go back to earlier terms. If that would drop terms that are dated that
month or later, or take the service from a month that has a sample, it gets 409 `confirm_needed` and changes nothing.
Add `?confirm=true` to go ahead.

Closing a month can't be undone. If an emergency in what would be closed has no end, the call gets 409
`emergency_not_ended`, with that emergency's id, and closes nothing. An estimated end is enough.

### A volume price

Terms may have one more field, as in `"volume": {"from_mbps": 1100, "price_per_mbps": 1.50}`. When the
month's billed rate is `from_mbps` or more, all of it that's above the commitment is charged at that price,
in place of the burst price. Forgiven and excused intervals don't count toward it.

At a lower rate the burst price applies, but **the charge never goes above what `from_mbps` would cost.**
Otherwise more traffic could lower a bill, and an emergency could raise one. With 100 Mbps committed, a fee
of $500, a burst price of $2 and the `volume` above:

| Billed rate | Burst charge | Bill | Without the volume price |
|-|-|-|-|
| 600 Mbps | 500 × $2 = $1,000 | $1,500 | $1,500 |
| 850 Mbps | 750 × $2 = $1,500 | $2,000 | $2,000 |
| 1000 Mbps | $1,500, as for 1100 Mbps | $2,000 | $2,300 |
| 1100 Mbps | 1000 × $1.50 = $1,500 | $2,000 | $2,500 |
| 2100 Mbps | 2000 × $1.50 = $3,000 | $3,500 | $4,500 |

`from_mbps` is a whole number, above `committed_mbps` and at most 100,000,000. `price_per_mbps` has up to four
decimal places, and is above 0 and below the burst price. Both are needed. Terms that leave `volume` out, or
give null, have none, so send it again with each later set of terms that should keep it.

## Running the server

It speaks plain HTTP, so put TLS in front of it. These environment variables are its settings:

| Variable | What it sets |
|-|-|
| `ADMIN_TOKENS` | The admins, as `name:token` pairs with commas between them |
| `HOST`, `PORT` | Where it listens, which is 127.0.0.1 and 8080 by default |
| `HOSTS` | The names that it answers to |
| `DATA` | The data folder, which is `data` by default |
| `STET_MEMORY` | The limit on its memory, such as `2G` |

### Memory and speed

Without `STET_MEMORY`, the server may use all of its container's or its machine's memory, and many large reports at
once can take several gigabytes. With it, the server stays under that limit, and turns away more callers when it's busy.

A month's report takes about 30 ms at 3 stations, and about half a second at the limit of 32. A batch of 5,000
samples takes 0.1 to 0.3 s. A page of costs takes about 0.1 s for each customer with a full month at 32 stations, and
may run for 10 minutes. Where only a customer's samples can tell whether they're covered, reading those adds up to
40 ms to a day's reply, or to that customer's part of a page of costs.

### Backups

**Closed bills depend on the data folder.** A bill isn't stored, but is worked out from the samples, terms and
emergencies there each time it's shown. If the folder is lost, or one bit in it is damaged, only a backup can
bring that bill back. **`/healthz` doesn't look for damage,** and nor does starting the server read every sample.
So it can say ok while a report gets 500 `damaged`.

Back up after each close, before each upgrade, and as often in between as you can't afford to lose samples.
Run these commands in the server's working folder, with `BACKUP` set to the backup's file, as in
`BACKUP=/backups/2027-01-07.tar.gz`. If `DATA` names another folder, write that in place of `data`.

**To back up,** stop the server with SIGTERM or Ctrl-C, and wait for it to exit. A copy that's made while it runs
may be useless. Then run this, with a new name for each backup, and start the server again:

```sh
(umask 077 && tar -czhf "$BACKUP" -C data . && sync "$BACKUP")
```

Copy the file to another machine, and keep it private, since it has every customer's traffic and prices. Keep
older ones too: a backup of a damaged folder has the same damage. To check one, restore it somewhere else, and
ask for each customer's closed months. The server isn't told of these backups, so its log still says that it
knows of none.

**To restore,** stop the server, and run this. It checks the file, and sets aside any folder that's there:

```sh
gzip -t "$BACKUP" &&
  { [ ! -e data ] || mv data "data.set-aside-$(date +%s)"; } &&
  mkdir -m 700 data && tar -xzf "$BACKUP" -C data && sync
```

If that succeeds, start the same release or a later one. `ADMIN_TOKENS` isn't in the backup, so set it as before.
With `DATA_THERE=1`, the server refuses to start on an empty folder.

**A restore undoes everything since the backup,** even what was acknowledged:

- Months that were closed since are open again, and their bills can change. Redo the rest of this list, and compare
  each bill with the one that was sent, before closing them again.
- Samples are gone, until the collectors send them again. Discards, and take-backs of them, are undone too, so
  a sample that was discarded can count again.
- Customers, terms, ends of service and emergencies are as they were at the backup.
- **Keys that were revoked since work again,** so revoke them again. Those that were issued since don't work.
- A write that's retried under an `Idempotency-Key` from after the backup is carried out anew.

### Earlier releases

This release opens the data folders of all earlier ones, and their closed bills stay as they were. So samples give no
cover in a month that was closed by a release from before they did. A discard that was made under a release that kept
no record of them isn't remembered, so that sample is stored if it's sent again.

Going back may take a backup. Once a discard has been remembered, an emergency has been given a list, or terms a
volume price, a release from before that feature won't open the folder. Nor will one from before samples gave cover,
once a later release has closed a month.

## What's proved, and what's only tested

`stet prove --thorough` checks the proofs, and `stet test --thorough --scripts` runs the tests.

### Proved

These have the numbers of the rules in NOTES.md. Each names the function to start from, which is under src/.

1. A bill is made from just that customer's saved samples for the month, added up across stations (`report`).
2. The bursts, the interval that sets the price and the charge are those of the four steps above, to the nearest
   cent. Traffic within the remaining free bursts costs nothing (`bill_for`, `remaining_bursts_are_free`).
3. A batch saves just the samples that its receipt doesn't reject, and rejects none that it could store. Only a
   discard removes one. The gaps are just the samples that the terms' stations owe by now, and that aren't saved
   (`record_all`, `samples_stay`, `gaps_in`).
4. A customer is excused just the intervals that "Emergencies" describes (`excuses_in`). Their samples from such an
   emergency change no part of their bill, so long as the same emergencies cover them, which a discard can change and
   a batch can't (`emergency_samples_change_no_bill`). No terms take away the cover that a sample gives
   (`no_terms_bill_a_broken_station`). An emergency that doesn't cover them in a month changes none of their reports
   for it (`uncovering_emergency_is_hidden`).
5. No batch lowers a bill, or gives back a burst (`more_samples_never_lower_a_bill`).
6. After any changes, a closed month's report shows the same terms, bursts, charges and price-setting interval
   (`closed_bill_never_changes`).
7. A customer's month, gaps and days give away nothing of other customers, nor an emergency's reason or lists
   (`hidden_data_changes_no_report`). Once signed in, a caller passes only the checks that their role allows, and a
   customer is let into only their own account (`admit`).
8. A discard removes just the sample that it names, and no route saves that again until the discard is taken back
   (`discard_sample`, `discarded_samples_stay_out`).
9. No route closes a month over an emergency with no end, and the check for that objects to no other
   (`closing_needs_ended_emergencies`, `unended_emergency`).
10. A cost is the difference between the customer's reports with and without that emergency, and is never negative
    (`cost_for`, `cost_is_what_withdrawing_adds`).
11. A volume price never raises a bill, and terms without one pay the burst price
    (`volume_price_never_raises_a_bill`, `plain_terms_pay_the_burst_price`).
12. An unconfirmed end of service drops no terms, and leaves them in force for each month that has a sample
    (`record_end`).
13. No route widens an emergency to everyone (`emergencies_never_widen`). An edit keeps the end and the lists that it
    leaves out (`merged_with`).

### Where the proofs stop

- They assume that the library's store and calendar work as documented. Most are about calls that return, so they
  don't rule out a panic, a request that runs out of time, or a 429, 500 or 503 from a busy server.
- They're about one data folder as it goes on. Restoring a backup undoes what came after it, even a close.
- They start once a request has been parsed and its caller signed in, and end before the reply is written as JSON.
- Rules 4 and 8 need every saved sample to be under its nearest interval. That's proved of an empty store, and every
  change keeps it so, but a data folder that's already there isn't checked.
- Rules 4 and 8 leave out the closed months and the discards that "Earlier releases" describes.
- Rule 6 is proved of one version of the program, and only tested from one release to the next. A closed report's list
  of emergencies isn't part of its bill, and changes if one that runs on past the month is ended or edited.
- Rule 7's proofs say nothing of how long a reply takes, or of a route that's added later.

### Checked as the server runs

At every change, the server checks that only an admin changes customers, terms or keys or closes a month, that only
staff change emergencies or discards, and that a sample comes from its own station's collector (rule 7). It also
checks the ranges of all inputs, that an interval has at most one sample from each station (rule 3), and that no
total or charge overflows.

### Only tested

- Signing in, reading and writing JSON, and that each route asks for the right caller are only tested.
- So is the code around the proved functions: that a route hands them the right time and what was sent, saves what
  staff asked for, and pages through costs without missing anyone.
- So are the refusals: which status and reason each gets, that a month can't be closed early, that an emergency's ids
  are checked, and that only `?confirm=true` confirms.
- So are a report's `status` before it's closed, its list of emergencies, which month is `current`, and a receipt's
  split into stored and duplicates.
- Tests show that the other routes keep secrets, that acknowledged samples survive races, crashes and power cuts, and
  that earlier releases' data folders give the same bills.
- The scripts in test/ run the example and the backup steps on this page, send the largest inputs, and compare whole
  months with a separate model.
