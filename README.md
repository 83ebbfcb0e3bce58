# Burstable Cable Capacity

An HTTP service that bills undersea cable customers on their near-peak traffic, and tells them how
many free bursts remain this month.

1. Collectors send five-minute samples. Each goes, unchanged, into the five-minute UTC interval that
   it overlaps most, and a customer's samples in an interval are added up across stations.
2. Intervals in an emergency are set aside. So are those with no samples.
3. The busiest of the rest are forgiven: 5% of the month's intervals, unless the contract says otherwise.
4. The next busiest sets the price. The bill is the monthly fee, plus the burst price for each Mbps
   of that interval's total above the committed rate. Money is in US dollars.

NOTES.md has the open questions and the finer rules.

## Running it

    stet build
    ADMIN_TOKENS=root:[REDACTED] tmp/main

`ADMIN_TOKENS` is a list of `name:token` pairs, with commas between them. `HOST` and `PORT` default
to 127.0.0.1 and 8080, `DATA` is the data folder (`data`), and `HOSTS` lists the names that it answers
to. It speaks plain HTTP, so put TLS in front of it.

On an empty data folder, this bills December for a customer with no free bursts, so that one interval
is enough to set a price:

```sh
URL=http://127.0.0.1:8080
admin() { curl -s -H 'Authorization: Bearer [REDACTED]' "$@"; }
key() { admin $URL/keys --json "$1" | sed 's/.*"token":"\([^"]*\)".*/\1/'; }

admin -X PUT $URL/customers/reef --json '{"name": "Reef Networks"}'
admin -X PUT $URL/customers/reef/contracts/2026-12 --json '{"stations": ["nassau", "kingston"],
  "committed_mbps": 100, "monthly_fee": 500, "burst_price_per_mbps": 2, "free_burst_percent": 0}'

for station in nassau kingston; do
  token=$(key '{"label": "collector", "role": {"kind": "collector", "station": "'$station'"}}')
  curl -s -H "Authorization: Bearer $token" $URL/samples --json '{"samples": [
    {"customer": "reef", "start": "2026-12-10T20:00:07Z", "bits_per_second": 75000000},
    {"customer": "reef", "start": "2026-12-20T20:00:07Z", "bits_per_second": 900000000}]}'
done

admin $URL/emergencies --json '{"start": "2026-12-20T18:00:00Z", "end": "2026-12-22T00:00:00Z",
  "reason": "Anchor strike"}'
admin -X POST $URL/months/2026-12/close

token=$(key '{"label": "Reef", "role": {"kind": "customer", "customer": "reef"}}')
curl -s -H "Authorization: Bearer $token" $URL/customers/reef/months/2026-12
```

The report's `price_setting_interval` is 150 Mbps on the 10th, and its `lowest_possible_bill` is
600.00. That is the bill if no more traffic arrives, and once `status` is `closed`, it's the final bill.

## Routes

An admin may also do what an engineer may, and an engineer may see every customer's account.

| Route | Who | What |
|-|-|-|
| `GET /customers/:customer/months/:month` | the customer | Bursts used and remaining, the lowest possible bill, the interval that sets it, emergencies and counts of missing samples. The month is as in `2026-12`, or `current` |
| `GET /customers/:customer/months/:month/missing` | the customer | Each station's gaps, for a month as in `2026-12` |
| `GET /customers/:customer/days/:day` | the customer | A day's 288 intervals, with their samples |
| `GET /customers/:customer`, `GET /customers/:customer/contracts` | the customer | Their name and terms |
| `POST /samples` | a collector | Up to 5,000 samples in 1 MiB, for its own station |
| `GET`, `POST /emergencies`; `PUT`, `DELETE /emergencies/:id` | an engineer | Leave `end` out while one is going on |
| `DELETE /customers/:customer/samples/:station/:start` | an engineer | Discards a wrong sample |
| `GET /customers` | an engineer | Lists the customers |
| `PUT /customers/:customer` | an admin | Adds or renames a customer |
| `PUT`, `DELETE /customers/:customer/contracts/:month` | an admin | Sets the terms, or ends the service, from that month on |
| `POST /months/:month/close` | an admin | Makes every bill up to that month final. This can't be undone |
| `GET`, `POST /keys`; `DELETE /keys/:id` | an admin | Keys of `kind` `engineer`, `collector` or `customer`. A token is shown once |
| `GET /healthz` | anyone | Readiness |

A batch is answered with `{"stored": 1, "duplicates": 0, "rejected": [{"index": 1, "reason": "conflict"}]}`,
and is safe to send again. The other reasons are `not_finished`, `not_contracted` and `month_closed`.
A list is `{"items": […], "next": …}`, and takes `?limit=` and `?cursor=`. An error is
`{"error": "month_closed", "message": "…"}`. Any other write can be retried safely under an
`Idempotency-Key` header.

## What's proved, and what's tested

**Proved,** of any month's samples, emergencies and terms that the billing code is given:
- Intervals are ranked by their totals across stations. The billed rate is the total of one measured
  interval outside every emergency, and is the highest that's left once the free bursts are forgiven.
- The burst charge is exact to the nearest cent. Whoever stays within their free bursts pays just the fee.
- A sample that overlaps an emergency is aligned to an excused interval, and traffic in excused
  intervals changes neither the bursts remaining nor the bill.
- More traffic never lowers the bill or gives back a burst.
- The gaps that are found for a station are exactly its intervals, up to a given one, with no sample.

Also proved: no route reopens a closed month, or changes its contracts, its samples or which of its
intervals are excused. And the test of who may see an account lets a customer see only their own.

**Checked at run time:** the ranges of all inputs, that an interval has at most one sample from each
station, and that a total or a charge doesn't overflow.

**Only tested:** the calendar, including where a closed month ends and when a sample is due; finding
a month's samples, emergencies and terms in the store; writing the replies; which interval is shown
in a tie; sign-in, and that each route asks for the right caller; and that acknowledged samples
survive races, crashes and power cuts. test/months.py compares whole months from the built server
with a separate model. A month's report takes about 25 ms at 3 stations, and 0.6 s at the limit of 32.
