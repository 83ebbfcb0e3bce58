#!/usr/bin/env python3
"""Sends whole months of traffic to the built server, kills it, and compares what it then reports
with a plain model. The model is written from README.md, and shares nothing with the server."""
import random
from datetime import datetime, timezone
from decimal import ROUND_HALF_UP, Decimal

from built_server import call, fetch, stamp, start_server

MONTH = "2025-01"
FIRST = int(datetime(2025, 1, 1, tzinfo=timezone.utc).timestamp())
STARTS = range(FIRST, FIRST + 31 * 86400, 300)
FREE = len(STARTS) * 5 // 100
BATCH = 5000
STATIONS = [f"{number:02}".ljust(64, "s") for number in range(32)]
rng = random.Random(1)


class Account:
    """`rate(column, row)` gives a station's rate in an interval, or None if its sample is lost.
    `volume` is the Mbps from which a volume price applies, and that price."""

    def __init__(self, name, stations, committed_mbps, price, rate, volume=None):
        self.name, self.stations = name, stations
        self.committed_mbps, self.price, self.volume = committed_mbps, price, volume
        self.sent = {}
        self.rates = {
            (station, start): bits
            for column, station in enumerate(stations)
            for row, start in enumerate(STARTS)
            if (bits := rate(column, row)) is not None
        }

    def set_terms(self, stations):
        self.stations = stations
        call("PUT", f"/customers/{self.name}/contracts/{MONTH}", {
            "stations": self.stations,
            "committed_mbps": self.committed_mbps,
            "monthly_fee": 4000,
            "burst_price_per_mbps": float(self.price),
            "volume": self.volume and {"from_mbps": self.volume[0], "price_per_mbps": float(self.volume[1])},
        })

    def send(self, tokens):
        call("PUT", f"/customers/{self.name}", {"name": "n" * 500})
        self.set_terms(self.stations)
        for station in self.stations:
            self.sent[station] = {
                start: {"customer": self.name, "start": stamp(start + rng.randint(-150, 149)),
                        "bits_per_second": self.rates[station, start]}
                for start in STARTS if (station, start) in self.rates
            }
            samples = list(self.sent[station].values())
            rng.shuffle(samples)
            for at in range(0, len(samples), BATCH):
                batch = samples[at:at + BATCH]
                receipt = call("POST", "/samples", {"samples": batch}, tokens[station])
                assert receipt == {"stored": len(batch), "duplicates": 0, "rejected": []}, receipt

    def correct(self, tokens):
        """Discards a station's 40 busiest samples, takes every other discard back, and sends them
        all again in a full batch."""
        station = self.stations[-1]
        sent = self.sent[station]
        busiest = sorted(sent, key=lambda start: -self.rates[station, start])[:BATCH]
        rejected = []
        for index, start in enumerate(busiest[:40]):
            named = f"{station}/{sent[start]['start']}?bits_per_second={self.rates[station, start]}"
            fetch("DELETE", f"/customers/{self.name}/samples/{named}")
            if index % 2:
                fetch("DELETE", f"/customers/{self.name}/discards/{named}")
            else:
                del self.rates[station, start]
                rejected.append({"index": index, "reason": "discarded"})
        receipt = call("POST", "/samples", {"samples": [sent[start] for start in busiest]}, tokens[station])
        assert receipt == {"stored": 20, "duplicates": len(busiest) - 40, "rejected": rejected}, receipt

    def is_covered(self, emergency):
        stations, customers = emergency["stations"], emergency["customers"]
        return not stations + customers or self.name in customers or any(
            station in self.stations or self.sent.get(station) for station in stations
        )

    def list_charge(self, bits):
        price = self.volume[1] if self.volume and bits >= self.volume[0] * 10**6 else self.price
        return Decimal(max(bits - self.committed_mbps * 10**6, 0)) / 10**6 * Decimal(price)

    def bill(self, emergencies):
        """Returns the bursts used, the total, and the start and rate of the interval that sets it."""
        times = [emergency["times"] for emergency in emergencies if self.is_covered(emergency)]
        totals = {}
        for (_, start), bits in self.rates.items():
            totals[start] = totals.get(start, 0) + bits
        ranked = {
            start: total for start, total in totals.items()
            if not any(began < start + 450 and ended > start - 150 for began, ended in times)
        }
        billed = sorted(ranked.values(), reverse=True)[FREE]
        setter = min(start for start, total in ranked.items() if total == billed)
        committed = self.committed_mbps * 10**6
        bursts = sum(total > committed for total in ranked.values())
        charge = self.list_charge(billed)
        if self.volume and billed < self.volume[0] * 10**6:
            charge = min(charge, self.list_charge(self.volume[0] * 10**6))
        return bursts, 4000 + charge.quantize(Decimal("0.01"), ROUND_HALF_UP), setter, billed

    def cost(self, emergency, emergencies):
        bursts, bill, _, _ = self.bill(emergencies)
        all_bursts, without, _, _ = self.bill([other for other in emergencies if other is not emergency])
        return {"customer": self.name, "bursts_excused": all_bursts - bursts, "bill": bill,
                "bill_without": without, "cost": without - bill}

    def check(self, emergencies):
        bursts, total, setter, billed = self.bill(emergencies)
        report = call("GET", f"/customers/{self.name}/months/{MONTH}")
        assert (report["bursts_used"], report["bursts_remaining"]) == (bursts, max(FREE - bursts, 0))
        assert report["lowest_possible_bill"]["total"] == total
        assert len(report["emergencies"]) == sum(map(self.is_covered, emergencies))
        shown = report["price_setting_interval"]
        assert (shown["start"], shown["bits_per_second"]) == (stamp(setter), billed)
        assert sum(sample["bits_per_second"] for sample in shown["samples"]) == billed
        assert shown in call("GET", f"/customers/{self.name}/days/{shown['start'][:10]}")["intervals"]

        missing = [
            (station, start) for station in self.stations for start in STARTS
            if (station, start) not in self.rates
        ]
        assert sum(each["count"] for each in report["missing_samples"]) == len(missing)
        gaps = call("GET", f"/customers/{self.name}/months/{MONTH}/missing")["gaps"]
        seconds = {stamp(start): start for start in range(FIRST, STARTS.stop + 1, 300)}
        assert missing == [
            (gap["station"], start) for gap in gaps
            for start in range(seconds[gap["start"]], seconds[gap["end"]], 300)
        ]


def usual_rate(_column, _row):
    return None if rng.random() < 0.2 else rng.randrange(10**9)


# Its terms lose every station but the first, once its samples are in. The second never sent any.
moved = Account("moved", STATIONS[-4:], 10, "1", lambda column, _row: None if column == 1 else rng.randrange(10**6))
accounts = [
    moved,
    Account("over", STATIONS[:3], 1000, "5.4321", usual_rate),
    Account("within", STATIONS[:3], 2400, "5.4321", usual_rate),
    # These are billed near 2,200 Mbps, which is past, just short of, and far short of a volume price.
    Account("heavy", STATIONS[:3], 1000, "5.4321", usual_rate, volume=(1500, "3.2109")),
    Account("nearly", STATIONS[:3], 1000, "5.4321", usual_rate, volume=(2500, "3.2109")),
    Account("light", STATIONS[:3], 1000, "5.4321", usual_rate, volume=(9000, "3.2109")),
    # The highest threshold and volume price, at the highest rates.
    Account("heaviest", STATIONS[-3:], 0, "10000", lambda _column, _row: 10**14 - rng.randrange(3),
            volume=(10**8, "9999.9999")),
    # The most samples that a month can have, at the highest rates and price.
    Account("c" * 64, STATIONS, 0, "10000", lambda _column, _row: 10**14 - rng.randrange(3)),
    # The most gaps that a month can have.
    Account("patchy", STATIONS, 10, "1", lambda _column, row: rng.randrange(10**6) if row % 2 else None),
]
names = [account.name for account in accounts]
long_breaks = [
    {"times": (FIRST - 86400, FIRST + 4000), "stations": [], "customers": []},
    {"times": (FIRST + 10**6, FIRST + 10**6 + 3 * 86400), "stations": [], "customers": []},
    # This overlaps the one before it, and covers only some of the accounts.
    {"times": (FIRST + 12 * 10**5, FIRST + 2 * 10**6), "stations": STATIONS[-1:], "customers": ["over", "heavy", "nearly"]},
]
breaks = long_breaks + [
    {"times": (began, began + 1), "stations": rng.sample(STATIONS, rng.randrange(3)),
     "customers": rng.sample(names, rng.randrange(3))}
    for began in rng.sample(range(FIRST, STARTS.stop), 200)
]

server = start_server()
try:
    tokens = {
        station: call("POST", "/keys", {"label": "x", "role": {"kind": "collector", "station": station}})["token"]
        for station in STATIONS
    }
    for account in accounts:
        account.send(tokens)
        account.correct(tokens)
    moved.set_terms(moved.stations[:1])
    for each in breaks:
        began, ended = each["times"]
        each["id"] = call("POST", "/emergencies", {
            "start": stamp(began), "end": stamp(ended), "reason": "anchor",
            "stations": each["stations"], "customers": each["customers"],
        })["id"]
    call("POST", f"/months/{MONTH}/close", {})

    server.kill()
    server.wait()
    server = start_server()
    for account in accounts:
        account.check(breaks)
    for each in long_breaks:
        assert call("GET", f"/emergencies/{each['id']}/months/{MONTH}")["items"] == [
            account.cost(each, breaks)
            for account in sorted(accounts, key=lambda account: account.name) if account.is_covered(each)
        ]

    # This reply takes about as much CPU time as a request is given, so one try could be lucky.
    longest = f"/customers/patchy/months/{MONTH}/missing"
    expected = fetch("GET", longest)
    for _ in range(40):
        assert fetch("GET", longest) == expected

    server.terminate()
    assert server.wait(30) == 0, "the server didn't stop cleanly"
finally:
    server.kill()
