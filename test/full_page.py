#!/usr/bin/env python3
"""Asks the built server for a full page of an emergency's costs, with a full month for each customer."""
from datetime import datetime, timezone

from built_server import call, running, stamp

FIRST = int(datetime(2025, 1, 1, tzinfo=timezone.utc).timestamp())
STARTS = [stamp(start) for start in range(FIRST, FIRST + 31 * 86400, 300)]
NAMES = [f"customer-{number:03}" for number in range(201)]
TERMS = {"stations": ["ponce"], "committed_mbps": 100, "monthly_fee": 500, "burst_price_per_mbps": 2}

with running():
    token = call("POST", "/keys", {"label": "x", "role": {"kind": "collector", "station": "ponce"}})["token"]
    for number, name in enumerate(NAMES):
        call("PUT", f"/customers/{name}", {"name": name})
        call("PUT", f"/customers/{name}/contracts/2025-01", TERMS)

        # Each customer is `number` + 1 Mbps over the commitment on the 20th and the 21st, and just at
        # it otherwise. That's 576 bursts, and 446 are free.
        rates = {"20": (101 + number) * 10**6, "21": (101 + number) * 10**6}
        samples = [
            {"customer": name, "start": start, "bits_per_second": rates.get(start[8:10], 10**8)}
            for start in STARTS
        ]
        for batch in samples[:5000], samples[5000:]:
            assert call("POST", "/samples", {"samples": batch}, token)["stored"] == len(batch)

    declared = call("POST", "/emergencies", {
        "start": "2025-01-20T00:02:30Z", "end": "2025-01-20T23:57:30Z", "reason": "anchor",
        "stations": ["ponce"],
    })
    path = f"/emergencies/{declared['id']}/months/2025-01?limit=200"
    first = call("GET", path)
    second = call("GET", f"{path}&cursor={first['next']}")
    assert len(first["items"]) == 200 and second["next"] is None
    assert first["items"] + second["items"] == [
        {"customer": name, "bursts_excused": 288, "bill": 500, "bill_without": 502 + 2 * number,
         "cost": 2 + 2 * number}
        for number, name in enumerate(NAMES)
    ]

    # Only the last customer ever lands at nassau, so this page reads everyone else's month in vain.
    moved = {**TERMS, "stations": ["nassau"]}
    call("PUT", f"/customers/{NAMES[-1]}/contracts/2025-01", moved)
    other = call("POST", "/emergencies", {
        "start": "2025-01-05T00:00:00Z", "end": "2025-01-06T00:00:00Z", "reason": "storm",
        "stations": ["nassau"],
    })
    items = call("GET", f"/emergencies/{other['id']}/months/2025-01")["items"]
    assert [item["customer"] for item in items] == NAMES[-1:]

    # Once ponce is off everyone's terms, their samples give them the same cover.
    for name in NAMES:
        call("PUT", f"/customers/{name}/contracts/2025-01", moved)
    assert call("GET", path) == first
