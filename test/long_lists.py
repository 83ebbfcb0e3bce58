#!/usr/bin/env python3
"""Declares thousands of emergencies with the longest lists, and checks that reports are still given.
One that copied every list would run out of a request's memory."""
from built_server import call, running

IDS = [f"{number:03}".rjust(64, "x") for number in range(200)]
TERMS = {"committed_mbps": 100, "monthly_fee": 500, "burst_price_per_mbps": 2}
BREAK = {"start": "2025-01-20T18:00:00Z", "end": "2025-01-22T00:00:00Z", "reason": "r" * 500}

with running():
    for name in IDS:
        call("PUT", f"/customers/{name}", {"name": name})
        call("PUT", f"/customers/{name}/contracts/2025-01", {**TERMS, "stations": [name]})
    for _ in range(5000):
        last = call("POST", "/emergencies", {**BREAK, "stations": IDS[::-1], "customers": IDS[::-1]})
    assert last["stations"] == last["customers"] == IDS
    assert call("PUT", f"/emergencies/{last['id']}", BREAK) == last
    assert call("GET", "/emergencies?limit=200")["items"][0] == last

    call("POST", "/months/2025-01/close", {})
    assert len(call("GET", f"/customers/{IDS[-1]}/months/2025-01")["emergencies"]) == 5000
    assert call("GET", f"/customers/{IDS[-1]}/days/2025-01-21")["intervals"][0]["is_emergency"]
    assert call("GET", f"/emergencies/{last['id']}/months/2025-01?limit=1")["items"][0]["cost"] == 0
