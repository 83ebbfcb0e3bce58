#!/usr/bin/env python3
"""Backs up and restores the built server's data folder with the commands in README.md."""
import os
import re
import shutil
import subprocess
import zlib
from pathlib import Path
from urllib.error import HTTPError

from built_server import call, fetch, running

README = (Path(__file__).parent.parent / "README.md").read_text()
TERMS = {"stations": ["nassau", "ponce"], "committed_mbps": 100, "monthly_fee": 500,
         "burst_price_per_mbps": 2, "free_burst_percent": 0}
BREAK = {"start": "2024-12-20T18:00:00Z", "end": "2024-12-22T00:00:00Z", "reason": "anchor"}


def follow(step):
    """Runs the commands that come after these words in README.md, and returns whether they worked."""
    found = re.search(rf"\*\*{step}\b.*?```sh\n(.*?)```", README, re.DOTALL)
    assert found, f"README.md doesn't say how {step.lower()}"
    return subprocess.run(["sh", "-c", found[1]], env={**os.environ, "BACKUP": "copy.tar.gz"}).returncode == 0


def issue(role):
    return call("POST", "/keys", {"label": "x", "role": role})


def report(month, key):
    return fetch("GET", f"/customers/reef/months/{month}", token=key["token"])


def is_refused(key):
    try:
        report("2024-11", key)
    except HTTPError as error:
        return error.code == 401
    return False


def unpacked(archive):
    """What's between gzip's header and its checksum, or None if that can't be unpacked."""
    try:
        return zlib.decompress(archive[10:-8], wbits=-zlib.MAX_WBITS)
    except zlib.error:
        return None


def damaged(archive):
    """Flips the first bit from the middle on that changes the contents.

    Not every bit does: the store's spare room is all zeros, and those can be packed in more than one way.
    """
    contents = unpacked(archive)
    assert contents
    for bit in range(len(archive) // 2 * 8, len(archive) * 8):
        flipped = bytearray(archive)
        flipped[bit // 8] ^= 1 << bit % 8
        if unpacked(flipped) != contents:
            return flipped
    raise AssertionError("no bit changes the contents")


os.environ["DATA"] = "data"
with running():
    call("PUT", "/customers/reef", {"name": "Reef"})
    call("PUT", "/customers/reef/contracts/2024-11", TERMS)
    reef, nassau = issue({"kind": "customer", "customer": "reef"}), issue({"kind": "collector", "station": "nassau"})
    peak = {"customer": "reef", "start": "2024-12-28T20:00:07Z", "bits_per_second": 2100 * 10**6}
    call("POST", "/samples", {"samples": [peak]}, nassau["token"])
    call("POST", "/emergencies", BREAK)
    open_report = report("2024-12", reef)
assert follow("To back up")
os.rename("copy.tar.gz", "older.tar.gz")

with running():
    call("POST", "/months/2024-12/close", {})
    closed_report = report("2024-12", reef)
    assert b'"status":"closed"' in closed_report and b'"total":4500.00' in closed_report
assert follow("To back up")
assert os.stat("copy.tar.gz").st_mode & 0o077 == 0

# A lost folder comes back, with its closed bill and its keys.
shutil.rmtree("data")
assert follow("To restore")
os.environ["DATA_THERE"] = "1"
with running():
    assert report("2024-12", reef) == closed_report
    later = issue({"kind": "customer", "customer": "reef"})
    fetch("DELETE", f"/keys/{reef['id']}")
    assert is_refused(reef)

# A damaged backup is refused, and the folder stays where it is.
Path("copy.tar.gz").write_bytes(damaged(Path("copy.tar.gz").read_bytes()))
assert not follow("To restore")
with running():
    assert report("2024-12", later) == closed_report

# An older backup undoes the close, the new key and the revocation.
os.rename("older.tar.gz", "copy.tar.gz")
assert follow("To restore")
with running():
    assert report("2024-12", reef) == open_report and is_refused(later)
