#!/usr/bin/env python3
"""Runs README.md's example against the built server, with only the address and the token changed."""
import json
import os
import re
import subprocess
from pathlib import Path

from built_server import ADMIN, running

README = (Path(__file__).parent.parent / "README.md").read_text()

example = re.search(r"## Billing a month.*?```sh\n(.*?)```", README, re.DOTALL)[1]
example = example.replace("http://127.0.0.1:8080", os.environ["URL"]).replace("choose-a-long-random-token", ADMIN)
with running():
    replies = subprocess.run(["sh", "-ec", example], check=True, stdout=subprocess.PIPE, text=True).stdout

assert '"error"' not in replies, replies
report = json.loads(replies[replies.rindex('{"customer":"reef","month"'):])
assert report["status"] == "closed" and report["lowest_possible_bill"]["total"] == 600
setter = report["price_setting_interval"]
assert (setter["start"], setter["bits_per_second"]) == ("2026-12-10T20:00:00.000Z", 150 * 10**6)
