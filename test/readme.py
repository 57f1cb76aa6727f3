#!/usr/bin/env python3
"""Runs README.md's examples in order, and checks what it says comes of them."""
import os
import pathlib
import re
import subprocess

from client import Shop, server

readme = (pathlib.Path(__file__).resolve().parent.parent / "README.md").read_text()
examples = "".join(re.findall(r"```sh\n(.*?)```", readme, re.S)).replace(":8080", f":{os.environ['PORT']}")
stop_at_a_refusal = 'set -eo pipefail; curl() { command curl --noproxy "*" --fail-with-body "$@"; }\n'

with server():
    subprocess.run(["bash", "-c", stop_at_a_refusal + examples], check=True)

    shop = Shop("ann", is_new=False)
    [batch] = shop.call("GET", "/batches")["batches"]
    plan = shop.call("GET", f"/batches/{batch['id']}")["plan"]
    assert (plan["total"], plan["loose_total"]) == (73, 79)

    owed = [(each["job"], each["listed"], each["count"]) for each in shop.call("GET", "/backorders")["backorders"]]
    assert owed == [("101", "BAND", 1), ("102", "SEAL", 2), ("103", "SOL-1", 1)]

    proposal = shop.call("GET", "/proposal")
    assert proposal["plan"]["total"] == 93
    assert [(fit["job"], fit["new_part"]) for fit in proposal["uncertain_fits"]] == [("103", "SOL-3")]
