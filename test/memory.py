#!/usr/bin/env python3
"""Fills shops' batches to their quota, and looks at what that costs the built server."""
import itertools
import pathlib
import re

from client import Shop, kit, server

# The shapes are filled to this fraction of the usual quota.
SCALE = 20


def memory_at_start(data):
    """The bytes that count toward the server's limit, once it has read this folder."""
    with server(STET_MEMORY="1G", DATA=data):
        pass
    return int(re.search(r"Data and code now use (\d+) MB", pathlib.Path("server.log").read_text())[1]) << 20


def fill(data, source, jobs, lines, width=40, replacements=0, suppliers=1, spares=0):
    """Accepts weeks of this shape up to the quota, checks their memory, and returns how many there were.

    Names have this width. The parts' source is nowhere, the shelf, or an order that's awaited or lost.
    """
    def name(*words):
        return "-".join(map(str, words)).rjust(width, "0")

    parts = [name(n) for n in range(jobs * lines)]
    catalog = {
        "items": [
            kit(name("K", n), 1, [(part, 1)] + [(name("S", at), 1) for at in range(spares)])
            for n, part in enumerate(parts) if source in ["lost", "awaited"]
        ],
        "replacements": [
            {"old_part": part, "new_part": name(n, at)} for n, part in enumerate(parts) for at in range(replacements)
        ],
    }
    settings = {"DATA": data, "BATCH_ENTRIES": str(5_000_000 // SCALE)}
    with server(**settings):
        shop = Shop(data)
        for at in range(suppliers):
            shop.call("PUT", f"/suppliers/{name(at)}", {key: each[at::suppliers] for key, each in catalog.items()})

    before = memory_at_start(data)
    with server(**settings):
        for week in itertools.count():
            if source == "shelf":
                shop.stock(parts + [each["new_part"] for each in catalog["replacements"]], 1)
            if week == 0 or source in ["shelf", "awaited"]:
                first_job = 10 ** (width - 1) + jobs * week
                rows = [(first_job + at // lines, name("M"), "", part, 1 + replacements) for at, part in enumerate(parts)]
                shop.upload(rows, bench="B" * (2 * width - 1))
            if not (batch := shop.accept_unless_full()):
                break
            for order in batch["plan"]["orders"] if source == "lost" else []:
                shop.deliver(batch, order["supplier"], missing=order["lines"])

    megabytes = (memory_at_start(data) - before) * SCALE / 1e6
    print(f"{data}: room for {week * SCALE} batches, in {megabytes:.0f} MB")
    assert week > 0 and megabytes <= 800, (data, week, megabytes)
    return week * SCALE


def batches_stay_within_800_mb():
    fill("long-names", "nowhere", jobs=16, lines=150)
    fill("short-names", "nowhere", jobs=40, lines=150, width=1)
    fill("most-lines", "nowhere", jobs=200, lines=150)
    fill("numbers", "nowhere", jobs=2, lines=150, replacements=32)
    fill("shelf-picks", "shelf", jobs=1, lines=150, replacements=32)
    fill("jobs", "awaited", jobs=200, lines=1)
    fill("items", "lost", jobs=7, lines=150)
    fill("most-items", "lost", jobs=70, lines=150)
    fill("suppliers", "lost", jobs=4, lines=150, suppliers=50)
    fill("kit-contents", "lost", jobs=2, lines=150, spares=8)

    # Each ordinary part is an item of its own, and has a replacement.
    assert fill("ordinary", "awaited", jobs=30, lines=30, width=12, replacements=1) >= 20 * 365.25 / 7


batches_stay_within_800_mb()
