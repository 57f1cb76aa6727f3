#!/usr/bin/env python3
"""Proposes weeks that are within every limit, but are made to be slow to plan."""
import random

from client import Shop, kit, server


def plans_or_refuses_in_time(shop):
    before = [shop.send("GET", path) for path in ["/proposal", "/lists", "/backorders", "/stock"]]
    status, reply = shop.send("POST", "/proposal")
    assert shop.seconds < 35, (shop.name, status, shop.seconds)
    if status != 201:
        assert (status, reply["error"]) == (422, "too_large"), reply
        assert [shop.send("GET", path) for path in ["/proposal", "/lists", "/backorders", "/stock"]] == before


def crowded_shelf():
    """The shelf has barely enough, in numbers that many lines share, so each piece moves many others."""
    shop, rng, size = Shop("crowded"), random.Random(1), 49_000
    rows = [(n // 150, "4L60E", 1999, f"P{n}", rng.randint(500, 999)) for n in range(size)]
    shop.upload(rows[:30_000])
    shop.call("POST", "/batches", {"proposal": shop.call("POST", "/proposal")["id"]})
    shop.upload(rows[30_000:])
    shop.call("PUT", "/suppliers/acme", {
        "items": [{"sku": f"P{n}", "price": rng.randint(1, 9_999)} for n in range(size)]
        + [kit(f"PACK{n}", 100, [(f"N{n}", 10)]) for n in range(100)],
        "replacements": [
            {"old_part": f"P{n}", "new_part": f"N{new}"} for n in range(size) for new in rng.sample(range(size), 3)
        ],
    })
    shop.stock([f"N{n}" for n in range(size)], 780)
    plans_or_refuses_in_time(shop)


with server():
    crowded_shelf()
