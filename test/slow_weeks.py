#!/usr/bin/env python3
"""Proposes weeks that are within every limit, but are made to be slow to plan."""
import random
import signal
import threading
import time

from client import Shop, kit, server


def propose_in_time(shop, status):
    reply = shop.propose(status)
    assert shop.seconds < 35, shop.seconds
    return reply


def crowded_shop():
    """The shelf has barely enough, in numbers that many lines share, so each piece moves many others."""
    shop, rng, size = Shop("crowded"), random.Random(1), 49_000
    rows = [(n // 150, "4L60E", 1999, f"P{n}", rng.randint(500, 999)) for n in range(size)]
    shop.upload(rows[:30_000])
    shop.accept(shop.propose())
    shop.upload(rows[30_000:])
    shop.call("PUT", "/suppliers/acme", {
        "items": [{"sku": f"P{n}", "price": rng.randint(1, 9_999)} for n in range(size)]
        + [kit(f"PACK{n}", 100, [(f"N{n}", 10)]) for n in range(100)],
        "replacements": [
            {"old_part": f"P{n}", "new_part": f"N{new}"} for n in range(size) for new in rng.sample(range(size), 3)
        ],
    })
    shop.stock([f"N{n}" for n in range(size)], 780)
    return shop


def slow_down(process, seconds):
    """Lets the server run for only a moment in each second."""
    time.sleep(0.1)
    for _ in range(seconds):
        process.send_signal(signal.SIGSTOP)
        time.sleep(1)
        process.send_signal(signal.SIGCONT)
        time.sleep(0.005)


def any_slow_week_is_refused(shop, process):
    """Slowing the whole server stands for any step of planning that some week could drag out."""
    def stored():
        return [shop.send("GET", path) for path in ["/proposal", "/lists", "/backorders", "/stock"]]

    before = stored()
    brake = threading.Thread(target=slow_down, args=(process, 30))
    brake.start()
    try:
        assert propose_in_time(shop, 422)["error"] == "too_large"
    finally:
        brake.join()
    assert stored() == before


with server() as process:
    crowded = crowded_shop()
    propose_in_time(crowded, 201)
    any_slow_week_is_refused(crowded, process)
