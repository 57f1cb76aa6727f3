#!/usr/bin/env python3
"""Tries to make one shop cost the built server far more than it sends."""
import collections

from client import Shop, kit, server


def writes_are_quick(jobs):
    """No write takes much longer than planning does, since every other shop's writes wait for it.

    The week has 9,900 uncertain fits, in 150 lines that this many jobs share out.
    """
    shop, seconds = Shop(f"doubtful-{jobs}"), collections.defaultdict(list)
    replacements = [{"old_part": f"P{n % 150}", "new_part": f"{n:040}", "is_uncertain": True} for n in range(9_900)]
    items = [kit(each["new_part"], 1, [(each["new_part"], 2)]) for each in replacements]

    def timed(step, reply):
        seconds[step].append(shop.seconds)
        return reply

    for week in range(3):
        rows = [(1_000 * week + line % jobs, "M", 2000, f"P{line}", 4 + (week == 0)) for line in range(150)]
        timed("catalog", shop.call("PUT", "/suppliers/a", {"items": items, "replacements": replacements}))
        shop.upload(rows)
        timed("answer", shop.answer_all(shop.propose(), count=9_900))
        timed("list again", shop.upload(rows))
        proposal = timed("plan", shop.propose())
        batch = timed("accept", shop.accept(proposal))
        timed("deliver", shop.deliver(batch, "a"))

    for step, taken in seconds.items():
        assert min(taken) < 5 * max(seconds["plan"]), (jobs, step, taken, seconds["plan"])


def propose_through_hub(shop, replacements, jobs, status):
    """Each job's 150 lines lead to HUB, and from there through these replacements."""
    to_hub = [{"old_part": f"P{line}", "new_part": "HUB"} for line in range(150)]
    shop.call("PUT", "/suppliers/a", {"replacements": to_hub + replacements})
    shop.upload([(job, "M", 2000, f"P{line}", 1) for job in range(jobs) for line in range(150)])
    shop.propose(status)
    assert shop.seconds < 20


def following_replacements_is_bounded():
    shop = Shop("replaced")
    family = ["HUB"] + [f"{n:040}" for n in range(98)]
    repeats = [{"old_part": "HUB", "new_part": new} for new in family[1:]] * 1_500
    web = [{"old_part": old, "new_part": new} for old in family for new in family if old != new] * 10
    for tangle in [repeats, web, [{**each, "is_uncertain": True} for each in web]]:
        propose_through_hub(shop, tangle, jobs=13, status=422)

    for other_unit in [{"model": "OTHER"}, {"last_year": 1999}]:
        propose_through_hub(shop, [{"old_part": "HUB", "new_part": "X", **other_unit}] * 199_000, jobs=200, status=422)

    # The most lines still have room for the most suppliers, who all list one chain of numbers.
    chain = [{"old_part": old, "new_part": new} for old, new in zip(family[:4], family[1:])]
    propose_through_hub(shop, chain * 100, jobs=200, status=201)


def answers_dont_pile_up():
    """Each new catalog asks 10,000 new questions, and the lists keep the old answers."""
    shop = Shop("fickle")
    rows = [(job, "M", 2000, "OLD", 1) for job in range(200)]
    shop.upload(rows)

    def approve_new_numbers(catalog, status):
        numbers = [f"{catalog}-{n}" for n in range(50)]
        replacements = [{"old_part": "OLD", "new_part": new, "is_uncertain": True} for new in numbers]
        shop.call("PUT", "/suppliers/a", {"items": [{"sku": numbers[0], "price": 1}], "replacements": replacements})
        shop.answer_all(shop.propose(), status=status, count=10_000)

    for catalog in range(10):
        approve_new_numbers(catalog, 204)
    approve_new_numbers(10, 409)

    for job in range(200):
        shop.call("DELETE", f"/lists/{job}")
    shop.upload(rows)
    approve_new_numbers(10, 204)


def spares_dont_overfill_the_shelf():
    """A delivery whose spares would go over the stock's quota waits until the owner makes room."""
    shop = Shop("overstocked")
    shop.stock([f"P{n}" for n in range(100_000)], 1)
    shop.call("PUT", "/suppliers/acme", {"items": [kit("TEN", 90, [("SEAL", 10)])]})
    shop.upload([(101, "4L60E", 1999, "SEAL", 1)])
    batch = shop.accept(shop.propose())
    assert shop.deliver(batch, "acme", status=409)["error"] == "conflict"
    assert shop.call("GET", f"/batches/{batch['id']}/deliveries")["suppliers"] == []

    shop.stock(["P0"], 0)
    shop.deliver(batch, "acme")
    shop.upload([(102, "4L60E", 1999, "SEAL", 9)])
    plan = shop.propose()["plan"]
    assert (plan["total"], plan["unavailable"]) == (0, [])


with server():
    for jobs in [1, 10, 150]:
        writes_are_quick(jobs)
    following_replacements_is_bounded()
    answers_dont_pile_up()
    spares_dont_overfill_the_shelf()
