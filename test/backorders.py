#!/usr/bin/env python3
"""Takes the most back orders and the largest short deliveries through the built server."""
import collections

from client import Shop, kit, server

# The longest names, in characters that a page has to escape.
BENCH, JOB = "&" * 79, 10**39


def all_backorders(shop):
    found, cursor = [], ""
    while cursor is not None:
        page = shop.call("GET", f"/backorders?limit=1000&from={cursor}")
        found += [(each["job"], each["listed"], each["count"]) for each in page["backorders"]]
        cursor = page.get("next")
    return found


def lose(shop, batch, skus, status=204):
    """Delivers the batch's one order, with no copies of these items."""
    [order] = batch["plan"]["orders"]
    return shop.deliver(batch, order["supplier"], [line for line in order["lines"] if line["sku"] in skus], status)


def most_backorders():
    shop, parts = Shop("unlucky"), [f"{n:&>40}" for n in range(90_000)]
    rows = [(JOB + at // 150, "M", "", part, 2) for at, part in enumerate(parts)]
    owed = sorted((str(job), part, count) for job, _, _, part, count in rows[:60_000])
    for week in range(2):
        shop.upload(rows[30_000 * week:][:30_000], BENCH)
        shop.accept(shop.propose())
    shop.call("POST", "/backorders/years", {"job": str(JOB), "year": 1999}, 204)
    assert all_backorders(shop) == owed

    # There's no room for one more, from a batch or from a delivery, until one is cancelled.
    shop.upload([(1, "M", 2000, "BAND", 1)])
    assert shop.accept(shop.propose(), 409)["error"] == "quota"
    shop.call("PUT", "/suppliers/a", {"items": [{"sku": "BAND", "price": 1}]})
    batch = shop.accept(shop.propose())
    assert lose(shop, batch, {"BAND"}, 409)["error"] == "quota"
    assert shop.call("GET", f"/batches/{batch['id']}/deliveries") == {"suppliers": [], "short": []}
    shop.call("POST", "/backorders/cancellations", {"job": owed[0][0], "listed": owed[0][1]})
    lose(shop, batch, {"BAND"})
    assert all_backorders(shop) == [("1", "BAND", 1)] + owed[1:]
    shop.call("POST", "/backorders/cancellations", {"job": "1", "listed": "BAND"})

    # The batch has all the lines that it can, and most get two numbers. Two thirds of its kits don't come.
    shop.upload(rows[60_000:], BENCH)
    newer = {part: f"{part[1:]}N" for part in parts[:55_000]}
    shop.call("PUT", "/suppliers/a", {"replacements": [{"old_part": old, "new_part": new} for old, new in newer.items()]})
    kits = [
        kit(f"{n:&>40}", 1, [(number, 1) for part in parts[500 * n:][:500] for number in [part, newer.get(part)] if number])
        for n in range(180)
    ]
    shop.call("PUT", f"/suppliers/{'B' * 40}", {"items": kits})
    batch = shop.accept(shop.propose())
    assert len(batch["plan"]["needs"]) == 89_999 and all_backorders(shop) == []
    path = f"/batches/{batch['id']}"
    shop.call("GET", path)
    shop.call("GET", f"{path}/sheet")

    lose(shop, batch, {each["sku"] for each in kits[:120]})
    assert all_backorders(shop) == owed[1:] and shop.call("GET", "/stock")["stock"] == []
    short, lost = shop.call("GET", f"{path}/deliveries")["short"], collections.Counter()
    for each in short:
        lost[each["job"], each["listed"]] += each["count"]
    assert len(short) == 114_998 and lost == {(job, part): count for job, part, count in owed[1:]}
    assert shop.call("GET", f"{path}/sheet.html").count(b"<tr><td></td>") == len(short)


def nothing_comes():
    """Each line of the largest week is an item of its own."""
    shop, parts = Shop("let-down"), [f"{n:040}" for n in range(30_000)]
    shop.call("PUT", "/suppliers/a", {"items": [{"sku": part, "price": 1} for part in parts]})
    shop.upload([(JOB + at // 150, "M", 2000, part, 999) for at, part in enumerate(parts)])
    lose(shop, shop.accept(shop.propose()), set(parts))
    assert {(job, part): count for job, part, count in all_backorders(shop)} == shop.listed


def waiting_jobs_keep_answers(verb, notes):
    """They count toward the shop's limits, until the job has nothing more to come."""
    shop, numbers = Shop(f"patient-{verb}"), [f"N{n}" for n in range(50)]
    replacements = [
        {"old_part": "OLD", "new_part": new, "is_uncertain": True, "note": str(note)}
        for new in numbers for note in range(notes)
    ]
    items = [{"sku": "OLD", "price": 1}, {"sku": "N0", "price": 2}]
    shop.call("PUT", "/suppliers/a", {"items": items, "replacements": replacements})

    def answer_all(status):
        return shop.answer_all(shop.propose(), verb, status, count=10_000)

    weeks = 10 // notes
    for week in range(weeks + 1):
        shop.upload([(200 * week + job, "M", 2000, "OLD", 1) for job in range(200)])
        if week < weeks:
            answer_all(204)
            batch = shop.accept(shop.propose())

    assert answer_all(409)["error"] == "quota"
    shop.deliver(batch, "a")
    answer_all(204)


def year_drops_most_answers():
    """One job has all the answers and doubts that a shop may keep, with the longest numbers and notes."""
    shop, listed = Shop("dated"), [f"{n:P>40}" for n in range(125)]
    shop.upload([(JOB, "M", "", part, 1) for part in listed])
    shop.accept(shop.propose())

    def approve_new_numbers(week, status):
        numbers = [f"{10_000 * week + n:040}" for n in range(10_000)]
        replacements = [
            {"old_part": listed[at % 125], "new_part": new, "is_uncertain": True, "note": "n" * 200}
            for at, new in enumerate(numbers)
        ]
        items = [{"sku": new, "price": 1} for new in numbers[:125]]
        shop.call("PUT", "/suppliers/a", {"items": items, "replacements": replacements})
        shop.answer_all(shop.propose(), status=status, count=10_000)

    for week in range(10):
        approve_new_numbers(week, 204)
    approve_new_numbers(10, 409)
    shop.call("POST", "/backorders/years", {"job": str(JOB), "year": 1999}, 204)
    approve_new_numbers(10, 204)
    assert all_backorders(shop) == sorted((str(JOB), part, 1) for part in listed)


with server():
    most_backorders()
    nothing_comes()
    waiting_jobs_keep_answers("reject", notes=1)
    waiting_jobs_keep_answers("approve", notes=5)
    year_drops_most_answers()
