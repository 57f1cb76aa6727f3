#!/usr/bin/env python3
"""Takes an ordinary week, and the largest ones that the limits allow, through the built server."""
import random

from client import Shop, kit, server

rng = random.Random(1)


def ordinary_week():
    """30 units of six models. Each supplier has small kits, and larger ones made up of those."""
    shop, models = Shop("ordinary"), [f"M{n}" for n in range(6)]
    parts = {m: [(f"{m}-{n}", rng.choice([1, 1, 2, 5]), rng.uniform(2, 30)) for n in range(60)] for m in models}
    for supplier in ["a", "b", "c"]:
        items, replacements = [], []
        for model, own in parts.items():
            items += [{"sku": p, "price": round(price * rng.uniform(0.9, 1.2), 2)} for p, _, price in own]
            replacements += [{"old_part": f"OLD-{p}", "new_part": p, "model": model, "first_year": 1995} for p, _, _ in own[::5]]
            for start, end in [(0, 20), (20, 30), (30, 40), (40, 50), (0, 30), (0, 40)]:
                held = [piece for piece in own[start:end] if rng.random() < 0.95]
                price = sum(n * each for _, n, each in held) * rng.uniform(0.45, 0.65)
                items.append(kit(f"{model}-KIT-{start}-{end}", price, [(p, n) for p, n, _ in held]))
        shop.call("PUT", f"/suppliers/{supplier}", {"items": items, "replacements": replacements})

    shop.stock([p for own in parts.values() for p, _, _ in own if rng.random() < 0.2], 2)
    rows = []
    for job in range(30):
        model, year = models[job % 6], rng.randrange(1994, 2010)
        for at, (part, n, _) in enumerate(parts[model]):
            if rng.random() < 0.7:
                rows.append((job, model, year, f"OLD-{part}" if at % 10 == 0 else part, n))
    shop.upload(rows)
    plan = shop.finish_week()
    assert plan["total"] < 0.85 * plan["loose_total"]


def widest_week():
    """30,000 different lines, a full shelf and full catalogs, with overlapping kits."""
    shop, parts = Shop("widest"), [f"{n:040}" for n in range(30_000)]
    shop.call("PUT", "/suppliers/loose", {"items": [{"sku": p, "price": 10} for p in parts]})
    kits = [kit(f"K{n}", 100, [(p, 1) for p in rng.sample(parts, 20)]) for n in range(8_500)]
    shop.call("PUT", "/suppliers/kits", {"items": kits})
    shop.call("PUT", "/suppliers/more", {"items": [{"sku": "X", "price": 1}]}, status=409)
    shop.stock(parts[::3] + [f"S{n}" for n in range(90_000)], 1)
    shop.upload([(at // 150, "M", 2000, part, 2) for at, part in enumerate(parts)])
    plan = shop.finish_week()
    # A search with six times the budget gets to 0.7006, and one that wastes its budget to 0.722.
    assert plan["total"] < 0.71 * plan["loose_total"]
    assert len(shop.call("GET", "/suppliers/kits")["items"]) == len(kits)
    shop.call("DELETE", "/me")


def tangled_week():
    """The most numbers and questions, all in one family, at the top price and quantity."""
    shop, numbers = Shop("tangled"), [f"{n:040}" for n in range(30_000)]
    replacements = [
        {"old_part": f"P{at}", "new_part": new, "is_uncertain": at < 2_000, "note": "n" * 200 * (at < 2_000)}
        for at in range(30_000) for new in rng.sample(numbers, 5)
    ]
    shop.call("PUT", "/suppliers/a", {"replacements": replacements[:75_000]})
    shop.call("PUT", "/suppliers/b", {"replacements": replacements[75_000:]})
    kits = [kit(f"K{n}", 1_000_000, [(p, rng.choice([1, 999])) for p in numbers[n * 6:n * 6 + 10]]) for n in range(5_000)]
    shop.call("PUT", "/suppliers/kits", {"items": kits})
    shop.stock(numbers, 700)
    shop.upload([(at // 150, "M", 2000, f"P{at}", 999) for at in range(30_000)])
    plan = shop.finish_week()
    assert plan["unavailable"] == []

    # The search runs out of time here, but still has to beat buying kits for each line by itself.
    in_bulk = {piece["part"] for each in kits for piece in each["contents"] if piece["quantity"] == 999}
    has_bulk = {each["old_part"] for each in replacements if each["new_part"] in in_bulk}
    ordered = {need["listed"]: sum(pick["count"] for pick in need["ordered"]) for need in plan["needs"]}
    line_by_line = sum(min(count, 1) if part in has_bulk else count for part, count in ordered.items())
    assert plan["total"] <= line_by_line * 1_000_000


def wordiest_week():
    """130,000 rows on the sheet, with the longest names, in characters that a page has to escape."""
    shop, listed = Shop("wordiest"), [f"{n:&>40}" for n in range(30_000)]
    replacements = [{"old_part": listed[n % 30_000], "new_part": f"{n:&>39}N"} for n in range(100_000)]
    shop.call("PUT", "/suppliers/a", {"replacements": replacements})
    shop.stock([each["new_part"] for each in replacements], 1)
    shop.upload([(10**39 + at // 150, "M", 2000, part, 5) for at, part in enumerate(listed)], bench="&" * 79)
    shop.finish_week()


def week_with_one_good_kit(supplier):
    """There's no time to try all of the other kits, and this supplier's is far better than any."""
    shop, parts = Shop(f"kit-from-{supplier}"), [f"P{n}" for n in range(150)]
    shop.call("PUT", "/suppliers/loose", {
        "items": [{"sku": part + ending, "price": 10} for ending in ["", "B"] for part in parts],
        "replacements": [{"old_part": part, "new_part": f"{part}B", "first_year": 1997} for part in parts],
    })
    kits = [kit(f"K{k}", 900, [(parts[(k + i) % 150] + "B" * (i % 2), 1) for i in range(100)]) for k in range(150)]
    shop.call("PUT", "/suppliers/mid", {"items": kits})
    shop.call("PUT", f"/suppliers/{supplier}", {"items": [kit("ALL", 450, [(part, 1) for part in parts])]})
    shop.upload([(job, "4L60E", 1999 if job % 2 else 1995, part, 1) for job in range(200) for part in parts])
    ordered = [line for order in shop.finish_week()["orders"] for line in order["lines"]]
    assert ordered == [{"sku": "ALL", "count": 200, "price": 450, "cost": 90_000}]


with server():
    ordinary_week()
    widest_week()
    tangled_week()
    wordiest_week()
    week_with_one_good_kit("acme")
    week_with_one_good_kit("zenith")
