#!/usr/bin/env python3
"""Takes an ordinary week, and the largest ones that the limits allow, through the built server."""
import collections
import http.client
import json
import os
import random
import subprocess
import time

rng = random.Random(1)


class Shop:
    def __init__(self, name):
        self.name, self.headers = name, {"content-type": "application/json"}
        token = self.call("POST", "/join", {"name": name, "password": "a long password"})["token"]
        self.headers["authorization"] = f"Bearer {token}"
        self.call("POST", "/shop", {"name": name})

    def call(self, method, path, body="", status=None):
        started = time.monotonic()
        connection = http.client.HTTPConnection("127.0.0.1", int(os.environ["PORT"]), timeout=150)
        connection.request(method, path, body if isinstance(body, str) else json.dumps(body), self.headers)
        reply = connection.getresponse()
        text = reply.read()
        assert reply.status == status if status else reply.status < 300, (self.name, path, text[:300])
        if (seconds := time.monotonic() - started) > 0.3:
            print(f"{self.name}: {method} {path} took {seconds:.1f} s, for {len(text):,} bytes")
        return json.loads(text) if "json" in reply.getheader("content-type", "") else text

    def upload(self, rows):
        """Each row is a job, its model and year, a part and a quantity."""
        lines = [f"{job},Bench {job % 9},{model},{year},{part},{n}" for job, model, year, part, n in rows]
        self.call("POST", "/lists", "\n".join(["job,bench,model,year,part,quantity"] + lines))
        self.listed = collections.Counter()
        for job, _, _, part, n in rows:
            self.listed[str(job), part] += n

    def stock(self, parts, count):
        for at in range(0, len(parts), 10_000):
            self.call("PATCH", "/stock", {"stock": [{"part": p, "count": count} for p in parts[at:at + 10_000]]})

    def finish_week(self):
        """Approves every fit, accepts the batch, checks its sheet and returns its plan."""
        proposal = self.call("POST", "/proposal")
        if numbers := [fit["number"] for fit in proposal["uncertain_fits"]]:
            self.call("POST", "/proposal/answers", {"proposal": proposal["id"], "approve": numbers})
            proposal = self.call("POST", "/proposal")
        assert self.call("GET", "/proposal") == proposal
        self.call("POST", "/batches", {"proposal": proposal["id"]})
        path, plan = f"/batches/{proposal['id']}", proposal["plan"]
        assert self.call("GET", path)["plan"] == plan
        print(f"{self.name}: {plan['total']}, or {plan['loose_total']} loose; cheapest: {plan['is_cheapest']}")

        sheet = self.call("GET", f"{path}/sheet")
        divisions = [part for package in sheet["kits"] + sheet["loose"] for part in package["parts"]]
        assert all(division["spare"] >= 0 for division in divisions)
        unused = [
            package["sku"] for package in sheet["kits"] + sheet["loose"]
            if all(part["spare"] * package["count"] >= part["pieces"] for part in package["parts"])
        ]
        assert not unused, f"{self.name}: {len(unused)} items have a whole copy to spare"
        handed_out = collections.Counter()
        for portion in [p for d in divisions + sheet["shelf"] for p in d["portions"]] + sheet["unavailable"]:
            handed_out[portion["job"], portion["listed"]] += portion["count"]
        assert handed_out == self.listed

        self.call("GET", f"{path}/sheet.html")
        for order in plan["orders"]:
            self.call("GET", f"{path}/orders/{order['supplier']}")
            self.call("POST", f"{path}/deliveries", {"supplier": order["supplier"]})
        return plan


def kit(sku, price, contents):
    return {"sku": sku, "price": round(price, 2), "contents": [{"part": p, "quantity": n} for p, n in contents]}


def ordinary_week():
    """30 units of six models. Each supplier has small kits, and larger ones made up of those."""
    shop, models = Shop("ordinary"), [f"M{n}" for n in range(6)]
    parts = {m: [(f"{m}-{n}", rng.choice([1, 1, 2, 5]), rng.uniform(2, 30)) for n in range(60)] for m in models}
    for supplier in ["a", "b", "c"]:
        items, replacements = [], []
        for model, own in parts.items():
            items += [{"sku": p, "price": round(price * rng.uniform(0.9, 1.2), 2)} for p, _, price in own]
            replacements += [{"old_part": f"OLD-{p}", "new_part": p, "model": model, "first_year": 1995} for p, _, _ in own[::5]]
            for start, end in [(0, 20), (20, 30), (30, 40), (40, 50), (0, 30), (0, 40)]:
                held = [piece for piece in own[start:end] if rng.random() < 0.95]
                price = sum(n * each for _, n, each in held) * rng.uniform(0.45, 0.65)
                items.append(kit(f"{model}-KIT-{start}-{end}", price, [(p, n) for p, n, _ in held]))
        shop.call("PUT", f"/suppliers/{supplier}", {"items": items, "replacements": replacements})

    shop.stock([p for own in parts.values() for p, _, _ in own if rng.random() < 0.2], 2)
    rows = []
    for job in range(30):
        model, year = models[job % 6], rng.randrange(1994, 2010)
        for at, (part, n, _) in enumerate(parts[model]):
            if rng.random() < 0.7:
                rows.append((job, model, year, f"OLD-{part}" if at % 10 == 0 else part, n))
    shop.upload(rows)
    plan = shop.finish_week()
    assert plan["total"] < 0.85 * plan["loose_total"]


def widest_week():
    """30,000 different lines, a full shelf and full catalogs, with overlapping kits."""
    shop, parts = Shop("widest"), [f"{n:040}" for n in range(30_000)]
    shop.call("PUT", "/suppliers/loose", {"items": [{"sku": p, "price": 10} for p in parts]})
    kits = [kit(f"K{n}", 100, [(p, 1) for p in rng.sample(parts, 20)]) for n in range(8_500)]
    shop.call("PUT", "/suppliers/kits", {"items": kits})
    shop.call("PUT", "/suppliers/more", {"items": [{"sku": "X", "price": 1}]}, status=409)
    shop.stock(parts[::3] + [f"S{n}" for n in range(90_000)], 1)
    shop.upload([(at // 150, "M", 2000, part, 2) for at, part in enumerate(parts)])
    plan = shop.finish_week()
    # A search with six times the budget gets to 0.7006, and one that wastes its budget to 0.722.
    assert plan["total"] < 0.71 * plan["loose_total"]
    assert len(shop.call("GET", "/suppliers/kits")["items"]) == len(kits)
    shop.call("DELETE", "/me")


def tangled_week():
    """The most numbers and questions, all in one family, at the top price and quantity."""
    shop, numbers = Shop("tangled"), [f"{n:040}" for n in range(30_000)]
    replacements = [
        {"old_part": f"P{at}", "new_part": new, "is_uncertain": at < 2_000, "note": "n" * 200 * (at < 2_000)}
        for at in range(30_000) for new in rng.sample(numbers, 5)
    ]
    shop.call("PUT", "/suppliers/a", {"replacements": replacements[:75_000]})
    shop.call("PUT", "/suppliers/b", {"replacements": replacements[75_000:]})
    kits = [kit(f"K{n}", 1_000_000, [(p, rng.choice([1, 999])) for p in numbers[n * 6:n * 6 + 10]]) for n in range(5_000)]
    shop.call("PUT", "/suppliers/kits", {"items": kits})
    shop.stock(numbers, 700)
    shop.upload([(at // 150, "M", 2000, f"P{at}", 999) for at in range(30_000)])
    plan = shop.finish_week()
    assert plan["unavailable"] == []

    # The search runs out of time here, but still has to beat buying kits for each line by itself.
    in_bulk = {piece["part"] for each in kits for piece in each["contents"] if piece["quantity"] == 999}
    has_bulk = {each["old_part"] for each in replacements if each["new_part"] in in_bulk}
    ordered = {need["listed"]: sum(pick["count"] for pick in need["ordered"]) for need in plan["needs"]}
    line_by_line = sum(min(count, 1) if part in has_bulk else count for part, count in ordered.items())
    assert plan["total"] <= line_by_line * 1_000_000


server = subprocess.Popen([os.environ["PROGRAM"]], stdout=subprocess.PIPE, stderr=open("server.log", "w"))
try:
    assert server.stdout.readline(), "the server didn't start"
    ordinary_week()
    widest_week()
    tangled_week()
finally:
    server.terminate()
    server.wait()
