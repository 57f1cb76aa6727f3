#!/usr/bin/env python3
"""Tries to make one shop cost the built server far more than it sends."""
from client import Shop, server


def ask_about(shop, jobs, prefix="N"):
    """Gives the shop 9,900 uncertain fits, in 150 lines that these many jobs share out."""
    replacements = [
        {"old_part": f"P{n % 150}", "new_part": f"{prefix}{n:030}", "is_uncertain": True} for n in range(9_900)
    ]
    items = [{"sku": each["new_part"], "price": 1} for each in replacements]
    shop.call("PUT", "/suppliers/a", {"items": items, "replacements": replacements})
    shop.upload([(line % jobs, "M", 2000, f"P{line}", 1) for line in range(150)])


def answers_are_quick():
    """Every other shop's writes wait for them. Planning is the yardstick, since machines differ."""
    shop, planning, answering = Shop("doubtful"), [], []
    ask_about(shop, jobs=1)
    for verdict in ["approve", "reject", "approve"]:
        proposal = shop.call("POST", "/proposal")["id"]
        planning.append(shop.seconds)
        shop.call("POST", "/proposal/answers", {"proposal": proposal, verdict: list(range(9_900))})
        answering.append(shop.seconds)
    assert min(answering) < 5 * max(planning), (answering, planning)


with server():
    answers_are_quick()
