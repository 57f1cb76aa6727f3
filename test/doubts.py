#!/usr/bin/env python3
"""Takes the most doubts that the limits allow through the built server."""
from client import Shop, server


def announce(shop, replacements):
    """One supplier's catalog can't hold them all."""
    for supplier in range(20):
        shop.call("PUT", f"/suppliers/{supplier}", {"replacements": replacements[supplier::20]})


def most_doubts(jobs, filler):
    """10,000 questions have 10 doubts each, with the longest numbers and notes."""
    shop, listed = Shop(f"doubtful-{jobs}"), [f"{n:P>40}" for n in range(125)]
    replacements = [
        {
            "old_part": listed[n % 125], "new_part": f"{n % 10_000:040}", "first_year": 1997, "last_year": 2005,
            "note": f"{n // 10_000:{filler}>200}",
        }
        for n in range(100_000)
    ]
    announce(shop, replacements)
    shop.stock([f"{n:040}" for n in range(125)], 1)
    rows = [(at % jobs, "M", "", part, 1) for at, part in enumerate(listed)]
    shop.upload(rows)
    proposal = shop.propose()
    assert sum(len(fit["doubts"]) for fit in proposal["uncertain_fits"]) == 100_000
    shop.answer_all(proposal)
    shop.upload(rows)

    # The approvals are at their limit too, so there's no room for another while their lists are open.
    extra = {"old_part": "OLD", "new_part": f"{0:040}", "is_uncertain": True}
    shop.call("PUT", "/suppliers/extra", {"replacements": [extra]})
    shop.upload([(999, "M", "", "OLD", 1)])
    assert shop.propose(422)["error"] == "too_large"
    shop.call("DELETE", "/suppliers/0")
    shop.answer_all(shop.propose(), status=409)

    shop.call("DELETE", "/lists/999")
    announce(shop, replacements)
    shop.upload(rows)
    proposal = shop.propose()
    assert all(fit["is_approved"] for fit in proposal["uncertain_fits"])
    shop.answer_all(proposal)
    assert shop.finish_week()["unavailable"] == []


def most_years():
    """Each of a line's 99 numbers leads to each other one, in ten short stretches of years."""
    shop, numbers = Shop("undated"), [f"N{n}" for n in range(99)]
    pairs = [(old, new) for old in numbers for new in numbers if old != new] * 10
    web = [
        {"old_part": old, "new_part": new, "first_year": 1900 + at % 299, "last_year": 1901 + at % 299}
        for at, (old, new) in enumerate(pairs)
    ]
    announce(shop, web)
    shop.stock(numbers, 1)
    shop.upload([(1, "M", "", "N0", 1)])
    shop.answer_all(shop.propose())
    proposal = shop.propose()
    assert shop.seconds < 20

    def reached_in(year):
        links = [each for each in web if each["first_year"] <= year <= each["last_year"]]
        found = {"N0"}
        while more := {each["new_part"] for each in links if each["old_part"] in found} - found:
            found |= more
        return found

    has_year = any(len(reached_in(year)) == len(numbers) for year in range(1900, 2201))
    assert proposal["year_conflicts"] == ([] if has_year else ["1"])


with server():
    most_years()
    most_doubts(jobs=1, filler="n")
    most_doubts(jobs=125, filler="\x01")  # JSON takes six bytes for each of these.
