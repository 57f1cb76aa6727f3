#!/usr/bin/env python3
"""Checks that a shop whose batches are at their quota leaves a 1 GB server room for other shops."""
from client import Shop, kit, server


def kits_leave_room_for_others():
    """Each short list orders 140 kits of 1,000 parts, all of which its batch keeps."""
    with server(STET_MEMORY="1G", DATA="kits"):
        shop, neighbor = Shop("hoarder"), Shop("neighbor")
        kits = [kit(f"K{n}", 5, [(f"{1_000 * n + at:040}", 1) for at in range(1_000)]) for n in range(140)]
        shop.call("PUT", "/suppliers/a", {"items": kits})
        for week in range(100):
            shop.upload([(week, "M", 2000, each["contents"][0]["part"], 1) for each in kits])
            if not (batch := shop.accept_unless_full()):
                break

        assert batch is None, "the quota was never met"
        neighbor.call("PUT", "/suppliers/a", {"items": kits})


def back_orders_leave_room_for_others():
    """Each batch plans the same 6,000 back orders, which have the longest numbers and bench."""
    with server(STET_MEMORY="1G", DATA="back-orders"):
        shop, neighbor = Shop("repeater"), Shop("neighbor")
        shop.upload([(at // 150, "4L60E", 1999, f"{at:040}", 1) for at in range(6_000)], bench="B" * 79)
        while shop.accept_unless_full():
            pass
        neighbor.upload([(1, "4L60E", 1999, "BAND", 1)])

    with server(STET_MEMORY="1G", DATA="back-orders"):
        neighbor.upload([(2, "4L60E", 1999, "BAND", 1)])


kits_leave_room_for_others()
back_orders_leave_room_for_others()
