#!/usr/bin/env python3
"""Fills shops' batches to their quota, and looks at what that costs the built server."""
from client import Shop, server


def accept(shop):
    """Returns the new batch, or None if the quota refuses it."""
    status, reply = shop.send("POST", "/batches", {"proposal": shop.call("POST", "/proposal")["id"]})
    if status == 201:
        return reply
    assert (status, reply["error"]) == (409, "quota") and "batches hold" in reply["message"], reply


def back_orders_leave_room_for_others():
    """Each batch plans the same 6,000 back orders, which have the longest numbers and bench."""
    with server(STET_MEMORY="1G", DATA="shared"):
        shop, neighbor = Shop("repeater"), Shop("neighbor")
        shop.upload([(at // 150, "4L60E", 1999, f"{at:040}", 1) for at in range(6_000)], bench="B" * 79)
        while accept(shop):
            pass
        neighbor.upload([(1, "4L60E", 1999, "BAND", 1)])

    with server(STET_MEMORY="1G", DATA="shared"):
        neighbor.upload([(2, "4L60E", 1999, "BAND", 1)])


back_orders_leave_room_for_others()
