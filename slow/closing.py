#!/usr/bin/env python3
"""Deletes the account of an owner whose shop has 5,000 batches of 200 jobs.

It makes 15,000 writes, so it's slow on a slow disk. Run it in an empty folder, with the built
server's path in PROGRAM and a free port in PORT.
"""
import pathlib
import sys
import time

sys.path.insert(0, str(pathlib.Path(__file__).resolve().parent.parent / "test"))
from client import Shop, server

# This triples the usual quota, which has room for only about a third of these jobs.
with server(BATCH_ENTRIES="15000000"):
    shop = Shop("oldest")
    rebuilder = Shop("rebuilder", invitation=shop.call("POST", "/invitations")["code"])
    # No delivery is recorded, so every job is still waiting.
    shop.call("PUT", "/suppliers/a", {"items": [{"sku": "SEAL", "price": 1}]})
    for week in range(5_000):
        shop.upload([(10**39 + 200 * week + job, "M", 2000, "SEAL", 1) for job in range(200)])
        shop.accept(shop.propose())

    shop.call("DELETE", "/me", {"password": "a long password"})
    time.sleep(20)
    rebuilder.call("GET", "/batches", status=403)
    assert "is stuck" not in pathlib.Path("server.log").read_text()
