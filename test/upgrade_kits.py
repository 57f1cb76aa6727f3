#!/usr/bin/env python3
"""Opens data that was saved by the last build before kits were sold whole.

In it, acme sells SOL-KIT, which holds a SOL-2 and a PLUG, and replaces SOL by it. Ann's jobs 101 and
102 have SOL-KIT and SOL on back order, and one kit is on order for job 103's PLUG.
"""
import pathlib
import tarfile

from client import Shop, server

with tarfile.open(pathlib.Path(__file__).with_name("before_whole_kits.tar.gz")) as saved:
    saved.extractall()

# That batch is over this quota only as it's counted now.
with server(DATA="data", BATCH_ENTRIES="20"):
    shop = Shop("ann", is_new=False)
    [batch] = shop.call("GET", "/batches")["batches"]
    shop.call("POST", f"/batches/{batch['id']}/deliveries", {"supplier": "acme"}, 204)
    assert shop.call("GET", "/stock")["stock"] == [{"part": "SOL-2", "count": 1}]

    proposal = shop.call("POST", "/proposal")
    plan = proposal["plan"]
    assert (plan["total"], plan["loose_total"], plan["unavailable"]) == (100, 100, [])
    assert shop.call("POST", "/batches", {"proposal": proposal["id"]}, 409)["error"] == "quota"
