#!/usr/bin/env python3
"""Opens data that was saved by the last build before back orders.

In it, Ann has accepted two jobs that each list a band and two seals, with a drum that nobody sells
for the first. That ordered two kits. She has then uploaded job 103 with a drum, and proposed.
"""
import pathlib
import tarfile

from client import Shop, server

with tarfile.open(pathlib.Path(__file__).with_name("before_backorders.tar.gz")) as saved:
    saved.extractall()

with server(DATA="data"):
    shop = Shop("ann", is_new=False)
    assert shop.call("GET", "/backorders")["backorders"] == []
    [batch] = shop.call("GET", "/batches")["batches"]
    path = f"/batches/{batch['id']}/deliveries"
    proposal = shop.call("GET", "/proposal")
    assert shop.call("POST", "/batches", {"proposal": proposal["id"]}, 409)["error"] == "stale"

    short = {"supplier": "acme", "missing": [{"sku": "KIT", "count": 1}]}
    assert shop.call("POST", path, short, 409)["error"] == "old_batch"
    shop.call("POST", path, {"supplier": "acme", "missing": []}, 204)
    assert shop.call("GET", path) == {"suppliers": ["ACME"], "short": []}
    assert shop.call("GET", "/stock")["stock"] == [{"part": "SEAL", "count": 2}]

    shop.call("POST", "/batches", {"proposal": shop.call("POST", "/proposal")["id"]})
    assert [(each["job"], each["listed"]) for each in shop.call("GET", "/backorders")["backorders"]] == [("103", "DRUM")]
