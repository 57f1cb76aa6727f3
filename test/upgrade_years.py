#!/usr/bin/env python3
"""Opens data that was saved by the last build before a back order's year could be given.

In it, Ann's jobs 101 and 102 have no year. Each has SOL on back order, since she rejected SOL-L, which
is from 1997. Job 102 was accepted with a pump that's for up to 1996.
"""
import pathlib
import tarfile

from client import Shop, server

with tarfile.open(pathlib.Path(__file__).with_name("before_given_years.tar.gz")) as saved:
    saved.extractall()

with server(DATA="data"):
    shop = Shop("ann", is_new=False)
    shop.call("POST", "/backorders/years", {"job": "101", "year": 1999}, 204)
    assert shop.call("POST", "/backorders/years", {"job": "102", "year": 1999}, 409)["error"] == "year_conflict"
    shop.call("POST", "/backorders/years", {"job": "102", "year": 1996}, 204)
    assert [each["year"] for each in shop.call("GET", "/backorders")["backorders"]] == [1999, 1996]

    proposal = shop.call("POST", "/proposal")
    assert proposal["uncertain_fits"] == [] and proposal["plan"]["total"] == 40
