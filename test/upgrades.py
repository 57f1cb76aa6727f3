#!/usr/bin/env python3
"""Opens data that earlier builds saved. Each archive is from the last build before the change that it names."""
import contextlib
import pathlib
import tarfile

from client import Shop, server


@contextlib.contextmanager
def saved_shop(archive, **settings):
    """Starts the server on this archive's data, and logs its owner Ann in."""
    with tarfile.open(pathlib.Path(__file__).with_name(f"{archive}.tar.gz")) as saved:
        saved.extractall(archive)
    with server(DATA=f"{archive}/data", **settings):
        yield Shop("ann", is_new=False)


def from_before_backorders():
    """Ann has accepted two jobs that each list a band and two seals, with a drum that nobody sells for the first.

    That ordered two kits. She has then uploaded job 103 with a drum, and proposed.
    """
    with saved_shop("before_backorders") as shop:
        assert shop.call("GET", "/backorders")["backorders"] == []
        [batch] = shop.call("GET", "/batches")["batches"]
        assert shop.accept(shop.call("GET", "/proposal"), 409)["error"] == "stale"

        assert shop.deliver(batch, "acme", [{"sku": "KIT", "count": 1}], 409)["error"] == "old_batch"
        shop.deliver(batch, "acme")
        assert shop.call("GET", f"/batches/{batch['id']}/deliveries") == {"suppliers": ["ACME"], "short": []}
        assert shop.call("GET", "/stock")["stock"] == [{"part": "SEAL", "count": 2}]

        shop.accept(shop.propose())
        owed = shop.call("GET", "/backorders")["backorders"]
        assert [(each["job"], each["listed"]) for each in owed] == [("103", "DRUM")]


def from_before_given_years():
    """Ann's jobs 101 and 102 have no year.

    Each has SOL on back order, since she rejected SOL-L, which is from 1997. Job 102 was accepted with
    a pump that's for up to 1996.
    """
    with saved_shop("before_given_years") as shop:
        shop.call("POST", "/backorders/years", {"job": "101", "year": 1999}, 204)
        assert shop.call("POST", "/backorders/years", {"job": "102", "year": 1999}, 409)["error"] == "year_conflict"
        shop.call("POST", "/backorders/years", {"job": "102", "year": 1996}, 204)
        assert [each["year"] for each in shop.call("GET", "/backorders")["backorders"]] == [1999, 1996]

        proposal = shop.propose()
        assert proposal["uncertain_fits"] == [] and proposal["plan"]["total"] == 40


def from_before_whole_kits():
    """Acme sells SOL-KIT, which holds a SOL-2 and a PLUG, and replaces SOL by it.

    Ann's jobs 101 and 102 have SOL-KIT and SOL on back order, and one kit is on order for job 103's PLUG.
    """
    # That batch is over this quota only as it's counted now.
    with saved_shop("before_whole_kits", BATCH_ENTRIES="20") as shop:
        [batch] = shop.call("GET", "/batches")["batches"]
        shop.deliver(batch, "acme")
        assert shop.call("GET", "/stock")["stock"] == [{"part": "SOL-2", "count": 1}]

        proposal = shop.propose()
        plan = proposal["plan"]
        assert (plan["total"], plan["loose_total"], plan["unavailable"]) == (100, 100, [])
        assert shop.accept(proposal, 409)["error"] == "quota"


from_before_backorders()
from_before_given_years()
from_before_whole_kits()
