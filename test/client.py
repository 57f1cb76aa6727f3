"""What the scripts share: the built server, and a shop that calls it."""
import collections
import contextlib
import http.client
import json
import os
import subprocess
import time


@contextlib.contextmanager
def server(**settings):
    process = subprocess.Popen(
        [os.environ["PROGRAM"]], env=os.environ | settings, stdout=subprocess.PIPE, stderr=open("server.log", "w")
    )
    try:
        assert process.stdout.readline(), "the server didn't start"
        yield process
    finally:
        process.terminate()
        process.wait()


class Shop:
    def __init__(self, name, invitation=None, is_new=True):
        """Signs up a member, who opens a shop unless they're invited to one. Or logs an old one in."""
        self.name, self.headers = name, {"content-type": "application/json"}
        token = self.call("POST", "/join" if is_new else "/login", {"name": name, "password": "a long password"})["token"]
        self.headers["authorization"] = f"Bearer {token}"
        if invitation:
            self.call("POST", "/rebuilders", {"code": invitation})
        elif is_new:
            self.call("POST", "/shop", {"name": name})

    def call(self, method, path, body="", status=None):
        """Returns the reply's body, and checks that it has this status, or else that it succeeded."""
        got, reply = self.send(method, path, body)
        assert got == status if status else got < 300, (self.name, path, got, str(reply)[:300])
        return reply

    def send(self, method, path, body=""):
        started = time.monotonic()
        connection = http.client.HTTPConnection("127.0.0.1", int(os.environ["PORT"]), timeout=150)
        connection.request(method, path, body if isinstance(body, str) else json.dumps(body), self.headers)
        reply = connection.getresponse()
        text = reply.read()
        self.seconds = time.monotonic() - started
        if self.seconds > 0.3:
            print(f"{self.name}: {method} {path} took {self.seconds:.1f} s, for {len(text):,} bytes")
        return reply.status, json.loads(text) if "json" in reply.getheader("content-type", "") else text

    def upload(self, rows, bench="Bench "):
        """Each row is a job, its model and year, a part and a quantity."""
        lines = [f"{job},{bench}{job % 9},{model},{year},{part},{n}" for job, model, year, part, n in rows]
        self.call("POST", "/lists", "\n".join(["job,bench,model,year,part,quantity"] + lines))
        self.listed = collections.Counter()
        for job, _, _, part, n in rows:
            self.listed[str(job), part] += n

    def stock(self, parts, count):
        for at in range(0, len(parts), 10_000):
            self.call("PATCH", "/stock", {"stock": [{"part": p, "count": count} for p in parts[at:at + 10_000]]})

    def propose(self, status=201):
        return self.call("POST", "/proposal", status=status)

    def answer_all(self, proposal, verb="approve", status=204, count=None):
        """Approves or rejects each of the proposal's uncertain fits, and checks that there are `count`, if that's given."""
        numbers = [fit["number"] for fit in proposal["uncertain_fits"]]
        assert count is None or numbers == list(range(count)), (self.name, len(numbers))
        return self.call("POST", "/proposal/answers", {"proposal": proposal["id"], verb: numbers}, status)

    def accept(self, proposal, status=201):
        return self.call("POST", "/batches", {"proposal": proposal["id"]}, status)

    def accept_unless_full(self):
        """Accepts a new proposal and returns the batch, or None if the quota on batches refuses it."""
        status, reply = self.send("POST", "/batches", {"proposal": self.propose()["id"]})
        if status == 201:
            return reply
        assert (status, reply["error"]) == (409, "quota") and "batches hold" in reply["message"], reply

    def deliver(self, batch, supplier, missing=(), status=204):
        """Each of `missing` has a sku and a count, as an order's lines do."""
        copies = [{"sku": each["sku"], "count": each["count"]} for each in missing]
        return self.call("POST", f"/batches/{batch['id']}/deliveries", {"supplier": supplier, "missing": copies}, status)

    def finish_week(self):
        """Approves every fit, accepts the batch, checks its sheet and returns its plan."""
        proposal = self.propose()
        if proposal["uncertain_fits"]:
            self.answer_all(proposal)
            proposal = self.propose()
        assert self.call("GET", "/proposal") == proposal
        batch = self.accept(proposal)
        path, plan = f"/batches/{proposal['id']}", proposal["plan"]
        assert self.call("GET", path)["plan"] == plan
        print(f"{self.name}: {plan['total']}, or {plan['loose_total']} loose; cheapest: {plan['is_cheapest']}")

        sheet = self.call("GET", f"{path}/sheet")
        divisions = [part for package in sheet["kits"] + sheet["loose"] for part in package["parts"]]
        assert all(division["spare"] >= 0 for division in divisions)
        unused = [
            package["sku"] for package in sheet["kits"] + sheet["loose"]
            if all(part["spare"] * package["count"] >= part["pieces"] for part in package["parts"])
        ]
        assert not unused, f"{self.name}: {len(unused)} items have a whole copy to spare"
        handed_out = collections.Counter()
        portions = [p for d in divisions + sheet["shelf"] for p in d["portions"]] + sheet["unavailable"]
        for portion in portions:
            handed_out[portion["job"], portion["listed"]] += portion["count"]
        assert handed_out == self.listed

        rows = len(portions) + sum(division["spare"] > 0 for division in divisions)
        assert self.call("GET", f"{path}/sheet.html").count("☐".encode()) == rows
        for order in plan["orders"]:
            self.call("GET", f"{path}/orders/{order['supplier']}")
            self.deliver(batch, order["supplier"])
        return plan


def kit(sku, price, contents):
    return {"sku": sku, "price": round(price, 2), "contents": [{"part": p, "quantity": n} for p, n in contents]}
