#!/usr/bin/env python3
"""Two copies of the server move jobs among customers, while those customers' payments come and go."""
import json, os, random, sys
from concurrent.futures import ThreadPoolExecutor

sys.path.insert(0, os.path.join(os.path.dirname(__file__), "support"))
from server import OWNER, Refused, running

NAMES = ["Ann", "ann", "Bob"]
INVOICE = {"date": "2020-01-10", "lines": [{"description": "Work", "net": 10, "rate": 20}]}

with running(0) as first, running(1) as second:
    bookkeeper = first.add_person("bookkeeper")
    for name in NAMES * 4:
        job = first.call(OWNER, "/jobs", {"customer": name, "title": "Roof"})["id"]
        first.call(OWNER, f"/jobs/{job}/invoices", INVOICE)

    # Returns the id of any payment that it made. Only the last few aren't voided.
    def act(turn):
        server, rng = [first, second][turn % 2], random.Random(turn)
        is_correction = rng.random() < 0.7
        try:
            if is_correction:
                server.call(OWNER, f"/jobs/{rng.randint(1, 12)}", {"customer": rng.choice(NAMES)}, method="PATCH")
                return None
            path = f"/customers/{rng.randint(1, 3)}/payments"
            payment = server.call(bookkeeper, path, {"date": "2020-02-01", "amount": 15})["id"]
        except Refused as refusal:
            code = json.loads(refusal.args[2]).get("code")
            assert code == ("shared_money" if is_correction else "nothing_to_pay"), refusal
            return None
        if turn < 580:
            server.call(bookkeeper, f"/payments/{payment}/void", {"reason": "Bounced"})
        return payment

    with ThreadPoolExecutor(8) as pool:
        payments = sorted(filter(None, pool.map(act, range(600))))

    # A payment that deadlocked after it was stored would have used up an id.
    assert payments and payments == list(range(1, len(payments) + 1)), payments
    jobs = second.call(OWNER, "/jobs")["items"]
    assert all(NAMES[job["customer_id"] - 1] == job["customer"] for job in jobs), jobs
    listed = [customer["id"] for customer in second.call(OWNER, "/customers")["items"]]
    assert listed == sorted({job["customer_id"] for job in jobs}), listed
    for customer in [1, 2, 3]:
        money = second.call(OWNER, f"/customers/{customer}/money")["items"]
        received = second.call(OWNER, f"/customers/{customer}")["received"]
        assert received == sum(each["amount"] for each in money), (received, money)
