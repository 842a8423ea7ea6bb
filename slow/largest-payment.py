#!/usr/bin/env python3
"""One payment, and its void, reach 50 jobs that each have the most lines and receipts.

Run it after `stet build`, on an empty development database:

    DATA=$(mktemp -d) PROGRAM=tmp/main PORT=8080 kit/bin/with-database slow/largest-payment.py
"""
import functools, os, sys
from concurrent.futures import ThreadPoolExecutor

sys.path.insert(0, os.path.join(os.path.dirname(__file__), "../test/support"))
from jobs import paid_job, priced
from server import OWNER, running

RECEIPTS = [{"date": "2020-02-01", "amount": 100 + at} for at in range(298)]

with running() as server:
    bookkeeper = server.add_person("bookkeeper")
    timed = functools.partial(server.timed, bookkeeper, timeout=1800)

    with ThreadPoolExecutor(4) as pool:
        jobs = sorted(pool.map(lambda _: paid_job(server, bookkeeper, RECEIPTS)[0], range(50)))
    for job in jobs:
        server.call(OWNER, f"{job}/invoices", priced(range(1000, 1100)))

    # It's the earliest money, so every other receipt is spread again.
    before = timed("/customers/1")
    paying = {"date": "2020-01-15", "amount": float(before["due"]), "note": "😀" * 1000}
    payment = timed("/customers/1/payments", paying)
    assert len(payment["receipts"]) == 50 and timed("/customers/1")["due"] == 0
    timed("/customers/1/money")

    source, other = payment["receipts"][:2]
    move = {"receipt_id": source["id"], "to_job_id": other["job_id"], "date": "2020-03-01", "amount": 999}
    transfer = timed(f"/jobs/{source['job_id']}/transfers", move)
    timed(f"/documents/{transfer['id']}/void", {"reason": "Wrong job"})
    timed(f"/payments/{payment['id']}/void", {"reason": "Bounced"})
    assert timed("/customers/1") == before
