#!/usr/bin/env python3
"""One payment, and its void, reach 50 jobs that each have the most lines and receipts.

Run it after `stet build`, on an empty development database:

    DATA=$(mktemp -d) PROGRAM=tmp/main PORT=8080 kit/bin/with-database slow/largest-payment.py
"""
import os, sys, time
from concurrent.futures import ThreadPoolExecutor

sys.path.insert(0, os.path.join(os.path.dirname(__file__), "../test/support"))
from server import OWNER, running


def priced(count, net):
    lines = [{"description": "Work", "net": net + at, "rate": at % 20 + 0.5} for at in range(count)]
    return {"date": "2020-01-01", "lines": lines}


with running() as server:
    bookkeeper = server.add_person("bookkeeper")

    def timed(path, body=None):
        started = time.monotonic()
        reply = server.call(bookkeeper, path, body, timeout=1800)
        print(f"{time.monotonic() - started:6.2f} s  {path}", flush=True)
        return reply

    # It's paid on a quote of one line, which is quicker.
    def paid_job(_):
        job = server.add_job()
        server.call(OWNER, f"{job}/quotes", priced(1, 100_000))
        for at in range(298):
            server.call(bookkeeper, f"{job}/receipts", {"date": "2020-02-01", "amount": 100 + at})
        return job

    with ThreadPoolExecutor(4) as pool:
        jobs = sorted(pool.map(paid_job, range(50)))
    for job in jobs:
        server.call(OWNER, f"{job}/invoices", priced(100, 1000))

    # It's the earliest money, so every other receipt is spread again.
    before = timed("/customers/1")
    paying = {"date": "2020-01-15", "amount": float(before["due"]), "note": "😀" * 1000}
    payment = timed("/customers/1/payments", paying)
    assert len(payment["receipts"]) == 50 and timed("/customers/1")["due"] == 0
    timed("/customers/1/money")

    source, other = payment["receipts"][:2]
    move = {"receipt_id": source["id"], "to_job_id": other["job_id"], "date": "2020-03-01", "amount": 999}
    transfer = timed(f"/jobs/{source['job_id']}/transfers", move)
    timed(f"/documents/{transfer['id']}/void", {"reason": "Wrong job"})
    timed(f"/payments/{payment['id']}/void", {"reason": "Bounced"})
    assert timed("/customers/1") == before
