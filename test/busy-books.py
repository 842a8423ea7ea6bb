#!/usr/bin/env python3
"""The owner revises and invoices a job with the most entries, while other jobs are being paid."""
import os, sys, threading
from concurrent.futures import ThreadPoolExecutor

sys.path.insert(0, os.path.join(os.path.dirname(__file__), "support"))
from server import OWNER, running


def priced(count, net):
    lines = [{"description": "Work", "net": net + at, "rate": 20} for at in range(count)]
    return {"date": "2020-01-01", "lines": lines}


with running() as server:
    bookkeeper, accountant = server.add_person("bookkeeper"), server.add_person("accountant")
    server.call(accountant, "/periods", {"ends_on": "2020-03-31"})

    def pay(job):
        server.call(bookkeeper, f"{job}/receipts", {"date": "2020-02-01", "amount": 120})

    # Under the second quote, every receipt pays a part of every line.
    large = server.add_job()
    server.call(OWNER, f"{large}/quotes", priced(1, 100_000))
    for _ in range(300):
        pay(large)
    server.call(OWNER, f"{large}/quotes", priced(100, 1000))

    is_done = threading.Event()

    def pay_small_jobs():
        count = 0
        while not is_done.wait(0.1):
            job = server.add_job()
            server.call(OWNER, f"{job}/invoices", priced(1, 100))
            pay(job)
            count += 1
        return count

    with ThreadPoolExecutor(1) as pool:
        paying = pool.submit(pay_small_jobs)
        try:
            server.call(OWNER, f"{large}/quotes", priced(100, 2000))
            server.call(OWNER, f"{large}/invoices", priced(100, 3000))
        finally:
            is_done.set()

    report = server.call(accountant, "/periods/1/close", {})
    assert report["net"] + report["tax"] == 120 * (300 + paying.result()), report
