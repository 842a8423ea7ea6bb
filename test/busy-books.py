#!/usr/bin/env python3
"""The owner revises and invoices a job with the most entries, while other jobs are being paid."""
import os, sys, threading
from concurrent.futures import ThreadPoolExecutor

sys.path.insert(0, os.path.join(os.path.dirname(__file__), "support"))
from jobs import paid_job, priced
from server import OWNER, running

RECEIPT = {"date": "2020-02-01", "amount": 120}


def one_rate(_):
    return 20


with running() as server:
    bookkeeper, accountant = server.add_person("bookkeeper"), server.add_person("accountant")
    server.call(accountant, "/periods", {"ends_on": "2020-03-31"})

    # Under the second quote, every receipt pays a part of every line.
    large, _ = paid_job(server, bookkeeper, [RECEIPT] * 300, one_rate)
    server.call(OWNER, f"{large}/quotes", priced(range(1000, 1100), one_rate))

    is_done = threading.Event()

    def pay_small_jobs():
        count = 0
        while not is_done.wait(0.1):
            job = server.add_job()
            server.call(OWNER, f"{job}/invoices", priced([100], one_rate))
            server.call(bookkeeper, f"{job}/receipts", RECEIPT)
            count += 1
        return count

    with ThreadPoolExecutor(1) as pool:
        paying = pool.submit(pay_small_jobs)
        try:
            server.call(OWNER, f"{large}/quotes", priced(range(2000, 2100), one_rate))
            server.call(OWNER, f"{large}/invoices", priced(range(3000, 3100), one_rate))
        finally:
            is_done.set()

    report = server.call(accountant, "/periods/1/close", {})
    assert report["net"] + report["tax"] == 120 * (300 + paying.result()), report
