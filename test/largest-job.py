#!/usr/bin/env python3
"""Takes one job to every limit, and then has each of its receipts spread again."""
import os, sys

sys.path.insert(0, os.path.join(os.path.dirname(__file__), "support"))
from jobs import priced
from server import OWNER, running

MOST = 9_999_999_999.99
OF_A_KIND = 300


def longest(date, rate):
    return priced([MOST] * 100, rate, date, description="😀" * 200, note="😀" * 1000)


with running() as server:
    bookkeeper, accountant = server.add_person("bookkeeper"), server.add_person("accountant")
    for ends_on in ["2020-03-31", "2020-06-30"]:
        server.call(accountant, "/periods", {"ends_on": ends_on})

    job = server.add_job()
    server.timed(OWNER, f"{job}/quotes", longest("2020-01-01", lambda at: 100))
    receipt = {"date": "2020-02-01", "amount": MOST}
    receipts = [server.call(bookkeeper, f"{job}/receipts", receipt) for _ in range(OF_A_KIND - 1)]
    server.timed(bookkeeper, f"{job}/receipts", receipt)
    server.expect_full(bookkeeper, f"{job}/receipts", receipt)
    closed = server.timed(accountant, "/periods/1/close", {})

    invoice = server.timed(OWNER, f"{job}/invoices", longest("2020-04-01", lambda at: at + 0.5))
    credit = {"date": "2020-04-02", "lines": [{"line_id": line["id"], "net": 1234.56} for line in invoice["lines"]]}
    server.timed(OWNER, f"{job}/credits", credit)
    server.timed(bookkeeper, f"/documents/{receipts[0]['id']}/void", {"reason": "Bounced"})
    server.timed(bookkeeper, f"{job}/refunds", {"receipt_id": receipts[1]["id"], "date": "2020-04-03", "amount": 1})
    server.timed(accountant, "/periods/2/entries?is_correction=true&rate=99.5")
    server.timed(accountant, f"{job}/entries")
    server.timed(accountant, f"{job}/documents")

    before = server.timed(accountant, job)
    corrected = {"customer": "😀" * 200, "title": "😀" * 200}
    server.timed(OWNER, job, corrected, method="PATCH")

    shown = server.timed(accountant, job)
    assert shown == {**before, **corrected, "customer_id": 2}
    assert server.timed(accountant, "/periods/1") == closed
    assert shown["status"] == "paid"
    assert closed["tax"] + server.timed(accountant, "/periods/2")["tax"] == shown["tax"]
