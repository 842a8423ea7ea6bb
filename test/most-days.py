#!/usr/bin/env python3
"""Takes jobs to the limit on size, by their lines and by their days, and has them spread again."""
import datetime, os, sys

sys.path.insert(0, os.path.join(os.path.dirname(__file__), "support"))
from jobs import paid_job, priced
from server import OWNER, running


def day(number):
    return str(datetime.date(2020, 1, 1) + datetime.timedelta(number))


def daily_receipts(count):
    return [{"date": day(at), "amount": 100 + at} for at in range(count)]


with running() as server:
    bookkeeper = server.add_person("bookkeeper")

    def refund(receipt, number):
        return {"date": day(number), "receipt_id": receipt, "amount": 50}

    def credit(line, number):
        return {"date": day(number), "lines": [{"line_id": line["id"], "net": 12.34}]}

    job, receipts = paid_job(server, bookkeeper, daily_receipts(300))
    first = server.timed(OWNER, f"{job}/invoices", priced(range(1000, 1100)))
    server.timed(bookkeeper, f"{job}/refunds", refund(receipts[0], 300))
    invoice = server.timed(OWNER, f"{job}/invoices", priced(range(2000, 2100), replaces=first["id"]))
    credited = server.timed(OWNER, f"{job}/credits", credit(invoice["lines"][0], 301))
    server.expect_full(bookkeeper, f"{job}/refunds", refund(receipts[0], 302))
    server.timed(bookkeeper, f"/documents/{receipts[1]}/void", {"reason": "Bounced"})
    server.timed(OWNER, f"/documents/{credited['id']}/void", {"reason": "Mistake"})
    server.timed(OWNER, f"/documents/{invoice['id']}/void", {"reason": "Mistake", "restores": first["id"]})
    assert server.call(OWNER, job)["total"] == first["amount"]

    job, receipts = paid_job(server, bookkeeper, daily_receipts(50))
    lines = server.timed(OWNER, f"{job}/invoices", priced(range(1000, 1020)))["lines"]
    for at in range(99):
        server.call(OWNER, f"{job}/credits", credit(lines[at % 20], 50 + at))
    server.expect_full(OWNER, f"{job}/credits", credit(lines[0], 149))
    server.timed(bookkeeper, f"/documents/{receipts[0]}/void", {"reason": "Bounced"})
