#!/usr/bin/env python3
"""Takes jobs to the limit on size, by their lines and by their days, and has them spread again."""
import datetime, os, sys, time

sys.path.insert(0, os.path.join(os.path.dirname(__file__), "support"))
from server import OWNER, Refused, running


def day(number):
    return str(datetime.date(2020, 1, 1) + datetime.timedelta(number))


def priced(count, net):
    lines = [{"description": "Work", "net": net + at, "rate": at % 20 + 0.5} for at in range(count)]
    return {"date": day(0), "lines": lines}


with running() as server:
    bookkeeper = server.add_person("bookkeeper")

    def timed(token, path, body):
        started = time.monotonic()
        reply = server.call(token, path, body)
        print(f"{time.monotonic() - started:6.2f} s  {path}", flush=True)
        return reply

    # It's paid on a quote of one line, which is quicker.
    def paid_job(receipt_count):
        job = server.add_job()
        server.call(OWNER, f"{job}/quotes", priced(1, 100_000))
        receipts = [{"date": day(at), "amount": 100 + at} for at in range(receipt_count)]
        return job, [server.call(bookkeeper, f"{job}/receipts", each)["id"] for each in receipts]

    def refund(receipt, number):
        return {"date": day(number), "receipt_id": receipt, "amount": 50}

    def credit(line, number):
        return {"date": day(number), "lines": [{"line_id": line["id"], "net": 12.34}]}

    def expect_full(token, path, body):
        try:
            server.call(token, path, body)
            sys.exit("a job was taken beyond the limit")
        except Refused as refusal:
            assert b"job_full" in refusal.args[2], refusal

    job, receipts = paid_job(300)
    first = timed(OWNER, f"{job}/invoices", priced(100, 1000))
    timed(bookkeeper, f"{job}/refunds", refund(receipts[0], 300))
    invoice = timed(OWNER, f"{job}/invoices", {**priced(100, 2000), "replaces": first["id"]})
    credited = timed(OWNER, f"{job}/credits", credit(invoice["lines"][0], 301))
    expect_full(bookkeeper, f"{job}/refunds", refund(receipts[0], 302))
    timed(bookkeeper, f"/documents/{receipts[1]}/void", {"reason": "Bounced"})
    timed(OWNER, f"/documents/{credited['id']}/void", {"reason": "Mistake"})
    timed(OWNER, f"/documents/{invoice['id']}/void", {"reason": "Mistake", "restores": first["id"]})
    assert server.call(OWNER, job)["total"] == first["amount"]

    job, receipts = paid_job(50)
    lines = timed(OWNER, f"{job}/invoices", priced(20, 1000))["lines"]
    for at in range(99):
        server.call(OWNER, f"{job}/credits", credit(lines[at % 20], 50 + at))
    expect_full(OWNER, f"{job}/credits", credit(lines[0], 149))
    timed(bookkeeper, f"/documents/{receipts[0]}/void", {"reason": "Bounced"})
