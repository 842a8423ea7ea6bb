#!/usr/bin/env python3
"""Takes one job to every limit, and then has each of its payments spread again."""
import os, sys, time

sys.path.insert(0, os.path.join(os.path.dirname(__file__), "support"))
from server import OWNER, Refused, running

MOST = 9_999_999_999.99
OF_A_KIND = 300


def priced(date, rate):
    lines = [{"description": "😀" * 200, "net": MOST, "rate": rate(at)} for at in range(100)]
    return {"date": date, "note": "😀" * 1000, "lines": lines}


with running() as server:
    def timed(token, path, body=None, method=None):
        started = time.monotonic()
        reply = server.call(token, path, body, method=method)
        print(f"{time.monotonic() - started:6.2f} s  {path}", flush=True)
        return reply

    bookkeeper, accountant = server.add_person("bookkeeper"), server.add_person("accountant")
    for ends_on in ["2020-03-31", "2020-06-30"]:
        server.call(accountant, "/periods", {"ends_on": ends_on})

    job = server.add_job()
    timed(OWNER, f"{job}/quotes", priced("2020-01-01", lambda at: 100))
    receipt = {"date": "2020-02-01", "amount": MOST}
    receipts = [server.call(bookkeeper, f"{job}/receipts", receipt) for _ in range(OF_A_KIND - 1)]
    timed(bookkeeper, f"{job}/receipts", receipt)
    try:
        server.call(bookkeeper, f"{job}/receipts", receipt)
        sys.exit("a receipt beyond the limit was accepted")
    except Refused as refusal:
        assert b"job_full" in refusal.args[2], refusal
    closed = timed(accountant, "/periods/1/close", {})

    invoice = timed(OWNER, f"{job}/invoices", priced("2020-04-01", lambda at: at + 0.5))
    credit = {"date": "2020-04-02", "lines": [{"line_id": line["id"], "net": 1234.56} for line in invoice["lines"]]}
    timed(OWNER, f"{job}/credits", credit)
    timed(bookkeeper, f"/documents/{receipts[0]['id']}/void", {"reason": "Bounced"})
    timed(bookkeeper, f"{job}/refunds", {"receipt_id": receipts[1]["id"], "date": "2020-04-03", "amount": 1})
    timed(accountant, "/periods/2/entries?is_correction=true&rate=99.5")
    timed(accountant, f"{job}/entries")
    timed(accountant, f"{job}/documents")

    before = timed(accountant, job)
    corrected = {"customer": "😀" * 200, "title": "😀" * 200}
    timed(OWNER, job, corrected, "PATCH")

    shown = timed(accountant, job)
    assert shown == {**before, **corrected, "customer_id": 2}
    assert timed(accountant, "/periods/1") == closed
    assert shown["status"] == "paid"
    assert closed["tax"] + timed(accountant, "/periods/2")["tax"] == shown["tax"]
