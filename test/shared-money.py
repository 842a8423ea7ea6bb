#!/usr/bin/env python3
"""Two copies of the server split, move and void one customer's money while a period is closed."""
import os, random, sys
from concurrent.futures import ThreadPoolExecutor

sys.path.insert(0, os.path.join(os.path.dirname(__file__), "support"))
from server import OWNER, running

DATE = "2020-02-01"
VOID = {"reason": "Bounced"}

with running(0) as first, running(1) as second:
    bookkeeper, accountant = first.add_person("bookkeeper"), first.add_person("accountant")
    for ends_on in ["2020-03-31", "2020-06-30"]:
        first.call(accountant, "/periods", {"ends_on": ends_on})

    def add_invoiced_job(server, rate):
        job = server.add_job()
        line = {"description": "Work", "net": 500, "rate": rate}
        server.call(OWNER, f"{job}/invoices", {"date": "2020-01-10", "lines": [line]})
        return int(job.split("/")[-1])

    jobs = [add_invoiced_job(first, rate) for rate in [0, 5, 8.875, 20]]

    # Returns how much of this turn's payment stays in the bank.
    def act(turn):
        server, rng = [first, second][turn % 2], random.Random(turn)
        if turn == 50:
            server.call(accountant, "/periods/1/close", {})
        if turn % 10 == 0:
            add_invoiced_job(server, 10)

        body = {"date": DATE, "amount": 30}
        if rng.random() < 0.6:
            body["parts"] = [{"job_id": job, "amount": 10} for job in rng.sample(jobs, 3)]
        payment = server.call(bookkeeper, "/customers/1/payments", body)
        receipt = payment["receipts"][0]
        other = rng.choice([job for job in jobs if job != receipt["job_id"]])
        move = {"receipt_id": receipt["id"], "to_job_id": other, "date": DATE, "amount": 0.01}
        transfer = server.call(bookkeeper, f"/jobs/{receipt['job_id']}/transfers", move)
        if turn % 3 > 0:
            return 30
        server.call(bookkeeper, f"/documents/{transfer['id']}/void", VOID)
        server.call(bookkeeper, f"/payments/{payment['id']}/void", VOID)
        return 0

    with ThreadPoolExecutor(8) as pool:
        banked = sum(pool.map(act, range(100)))

    customer = second.call(accountant, "/customers/1")
    money = second.call(accountant, "/customers/1/money?limit=100")["items"]
    assert customer["received"] == sum(each["amount"] for each in money) == banked, customer
    reports = [second.call(accountant, f"/periods/{period}") for period in [1, 2]]
    assert sum(each["net"] + each["tax"] for each in reports) == banked - customer["held"], reports

    # A payment that deadlocked would have been run again, and have used up an id.
    assert first.call(bookkeeper, "/customers/1/payments", {"date": DATE, "amount": 1})["id"] == 101
