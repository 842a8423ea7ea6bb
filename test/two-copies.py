#!/usr/bin/env python3
"""Two copies of the server take receipts on the same jobs while a period is being closed."""
import os, sys
from concurrent.futures import ThreadPoolExecutor

sys.path.insert(0, os.path.join(os.path.dirname(__file__), "support"))
from server import OWNER, running

LINES = [
    {"description": "Parts", "net": 99.99, "rate": 8.875},
    {"description": "Labor", "net": 50, "rate": 0},
    {"description": "Hire", "net": 33.33, "rate": 20},
]

with running(0) as first, running(1) as second:
    bookkeeper, accountant = first.add_person("bookkeeper"), first.add_person("accountant")
    for ends_on in ["2020-03-31", "2020-06-30"]:
        first.call(accountant, "/periods", {"ends_on": ends_on})
    jobs = [first.add_job() for _ in range(4)]
    for job in jobs:
        first.call(OWNER, f"{job}/invoices", {"date": "2020-01-10", "lines": LINES})

    def act(turn):
        server = [first, second][turn // 4 % 2]
        if turn == 60:
            return server.call(accountant, "/periods/1/close", {})
        receipt = {"date": f"2020-02-{1 + turn * 7 % 28:02}", "amount": 7.01}
        return server.call(bookkeeper, f"{jobs[turn % 4]}/receipts", receipt)

    with ThreadPoolExecutor(8) as pool:
        replies = list(pool.map(act, range(121)))

    reports = [second.call(accountant, f"/periods/{period}") for period in [1, 2]]
    assert reports[0] == replies[60], "the closed period changed"
    shown = [second.call(accountant, job) for job in jobs]
    assert all(job["status"] == "paid" and str(job["received"]) == "210.30" for job in shown), shown
    assert str(reports[0]["tax"] + reports[1]["tax"]) == "62.16", reports  # 4 * (8.87 + 6.67)
