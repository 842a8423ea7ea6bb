"""Builds large jobs for the scripts."""
from server import OWNER


def varied_rate(at):
    return at % 20 + 0.5


def priced(nets, rate=varied_rate, date="2020-01-01", description="Work", **more):
    """A quote or an invoice, with a line for each price. `rate` is given the line's position."""
    lines = [{"description": description, "net": net, "rate": rate(at)} for at, net in enumerate(nets)]
    return {"date": date, "lines": lines, **more}


def paid_job(server, bookkeeper, receipts, rate=varied_rate):
    """Adds a job with these receipts, and returns its path and their ids.

    It's paid on a quote of one line, which is quicker.
    """
    job = server.add_job()
    server.call(OWNER, f"{job}/quotes", priced([100_000], rate))
    return job, [server.call(bookkeeper, f"{job}/receipts", each)["id"] for each in receipts]
