"""Starts the built program for a script, and calls it."""
import contextlib, decimal, json, os, subprocess, sys, time, urllib.error, urllib.request

OWNER = "a-long-token-for-the-first-owner"


class Server:
    def __init__(self, port):
        self.port = port

    def call(self, token, path, body=None, timeout=180, method=None):
        """Gets `path`, or sends `body` to it, and fails unless that works."""
        request = urllib.request.Request(
            f"http://127.0.0.1:{self.port}{path}",
            data=None if body is None else json.dumps(body).encode(),
            headers={"authorization": f"Bearer {token}", "content-type": "application/json"},
            method=method,
        )
        try:
            with urllib.request.urlopen(request, timeout=timeout) as reply:
                return json.loads(reply.read(), parse_float=decimal.Decimal)
        except urllib.error.HTTPError as refusal:
            raise Refused(refusal.code, path, refusal.read()) from None

    def timed(self, token, path, body=None, **options):
        """Makes a call, and prints how long it took."""
        started = time.monotonic()
        reply = self.call(token, path, body, **options)
        print(f"{time.monotonic() - started:6.2f} s  {path}", flush=True)
        return reply

    def expect_full(self, token, path, body):
        try:
            self.call(token, path, body)
            sys.exit(f"{path} took a job beyond its limit")
        except Refused as refusal:
            assert b"job_full" in refusal.args[2], refusal

    def add_person(self, role):
        account = self.call(OWNER, "/accounts", {"name": role, "role": role})["id"]
        return self.call(OWNER, f"/accounts/{account}/token", {})["token"]

    def add_job(self):
        return "/jobs/%d" % self.call(OWNER, "/jobs", {"customer": "Ann", "title": "Roof"})["id"]


class Refused(Exception):
    pass


@contextlib.contextmanager
def running(copy=0):
    port = int(os.environ["PORT"]) + copy
    settings = {**os.environ, "PORT": str(port), "ADMIN_TOKEN": OWNER}
    process = subprocess.Popen([os.environ["PROGRAM"]], env=settings)
    try:
        for _ in range(600):
            with contextlib.suppress(OSError):
                urllib.request.urlopen(f"http://127.0.0.1:{port}/healthz", timeout=5).close()
                break
            time.sleep(0.1)
        yield Server(port)
    finally:
        process.terminate()
        process.wait()
