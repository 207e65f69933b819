"""Starts the built server and calls it, for the scripts beside this."""
import contextlib
import http.cookiejar
import json
import os
import subprocess
import time
import urllib.request
import uuid

URL = os.environ["URL"]
EMAIL, PASSWORD = "admin@example.com", "a-long-password"
POINTS_PER_TRIP = 360_360

browser = urllib.request.build_opener(
    urllib.request.ProxyHandler({}),
    urllib.request.HTTPCookieProcessor(http.cookiejar.CookieJar()),
)


def call(export, **arguments):
    headers = {"Content-Type": "application/json", "Origin": URL, "Idempotency-Key": uuid.uuid4().hex}
    request = urllib.request.Request(f"{URL}/_calls/{export}", json.dumps(arguments).encode(), headers)
    with browser.open(request, timeout=30) as reply:
        return json.loads(reply.read() or "null")


def wait_until_serving():
    for _ in range(300):
        with contextlib.suppress(OSError), browser.open(f"{URL}/healthz", timeout=5):
            return
        time.sleep(0.1)
    raise SystemExit("The server didn't start:\n" + open("server.log").read())


@contextlib.contextmanager
def server(**settings):
    with open("server.log", "w") as log:
        process = subprocess.Popen([os.environ["PROGRAM"]], env=os.environ | settings, stdout=log, stderr=log)
    try:
        wait_until_serving()
        yield
    finally:
        process.kill()
        process.wait()
