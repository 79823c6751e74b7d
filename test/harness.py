"""Starts the built server and calls its exports, for the scripts beside this file.

Stet doesn't run this one as a script, since it has no #! line.
"""
import json
import os
import subprocess
import time
import urllib.request
from contextlib import contextmanager
from http.cookiejar import CookieJar

URL = os.environ["URL"]
ADMIN_EMAIL, PASSWORD = "admin@example.com", "a-password"
LOG = "server.log"


class Client:
    """One person's browser, which keeps their session."""

    def __init__(self):
        self.opener = urllib.request.build_opener(
            urllib.request.ProxyHandler({}), urllib.request.HTTPCookieProcessor(CookieJar())
        )

    def call(self, export, /, **arguments):
        """Returns the export's result. A refusal raises urllib.error.HTTPError."""
        headers = {"content-type": "application/json", "origin": URL}
        request = urllib.request.Request(f"{URL}/_calls/{export}", json.dumps(arguments).encode(), headers)
        with self.opener.open(request, timeout=30) as reply:
            return json.load(reply)

    def sign_in(self, email=ADMIN_EMAIL):
        self.call("account/sign_in", email=email, password=PASSWORD)
        return self


@contextmanager
def running_server(**settings):
    """Runs a new server that has one coordinator, and waits until it answers."""
    environment = os.environ | {"ADMIN_EMAIL": ADMIN_EMAIL, "ADMIN_PASSWORD": PASSWORD} | settings
    with open(LOG, "w") as log:
        server = subprocess.Popen([os.environ["PROGRAM"]], env=environment, stdout=log, stderr=log)
        try:
            wait_until_ready()
            yield
        finally:
            server.terminate()
            server.wait()


def wait_until_ready():
    for _ in range(300):
        try:
            return Client().opener.open(f"{URL}/healthz").close()
        except OSError:
            time.sleep(0.1)
    raise SystemExit("the server didn't start")
