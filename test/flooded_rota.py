#!/usr/bin/env python3
"""One volunteer enters far too many shifts, and a coordinator has to be able to disable them."""
import json
import os
import re
import subprocess
import time
import urllib.request
from datetime import date, timedelta
from http.cookiejar import CookieJar

URL = os.environ["URL"]
PASSWORD = "a-password"


def new_browser():
    return urllib.request.build_opener(
        urllib.request.ProxyHandler({}), urllib.request.HTTPCookieProcessor(CookieJar())
    )


def call(browser, export, **arguments):
    headers = {"content-type": "application/json", "origin": URL}
    request = urllib.request.Request(f"{URL}/_calls/{export}", json.dumps(arguments).encode(), headers)
    with browser.open(request, timeout=60) as reply:
        return json.load(reply)


def wait_for_log(pattern):
    for _ in range(300):
        with open("flooded.log") as log:
            if found := re.findall(pattern, log.read()):
                return found[-1]
        time.sleep(0.1)
    raise SystemExit(f"the server never logged {pattern}")


def signed_in(name):
    browser = new_browser()
    call(browser, "account/sign_in", email=f"{name}@example.com", password=PASSWORD)
    return browser


def invited(admin, name):
    call(admin, "people/invite", name=name, email=f"{name}@example.com", role="volunteer")
    call(new_browser(), "reset/set_password", code=wait_for_log(r"reset#([\w.-]+)"), password=PASSWORD)
    return signed_in(name), next(it["id"] for it in call(admin, "people/list") if it["name"] == name)


def add_shifts(volunteer, day, starts, ends):
    """Adds a shift in each of twelve weeks. The times are in seconds from midnight."""
    starts, ends = (time.strftime("%H:%M:%S", time.gmtime(it)) for it in (starts, ends))
    call(volunteer, "shifts/add", day=str(day), starts=starts, ends=ends, weeks=12)


def run():
    admin = signed_in("admin")
    today = date.fromisoformat(call(admin, "workshop/clock")["today"])
    ann, ann_id = invited(admin, "ann")
    for i in range(1500):
        add_shifts(ann, today + timedelta(2 + i % 7), i // 7 * 60, i // 7 * 60 + 60)
    call(admin, "people/set_disabled", id=ann_id, is_disabled=True)
    assert all(it["is_canceled"] for it in call(admin, "shifts/rota")["shifts"])


settings = {"ADMIN_EMAIL": "admin@example.com", "ADMIN_PASSWORD": PASSWORD, "SMTP": "log"}
with open("flooded.log", "w") as log:
    server = subprocess.Popen([os.environ["PROGRAM"]], env=os.environ | settings, stdout=log, stderr=log)
    try:
        wait_for_log("listening")
        run()
    finally:
        server.terminate()
        server.wait()
