#!/usr/bin/env python3
"""One volunteer enters over 40,000 shifts and two more enter thousands, all in a few seconds.

Every screen still has to answer, and a coordinator has to be warned and able to disable them.
"""
import os
import re
import time
from datetime import date, timedelta
from itertools import accumulate, product

from harness import LOG, PASSWORD, Client, running_server

MAX_SECONDS = 10  # far more than any call needs, to allow for a slow machine


def wait_for_log(pattern, offset):
    for _ in range(300):
        with open(LOG) as log:
            log.seek(offset)
            if found := re.findall(pattern, log.read()):
                return found[0]
        time.sleep(0.1)
    raise SystemExit(f"the server never logged {pattern}")


def invited(admin, name):
    logged_so_far = os.path.getsize(LOG)
    admin.call("people/invite", name=name, email=f"{name}@example.com", role="volunteer")
    code = wait_for_log(r"reset#([\w.-]+)[^\w.-]", logged_so_far)
    Client().call("reset/set_password", code=code, password=PASSWORD)
    its_id = next(it["id"] for it in admin.call("people/list") if it["name"] == name)
    return Client().sign_in(f"{name}@example.com"), its_id


def add_shifts(volunteer, day, starts, ends):
    """Adds a shift in each of twelve weeks. The times are in seconds from midnight."""
    starts, ends = (time.strftime("%H:%M:%S", time.gmtime(it)) for it in (starts, ends))
    volunteer.call("shifts/add", day=str(day), starts=starts, ends=ends, weeks=12)


# Each of these gives one day's shifts, as their lengths in seconds.
FLOODS = {
    "ann": [60] * 480,
    "bo": [60 * minutes for minutes in range(1, 53)],
    "cy": [1] * 220,
}

SCREENS = ["overview/get", "booking/offers", "promises/open", "laptops/in_stock", "shifts/rota"]


def promptly(client, export, **arguments):
    start = time.monotonic()
    reply = client.call(export, **arguments)
    seconds = time.monotonic() - start
    print(f"{export}: {seconds * 1000:.0f} ms")
    assert seconds < MAX_SECONDS, f"{export} took {seconds:.0f} s"
    return reply


def promise_some_laptops(admin, today):
    for i in range(90):
        details = {"model": f"Model {i}", "grade": "cba"[i % 3], "donated_on": str(today)}
        admin.call("laptops/add", details=details, hours_left=10)
    for i in range(60):
        offer = admin.call("booking/offers")["by_grade"][i % 3]
        terms = {"grade": offer["grade"], "day": offer["days"][0]}
        admin.call("booking/book", terms=terms, family={"name": f"Family {i}"})


def damage(admin):
    """Returns the canceled shifts and the promises at risk."""
    shifts = {it["id"] for it in admin.call("shifts/rota")["shifts"] if it["is_canceled"]}
    return shifts, {it["number"] for it in admin.call("promises/open") if it["status"] == "at_risk"}


def disable_as_warned(admin, its_id):
    warning = promptly(admin, "people/loss_if_disabled", id=its_id)
    assert promptly(admin, "people/loss_if_made", id=its_id, role="caseworker") == warning
    before = damage(admin)
    promptly(admin, "people/set_disabled", id=its_id, is_disabled=True)
    shifts, promises = (len(now - was) for now, was in zip(damage(admin), before))
    assert warning == {"shifts": shifts, "promises": promises}, warning


def run():
    admin = Client().sign_in()
    today = date.fromisoformat(admin.call("workshop/clock")["today"])
    ids = []
    for name, lengths in FLOODS.items():
        volunteer, its_id = invited(admin, name)
        ids.append(its_id)

        # These start in two days, so that none of them begins while the script runs.
        for day, (ends, length) in product(range(2, 9), zip(accumulate(lengths), lengths)):
            add_shifts(volunteer, today + timedelta(day), ends - length, ends)
    promise_some_laptops(admin, today)

    for its_id in ids:
        for export in SCREENS:
            promptly(admin, export)
        disable_as_warned(admin, its_id)

    assert all(it["is_canceled"] for it in promptly(admin, "shifts/rota")["shifts"])
    assert all(it["status"] == "at_risk" and it["cause"] for it in promptly(admin, "promises/open"))


with running_server(SMTP="log"):
    run()
