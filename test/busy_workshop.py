#!/usr/bin/env python3
"""Runs the built server with a workshop far larger than we expect, and caseworkers who race.

It checks the brief's rule with its own arithmetic. It then adds a long waiting list, and checks that
bookings keep its earliest days, and that each screen's query and each booking takes under a second.
Last come bookings of four laptops each, with all of those promises and families ahead of them.
"""
import json
import time
import urllib.error
from concurrent.futures import ThreadPoolExecutor
from datetime import date, timedelta

from harness import Client, running_server

GRADES = "cba"
LAPTOPS = 600
BOOKING_ATTEMPTS = 700
PROMISES = 300
WAITING = 500
admin = Client()
call = admin.call


def stock_the_workshop(today):
    for i in range(LAPTOPS):
        details = {"model": f"Model {i}", "grade": GRADES[i * i % 7 % 3], "donated_on": str(today)}
        call("laptops/add", details=details, hours_left=0 if i < 40 else 1 + i % 3)

    # These start in two days, so that none of them begins while the script runs.
    for day in range(2, 9):
        for hour in range(1, 21, 4):
            times = {"starts": f"{hour:02}:00", "ends": f"{hour + 4:02}:00"}
            call("shifts/add", day=str(today + timedelta(day)), weeks=8, **times)


def try_booking(today, i):
    terms = {"grade": GRADES[i % 3], "day": str(today + timedelta(1 + i * 11 % 55))}
    try:
        return call("booking/book", terms=terms, family={"name": f"Family {i}"})
    except urllib.error.HTTPError as refusal:
        assert "no longer a laptop" in json.load(refusal)["message"]


def check_everyone_can_be_served(promises):
    """Gives each family, soonest first, the lowest grade that suits it and is ready."""
    laptops = [laptop for laptop in call("laptops/in_stock") if laptop.get("ready_on")]
    laptops.sort(key=lambda laptop: GRADES.index(laptop["grade"]))
    for promise in sorted(promises, key=lambda promise: promise["day"]):
        suitable = GRADES[GRADES.index(promise["grade"]):]
        ready = [it for it in laptops if it["grade"] in suitable and it["ready_on"] <= promise["day"]]
        assert ready, f"no laptop is left for {promise}"
        laptops.remove(ready[0])


def timed(export, **arguments):
    """Returns the reply, or the message of a refusal."""
    start = time.monotonic()
    try:
        reply = call(export, **arguments)
    except urllib.error.HTTPError as refusal:
        assert refusal.code == 400
        reply = json.load(refusal)["message"]
    seconds = time.monotonic() - start
    print(f"{export}: {seconds * 1000:.0f} ms")
    assert seconds < 1
    return reply


def time_the_screens(*others):
    screens = ["overview/get", "booking/offers", "promises/open", "laptops/in_stock", "shifts/rota"]
    for export, arguments in [(screen, {}) for screen in screens] + list(others):
        assert not isinstance(timed(export, **arguments), str)


def start_a_waiting_list():
    for promise in call("promises/open")[::-1][PROMISES:]:
        agreement = call("promises/one", number=promise["number"])["agreement"]
        call("promises/cancel", seen=agreement)
    for i in range(WAITING):
        family = {"name": f"Waiting {i}".ljust(100, "n"), "contact": "c" * 200, "note": "n" * 500}
        call("waiting_list/join", grade=GRADES[i % 3], family=family)


def with_days():
    return [it for it in call("waiting_list/all") if it.get("earliest")]


def situation(family):
    return {field: family[field] for field in ["number", "grade", "is_paused"]}


def book_waiting(family):
    terms = {"grade": family["grade"], "day": family["earliest"]}
    try:
        return call("booking/book_waiting", seen=situation(family), terms=terms)
    except urllib.error.HTTPError as refusal:
        assert "no longer waiting" in json.load(refusal)["message"]


def check_the_waiting_list():
    bookable = with_days()
    print(f"{len(call('promises/open'))} promises, {len(bookable)} of {WAITING} can be booked")
    assert 40 < len(bookable) < WAITING
    on_track = [it for it in call("promises/open") if it["status"] != "at_risk"]
    check_everyone_can_be_served(on_track + [it | {"day": it["earliest"]} for it in bookable])
    time_the_screens(
        ("waiting_list/all", {}),
        ("waiting_list/one", {"number": WAITING}),
        ("booking/offers_to_waiting", {"entry": WAITING}),
    )

    last = bookable.pop()
    terms = {"grade": last["grade"], "day": last["earliest"]}
    assert "waiting list" in timed("booking/book", terms=terms, family={"name": "Newcomer"})
    assert isinstance(timed("booking/book_waiting", seen=situation(last), terms=terms), int)

    # Two caseworkers reach for each of some families. Everyone else keeps their day.
    chosen = bookable[::10]
    with ThreadPoolExecutor(8) as caseworkers:
        replies = list(caseworkers.map(book_waiting, [it for it in chosen for _ in range(2)]))
    assert len(set(filter(None, replies))) == replies.count(None) == len(chosen)
    days = [(it["number"], it["earliest"]) for it in with_days()]
    assert days == [(it["number"], it["earliest"]) for it in bookable if it not in chosen]


def book_four(terms, name):
    try:
        return call("booking/book", terms=terms, family={"name": name}, laptops=4)
    except urllib.error.HTTPError as refusal:
        assert "4 laptops" in json.load(refusal)["message"]


def check_bookings_of_four(today):
    def offered(laptops):
        return next(it["days"] for it in call("booking/offers", laptops=laptops)["by_grade"] if it["grade"] == "a")

    def donate(count):
        for _ in range(count):
            call("laptops/add", details={"model": "Spare", "grade": "a", "donated_on": str(today)}, hours_left=0)

    # Once tomorrow is free, no waiting family can move any earlier, so 20 more laptops are all spare.
    terms = {"grade": "a", "day": str(today + timedelta(1))}
    family = {"name": "n" * 100, "contact": "c" * 200, "note": "n" * 500}
    assert "4 laptops" in timed("booking/book", terms=terms, family=family, laptops=4)
    while terms["day"] not in offered(1):
        donate(10)
    donate(20)
    days = [(it["number"], it["earliest"]) for it in with_days()]
    time_the_screens(("booking/offers", {"laptops": 4}))
    assert isinstance(timed("booking/book", terms=terms, family=family, laptops=4), int)

    names = [f"Four {i}" for i in range(12)]
    with ThreadPoolExecutor(8) as caseworkers:
        firsts = list(caseworkers.map(lambda name: book_four(terms, name), names))
    assert any(firsts) and not all(firsts) and terms["day"] not in offered(4)
    promises = call("promises/open")
    for name, first in zip(names, firsts):
        numbers = sorted(it["number"] for it in promises if it["family"] == name)
        assert numbers == (list(range(first, first + 4)) if first else [])
    assert days == [(it["number"], it["earliest"]) for it in with_days()]
    assert all(it["status"] != "at_risk" for it in promises)
    check_everyone_can_be_served(promises + [it | {"day": it["earliest"]} for it in with_days()])


def run():
    admin.sign_in()
    today = date.fromisoformat(call("workshop/clock")["today"])
    stock_the_workshop(today)

    with ThreadPoolExecutor(8) as caseworkers:
        replies = list(caseworkers.map(lambda i: try_booking(today, i), range(BOOKING_ATTEMPTS)))
    promises = call("promises/open")
    assert sorted(it["number"] for it in promises) == sorted(filter(None, replies))
    assert len(promises) > LAPTOPS // 2 and all(it["status"] != "at_risk" for it in promises)
    check_everyone_can_be_served(promises)

    for shift in call("shifts/rota")["shifts"][:150:3]:
        call("shifts/cancel", id=shift["id"])
    on_track = [it for it in call("promises/open") if it["status"] != "at_risk"]
    assert 0 < len(on_track) < len(promises)
    check_everyone_can_be_served(on_track)
    print(f"{len(promises)} promises, {len(promises) - len(on_track)} at risk")
    time_the_screens()

    start_a_waiting_list()
    check_the_waiting_list()
    check_bookings_of_four(today)


with running_server():
    run()
