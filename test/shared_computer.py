#!/usr/bin/env python3
"""Has a caseworker use the built server in a new Chromium profile, and then reads the profile's files.

Nothing that they typed about a family may be there once they've signed out and closed Chromium. A
scene can't tell, since it's the browser and not the page that keeps such text.
"""
import json
import os
import shutil
import signal
import subprocess
import time
from datetime import date, timedelta
from pathlib import Path

from harness import ADMIN_EMAIL, PASSWORD, URL, Client, running_server

PROFILE = Path("profile").resolve()


class Chromium:
    """One tab, driven through the DevTools protocol with a real mouse and keyboard."""

    def __init__(self, program):
        flags = [
            "--headless",
            f"--user-data-dir={PROFILE}",
            "--window-size=1400,1200",
            "--remote-debugging-pipe",
            "--no-first-run",
            "--no-proxy-server",
            "--disable-background-networking",
            "--host-resolver-rules=MAP * ~NOTFOUND, EXCLUDE 127.0.0.1, EXCLUDE localhost",
        ]
        if os.environ.get("STET_NO_BROWSER_SANDBOX") or os.geteuid() == 0:
            flags.append("--no-sandbox")

        # Chromium reads commands from descriptor 3, and answers on 4.
        command = ["sh", "-c", 'exec "$@" 3<&0 4>&1 </dev/null >chromium.log 2>&1', "sh", program, *flags]
        self.process = subprocess.Popen(command + ["about:blank"], stdin=subprocess.PIPE, stdout=subprocess.PIPE)
        self.unread, self.last_id, self.session = b"", 0, {}

    def attach(self):
        pages = []
        while not pages:
            pages = [it for it in self.send("Target.getTargets")["targetInfos"] if it["type"] == "page"]
        self.session = self.send("Target.attachToTarget", targetId=pages[0]["targetId"], flatten=True)

    def send(self, method, **params):
        self.last_id += 1
        message = {"id": self.last_id, "method": method, "params": params} | self.session
        self.process.stdin.write(json.dumps(message).encode() + b"\0")
        self.process.stdin.flush()
        while True:
            while b"\0" not in self.unread:
                more = self.process.stdout.read1()
                assert more, f"Chromium has stopped: {Path('chromium.log').read_text()}"
                self.unread += more
            reply, self.unread = self.unread.split(b"\0", 1)
            reply = json.loads(reply)
            if reply.get("id") == self.last_id:
                return reply.get("result", {})  # There's none while a page is being replaced.

    def wait_for(self, expression):
        for _ in range(300):
            reply = self.send("Runtime.evaluate", expression=expression, returnByValue=True)
            if value := reply.get("result", {}).get("value"):
                return value
            time.sleep(0.1)
        raise SystemExit(f"never true: {expression}\n{self.wait_for('document.body.innerText')}")

    def wait_for_text(self, text):
        self.wait_for(f"document.body.innerText.includes({json.dumps(text)})")

    def visit(self, path):
        self.send("Page.navigate", url=URL + path)
        self.wait_for(f"location.pathname == {json.dumps(path)} && document.readyState == 'complete'")

    def focus(self, target):
        """The target is a control's label, or else a CSS selector. Returns where its middle is."""
        return self.wait_for(f"""(target => {{
          const scope = document.querySelector("dialog[open]") ?? document
          const name = it => it.ariaLabel ?? it.innerText.trim().split("\\n")[0]
          const named = [...scope.querySelectorAll("a, button, label")].find(it => name(it) == target)
          const found = named?.control ?? named ?? scope.querySelector(target)
          if (!found || found.disabled) return null
          found.focus()
          found.select?.()
          const box = found.getBoundingClientRect()
          return [box.x + box.width / 2, box.y + box.height / 2]
        }})({json.dumps(target)})""")

    def click(self, target):
        self.focus(target)
        time.sleep(0.8)  # The page drops a click on a control that has only just moved there.
        x, y = self.focus(target)
        for kind in ["mousePressed", "mouseReleased"]:
            self.send("Input.dispatchMouseEvent", type=kind, x=x, y=y, button="left", clickCount=1)

    def type(self, target, text):
        """Replaces what's in a field, and leaves it there long enough for Chromium to take note."""
        self.focus(target)
        for key in text:
            self.send("Input.dispatchKeyEvent", type="keyDown", key=key, text=key)
            self.send("Input.dispatchKeyEvent", type="keyUp", key=key)
        self.wait_for(f"document.activeElement.value == {json.dumps(text)}")
        time.sleep(0.5)

    def press_enter(self):
        self.send("Input.dispatchKeyEvent", type="keyDown", key="Enter", text="\r", windowsVirtualKeyCode=13)
        self.send("Input.dispatchKeyEvent", type="keyUp", key="Enter", windowsVirtualKeyCode=13)

    def close(self):
        self.session = {}
        self.send("Browser.close")
        self.process.wait(30)


SEARCH = "input[type=search]"


def stock_the_workshop():
    """Okafor is promised one of two laptops, and Haddad waits. Returns today's date."""
    call = Client().sign_in().call
    today = date.fromisoformat(call("workshop/clock")["today"])
    for _ in range(2):
        call("laptops/add", details={"model": "ThinkPad", "grade": "b", "donated_on": str(today)}, hours_left=0)
    call("booking/book", terms={"grade": "b", "day": str(today + timedelta(1))}, family={"name": "Okafor"})
    call("waiting_list/join", grade="a", family={"name": "Haddad"})
    return today


def do_casework(tab, day):
    """Returns what mustn't be kept."""
    tab.type(SEARCH, "Okafor")
    tab.click("Waiting list")
    tab.wait_for_text("Add a family")
    tab.type(SEARCH, "Haddad")

    tab.click("Promises")
    tab.click("Book a pickup")
    tab.click(f"{day:%A, %B} {day.day}, {day.year}")
    tab.type("Family's name", "Novak")
    tab.type("Notes", "Lives at the shelter")
    tab.click("Book it")
    tab.wait_for_text("Promise 2")

    for label in ["Waiting list", "Haddad", "Edit details"]:
        tab.click(label)
    tab.type("Notes", "Ask for the aunt")
    tab.click("Save")
    tab.wait_for_text("Notes\nAsk for the aunt")
    return ["Okafor", "Haddad", "Novak", "Lives at the shelter", "Ask for the aunt"]


def type_everywhere(tab):
    """Types in every field for a family, and leaves each form in another way. Returns all that it typed."""
    typed = []

    def type_in(where, *fields):
        for field in fields:
            typed.append(f"Private {len(typed)} {where}")
            tab.type(field, typed[-1])

    details = ["Family's name", "Phone or email", "Notes"]
    tab.click("Edit details")
    type_in("corrected on the list", *details)
    tab.click("Save")
    tab.click("Waiting list")
    tab.click("Add a family")
    type_in("added", *details)
    tab.click("Add to the list")

    tab.click("Promises")
    tab.click("Closed")
    tab.wait_for_text("No promises have been collected")
    type_in("closed promises", SEARCH)
    tab.press_enter()
    tab.visit("/promises/1")
    tab.click("Edit details")
    type_in("left open", *details)
    tab.visit("/promises/new")
    type_in("unsent", *details)
    tab.click("Waiting list")
    tab.wait_for_text("Add a family")
    tab.wait_for("history.back() ?? true")
    tab.wait_for(f"document.querySelector('textarea')?.value == {json.dumps(typed[-1])}")
    return typed


def files_with(text):
    spellings = [text.encode(), text.encode("utf-16-le")]
    files = [it for it in PROFILE.rglob("*") if it.is_file()]
    return [str(it.relative_to(PROFILE)) for it in files if any(s in it.read_bytes() for s in spellings)]


def run(tab):
    today = stock_the_workshop()
    tab.attach()
    tab.visit("/promises")
    tab.type("Email", ADMIN_EMAIL)
    tab.type("Password", PASSWORD)
    tab.click("Sign in")
    tab.wait_for_text("Okafor")
    private = do_casework(tab, today + timedelta(2)) + type_everywhere(tab)

    # A search of laptops is left to Chromium, which shows that this script can find what it keeps.
    tab.click("Laptops")
    tab.wait_for_text("Record a laptop")
    tab.type(SEARCH, "Latitude")
    tab.click("Overview")
    tab.click("Sign out")
    tab.wait_for_text("Welcome")
    tab.close()

    kept = files_with("Latitude")
    assert any("Web Data" in it for it in kept) and any("Sessions" in it for it in kept), kept
    left = {text: files for text in private if (files := files_with(text))}
    assert not left, f"left on the computer: {left}"


program = os.environ.get("CHROME") or os.environ.get("CHROME_PATH") or shutil.which("chromium")
if not program:
    Path(os.environ["SKIP_FILE"]).write_text("Chromium isn't installed")
    raise SystemExit

signal.signal(signal.SIGALRM, lambda *_: exit("Chromium has stopped answering"))
signal.alarm(240)
with running_server():
    browser = Chromium(program)
    try:
        run(browser)
    finally:
        browser.process.terminate()
        browser.process.wait()
