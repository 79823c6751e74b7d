# Laptop Pickup Promises

This is a charity's pickup book. It lets a caseworker give a family a date while its laptop is still being repaired, by working out from the volunteers' shifts when each laptop will be ready. If a shift is canceled, it flags the promises that can no longer be kept. It's a web app with its own server, written in Stet.

- **Volunteers** record donated laptops, log their work and enter their shifts. Each laptop has a grade of A, B or C, and A is the best. The app spends the shifts' hours on the oldest laptops first, and charts the finished stock for the next eight weeks.
- **Caseworkers** choose a minimum grade and up to four laptops, and book one of the days on offer. They move the promises that are at risk, and hand laptops over. They also keep a waiting list, which gives each family its earliest day in turn.
- **Coordinators** do both jobs, and let people in. Any coordinator can demote or disable another.

[SPEC.md](SPEC.md) is the owner's brief, and [NOTES.md](NOTES.md) has the rules in full, with the limits that you might run into.

## Starting it
You need Stet, and Node 22.15 or later. Run this in the project's folder:

    ADMIN_EMAIL=you@example.com ADMIN_PASSWORD=a-long-password stet run --watch

Open http://127.0.0.1:8081, and sign in with that email and password as the first coordinator. The app saves its data in data/, which starts out empty.

## A first promise
A coordinator can do each of these steps. The dates shown are for a Monday, March 1, and yours will follow today's.

1. Open **Laptops** and press **Record a laptop**. Type `ThinkPad T480` as its make and model and `3` as its hours of work left, leave its grade as B, and press **Record it**. It's listed as L-001, with "Needs more shifts".
2. Open **Shifts**, press **Add a shift**, and press **Add it**. That enters a shift for tomorrow from 10:00 to 13:00, which is just enough to finish the laptop.
3. Open **Promises**, press **Book a pickup**, and choose **B or better**. The days on offer begin the day after the shift, so it says "From Wed, Mar 3". Choose that day, type `Okafor` as the family's name, and press **Book it**. You're shown promise 1, which is "On track".
4. Open **Shifts** and press your shift. It warns you that "Canceling it would put 1 promise at risk." Press **Cancel this shift**.
5. Open **Promises**. It now says "1 promise is at risk" and names Okafor, with "No suitable laptop is in the forecast." and "Coordinator's shift on Tue, Mar 2 was canceled."

Before real use, set the time zone under **Settings**, and invite people under **People**. They can also create an account, and wait for you to give them a role. `stet run` prints each mail in place of sending it.

## Checking it

    stet prove --thorough             # proves the claims
    stet test --thorough --scripts    # runs the tests, and the built server
    stet accept                       # records the saved types, after they change

## What's proved
A proof covers every input, and any saved laptops, shifts and promises.

### The brief's three rules
1. **A new promise never makes promised laptops outnumber suitable finished ones on any day.** After a booking, there are enough laptops for every promised total that it adds to, on its day and each later one. No mutation (a call that saves something), even one that's added later, can book or move a promise so that a total rises above the finished laptops. This holds when two caseworkers book together because Stet's store makes changes one at a time. The end of src/meaning.stet states the rule, and names the claims that carry it.
2. **When supply falls, the newest affected promises are flagged first.** A promise is flagged only if it can't be kept along with the older ones on track, or if it's listed as let down, which means that it was still at risk after its day. Keeping that list is only tested. Every open promise counts, and each one that isn't flagged can have a suitable laptop of its own by its day, or today if that day has passed. The claims are on `Plan`, in src/plan.stet.
3. **Volunteers never see the families' names.** Only two functions can read a saved family, and they refuse everyone but caseworkers and coordinators. What a query tells a volunteer is the same whoever the families are, and so is a refusal. That covers every query that reads laptops, shifts, promises or the waiting list, but a new one has to be added to src/privacy.stet. Only the two mutations that correct a family read its saved details, and correcting, booking and joining copy those to no other table of ours. A new mutation in src/promises.stet, src/impact.stet or src/waiting_list.stet needs a claim of its own.

### The forecast
- A laptop in repair is forecast for the first day when earlier shifts cover its work and that of every older laptop, if that's within eight weeks. Every laptop in the workshop counts, and so does every shift that isn't over or canceled, on its own day and less the work logged on it.
- A promise at risk is given the first later day that fits beside the promises on track and the older ones at risk, or none if no day fits. All of those days can be kept together.

### Booking and moving
- A booking or a move is checked for harm. It passes exactly when its day is within the next eight weeks, that promise isn't flagged, no other is newly flagged or has to wait longer, and it raises no day's promised total above the suitable finished laptops.
- A booking that's accepted adds exactly one promise for each laptop, with consecutive numbers, and with the grade, day and details that were given. A move saves the grade and day that were asked for. Neither changes any other promise.
- When several laptops are booked together, none of their promises is flagged, and no other family is newly flagged or delayed. It's only tested that this is the same as booking them one after another.

### The waiting list
- Going down the list, a family's earliest day is the first with room for it after every promise and every family ahead. It has none only if it's paused, or if no day has room. A day has room if the family can have a laptop by then without taking one that's held for those others, or raising a promised total above the finished laptops. It's only tested that this is the first day a new promise could have.
- All of the earliest days can be kept together, along with the promises on track and the later days of those at risk.
- A booking passes the list's check exactly when no family ahead has a later earliest day than it had, or has lost it.
- Joining, correcting, pausing, removing or booking a family doesn't reorder, regrade, pause or remove any other. Only the last two take it off the list.
- A family is booked or removed only if it's still waiting, with the grade and the pause that the call says the caseworker saw. It's only tested that the page sends what they saw.

### Every mutation, including any that's added later
These rules are also checked on every call, as part of the save.
- No mutation saves a booking or a move that fails the check for harm, a booking that fails the list's check, or a handover that flags another promise or makes it wait longer.
- A family joins at the back of the list and keeps its place. It leaves once, either marked as removed or with exactly one new promise, which has its details.
- A promise is collected with one finished laptop of at least its grade. No laptop goes to two promises, or changes afterward.
- A new promise goes to the back of the line, a closed one stays closed, and no promise loses its family.
- No mutation adds a shift for someone whose saved role doesn't repair, puts anyone on two shifts at once, changes a shift's day or times, or brings back a canceled shift.
- Only the roles in NOTES.md change laptops, shifts, promises, families, the waiting list and the time zone.

One more rule is checked on every call, and isn't proved: only a coordinator can set someone else's name.

### Where the proofs stop
- They take the word of Stet's store, which makes changes one at a time and saves all of each or none, and of its sign-in. They say nothing of a call that panics, or of how long one takes.
- Once a family's name, phone and notes are saved, it's only tested that a change to another family leaves them alone. It's also only tested that a correction, or joining the list, saves what was typed.
- Apart from adding a shift, they go by the role that a request arrived with.
- They start from the workshop's date and time. Working those out from the time zone is only tested.
- The rules about mutations cover this release's changes, and not rows that another one saved. Of those rows, a new release only checks that nobody is on two shifts at once, and won't start if someone is.

## What's only tested
src/supply.tests takes random mixes of bookings, moves, handovers, changes to the waiting list, repairs, canceled shifts, passing time and restarts. It runs them on the real server and on a plain model of the rules, and compares the rows on the disk after each step. That tests the following:
- A valid booking, move or handover is accepted, and the right days and laptops are offered, even after days when nothing was saved.
- Booking several laptops is offered, accepted and saved just as booking them one after another would be, and the promises then behave the same.
- Each earliest day is the first that a new promise could have, once those ahead are booked for theirs. src/turns.tests also compares this and the last point with the proved checks.
- The page is told when promises at risk are the reason that a grade has no day, and which days the waiting list takes off offer.
- The right promises count as let down, from the right moment.
- The lists and the chart are sent the proved forecast, flags, later days and earliest days.
- A flag names the right shift as its cause, and a shift is said to affect the right promises.
- Logged work comes off a shift. Nobody can enter a shift that has begun, or cancel one that's over. Someone who stops volunteering loses their shifts, and the two numbers in the warning about that are right.

Other tests cover the rest:
- If the shifts go as forecast, each family has its laptop by the day that it was told, even after others were let down. That test has no shifts on pickup days. The proofs are each about one moment.
- A family with no later day is told why.
- Each query refuses the roles that it isn't for, and only a coordinator gives out roles.
- A volunteer's own changes tell them nothing about a family, whether it was waiting, corrected, moved, given its laptop or canceled, and its details stay out of the log. Nor can they tell whether a waiting family is paused. Nothing stops a coordinator from typing a name into a laptop's note.
- Any number of laptops but 1 to 4 is refused with those limits, from the page or not.
- The rules hold through caseworkers who act together, lost replies, crashes, and screens that are out of date. A booking makes all of its promises or none, and never twice. The simulated races try only a few orders each, so test/busy_workshop.py also races bookings on the built server, with 600 laptops.
- With those laptops, 300 promises and 500 waiting families, the main screens' queries and a booking of one laptop or four each answer within a second.
- The screens still answer, and a volunteer can still be disabled with a true warning, after test/flooded_rota.py has given them 40,000 shifts.
- Everything on the page is only tested, including the example above.

## On a shared computer
The page doesn't store what's typed in a family's details or in a search of families, and asks the browser not to. A test checks that for every field on Promises, the waiting list and their dialogs. test/shared_computer.py types in each of them in a new Chromium profile, signs out, closes it, and finds none of that text in any of the profile's files.

That has these limits:
- It was checked only in Chromium 156 on Linux, headless and with its default settings. The script is skipped on a machine without Chromium. Another browser or version may ignore the request, and an extension, a spelling service or a keyboard can keep text anyway.
- The script looks for plain text, so it wouldn't find any that's compressed or encrypted. It doesn't look outside the profile, as in swap, crash reports or the clipboard.
- Other fields aren't covered, so a name that's typed in a search of laptops, or in the address bar, can be kept.
- Nothing erases what a browser kept under an earlier release. Clear its history and its form data once, or start a new profile.
- An open tab has families in its memory until the caseworker signs out. So someone who is made a volunteer can still go Back to the names that their tab had loaded, while it's offline. A separate account on the computer for each person is safer than any of this.

## Finding your way
The server is in src/, the page is in site/src/, and share/ has what both use. [AGENTS.md](AGENTS.md) says what to watch for when you change them.
- state.stet has the saved data, rules.stet has what every change must follow, and access.stet says who may do what.
- The arithmetic is in forecast.stet, coverage.stet, plan.stet, fairness.stet and turns.stet, in that order. supply.stet turns the saved rows into a forecast and a plan, change_checks.stet judges a change by its plans, and let_down.stet remembers which promises are too late to keep.
- booking.stet makes promises, and has offers.stet, moving.stet and refusals.stet as its parts. Most of the other files export what one screen calls.
- meaning.stet says what the saved rows mean. It's only for proofs, as are matching.stet, booking_proof.stet and privacy.stet.
- A .tests file tests the file beside it, or else the feature that it's named for. helpers.tests and setups.tests have what the tests share, and model.tests is the plain model. The scripts in test/ share test/harness.py.

The page uses Stet's look, data tables, dialogs, tabs, toasts, tooltips, combobox and icons. The chart and the two calendars are drawn by hand, since Stet has no part for them here. The chart's totals go in a line above it and not in a tooltip, which would cover the bars. An account's actions are in a dialog and not a menu, so that each role can be explained.

## Putting it online
Stet's pages are experimental, and this one has been tried only in Chromium.

For a hosting service, run `stet release --verify --target x86_64-linux-gnu` and then `stet deploy docker`, which adds a Dockerfile and out/backup. Our copy of Stet lacks the tool that writes out/backup, so we haven't tried that. Ship everything in out/, and give it these settings:
- HOST=0.0.0.0 serves other machines, and PORT is 8080 by default. HOSTS lists the names that people call it by, separated by commas, such as laptops.example.com or a router's nas.lan or nas.fritz.box. The server refuses any other, apart from an address or a local name such as localhost.
- STET_BEHIND_PROXY=https says that a proxy in front of it handles TLS. With no proxy, as on a local network, set it to `none`. Passwords and cookies then travel unencrypted.
- DATA is the folder that it saves in, which has to be on a disk that lasts. After the first start, set DATA_THERE=1, so that it won't start empty if that disk is missing.
- ADMIN_EMAIL and ADMIN_PASSWORD add a coordinator. Use an address that's yours, since its mail can reset the password. If no coordinator can sign in, a new address adds another.
- SMTP is the mail relay's HOST:PORT, and SMTP_LOGIN is user:password@HOST if it needs a login. MAIL_FROM is the sender's address, and SITE_URL is where a mail's links lead.

Back up the data with `out/backup --from FOLDER --to NEW_FOLDER`. Without that tool, stop the server before you copy the folder, and never copy it while the server runs. The server won't start if its journal has been cut short, or on data that a newer release has upgraded.
