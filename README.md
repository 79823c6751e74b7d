# Laptop Pickup Promises

A charity's pickup book, which gives a family a date while its laptop is still being repaired.

- **Volunteers** record donated laptops, log their work and enter their shifts. The app spends those hours on the oldest laptops first, and charts the finished stock by day.
- **Caseworkers** choose a minimum grade and up to four laptops, and book one of the days on offer. Each laptop gets a promise of its own. They see which promises a canceled shift puts at risk, move them, and hand laptops over. They also keep a waiting list, which gives each family its earliest day in turn. No booking can take that day from a family that's ahead.
- **Coordinators** do both jobs, and let people in. Any coordinator can demote or disable another.

The grades are A, B and C, and A is the best. The forecast, and so the days on offer, reach eight weeks ahead. [NOTES.md](NOTES.md) has the other rules.

## Starting it

    ADMIN_EMAIL=you@example.com ADMIN_PASSWORD=a-long-password stet run --watch

Open http://127.0.0.1:8081 and sign in with those, as the first coordinator. Set the time zone under Settings, and invite people under People. They can also create an account, and wait for you to give them a role. `stet run` prints each mail in place of sending it. It needs Node 22.15 or later, as the tests do.

    stet prove --thorough             # proves the claims
    stet test --thorough --scripts    # runs the tests, and the built server
    stet accept                       # records the saved types, after they change

## What's proved
About the forecast and the flags, for any saved laptops, shifts and promises:
- A laptop in repair is forecast for the first day when earlier shifts cover its work and that of every older laptop, if that's within eight weeks. Every laptop in the workshop counts, and so does every shift that isn't over or canceled, on its own day and less the work logged on it.
- Every open promise counts. Each one that isn't flagged as at risk can have a suitable laptop of its own by its day, or today if that day has passed.
- The newest promises are flagged first. One is flagged only if it can't be kept along with the older ones on track, or if it's listed as let down. Keeping that list is only tested.
- A promise at risk is given the first later day that fits beside the promises on track and the older ones at risk, or none if no day fits. All of those days can be kept together.

About booking and moving:
- A booking or a move is checked for harm. It passes exactly when its day is within the next eight weeks, that promise isn't flagged, no other is newly flagged or has to wait longer, and it raises no day's promised total above the suitable finished laptops.
- A booking that's accepted adds exactly one promise for each laptop, with consecutive numbers, and with the grade, day and details that were given. A move saves the grade and day that were asked for. Neither changes any other promise.
- After a booking, there are enough suitable finished laptops for every promised total that it adds to, on its day and each later one.
- When several laptops are booked together, none of their promises is flagged, and no other family is newly flagged or delayed. That this is the same as booking them one after another is only tested.

About the waiting list, for any saved rows:
- Going down the list, a family's earliest day is the first with room for it after every promise and every family ahead. It has none only if it's paused, or if no day has room. A day has room if the family can have a laptop by then without taking one that's held for those others, or raising a promised total above the finished laptops. That this is the first day a new promise could have is only tested.
- All of the earliest days can be kept together, along with the promises on track and the later days of those at risk.
- A booking passes the list's check exactly when no family ahead has a later earliest day than it had, or has lost it.
- Joining, correcting, pausing, removing or booking a family doesn't reorder, regrade, pause or remove any other. Only the last two take it off the list.
- A family is booked or removed only if it's still waiting, with the grade and the pause that the call says the caseworker saw. That the page sends what they saw is only tested.

About every mutation (a call that saves something), including any that's added later:
- None saves a booking or a move that fails the check for harm, a booking that fails the list's check, or a handover that flags another promise or makes it wait longer. Those checks run on every call, as part of the save.
- A family joins at the back of the list and keeps its place. It leaves once, either marked as removed or with exactly one new promise, which has its details.
- A promise is collected with one finished laptop of at least its grade. No laptop goes to two promises, or changes afterward.
- A new promise goes to the back of the line, a closed one stays closed, and no promise loses its family.
- None adds a shift for someone whose saved role doesn't repair, puts anyone on two shifts at once, changes a shift's day or times, or brings back a canceled shift.
- Only the roles in NOTES.md change laptops, shifts, promises, families, the waiting list and the time zone.

About the families:
- Only two functions can read a saved family, one if it's promised and one if it's waiting, and they refuse everyone but caseworkers and coordinators.
- Only the two mutations that correct a family read its saved details. Correcting, booking and joining copy those details to no other table of ours. A new mutation in src/promises.stet, src/impact.stet or src/waiting_list.stet needs a claim of its own.
- What a query tells a volunteer is the same whoever the families are, and so is a refusal. That covers every query that reads laptops, shifts, promises or the waiting list, but a new one has to be added to src/privacy.stet.

Where the proofs stop:
- They take the word of Stet's store, which makes changes one at a time and saves all of each or none, and of its sign-in. They say nothing of a call that panics, or of how long one takes.
- Once a family's name, phone and notes are saved, it's only tested that a change to another family leaves them alone. It's also only tested that a correction, or joining the list, saves what was typed.
- Apart from adding a shift, they go by the role that a request arrived with.
- They start from the workshop's date and time. Working those out from the time zone is only tested.
- The rules about mutations cover this release's changes, and not rows that another one saved. Of those rows, a new release only checks that nobody is on two shifts at once, and won't start if someone is.

## What's checked as it runs
Only a coordinator can set someone else's name. That's checked on every change, and isn't proved. The proved rules about mutations are checked on every change too.

## What's only tested
src/supply.tests takes random mixes of bookings, moves, handovers, changes to the waiting list, repairs, canceled shifts, passing time and restarts, on the real server and on a plain model of the rules. It compares the rows on the disk after each step, and covers these:
- That a valid booking, move or handover is accepted, and which days and laptops are offered, even after days when nothing was saved.
- That booking several laptops is offered, accepted and saved just as booking them one after another would be, and that the promises then behave the same. src/turns.tests also compares the days on offer with the proved checks.
- Whether the promises at risk are the reason that a grade has no day, and which days the waiting list takes off offer.
- That each earliest day is the first that a new promise could have, once those ahead are booked for theirs. src/turns.tests also compares that with the proved check.
- Who counts as let down, and from when.
- That the lists and the chart are sent the proved forecast, flags, later days and earliest days.
- Which shift is named as the cause of a flag, and which promises a shift is said to affect.
- Taking logged work off a shift, canceling the shifts of someone who stops volunteering, the two numbers in the warning about that, and refusing to enter a shift that has begun or cancel one that's over.

Other tests cover the rest:
- That if the shifts go as forecast, each family has its laptop by the day that it was told, even after others were let down. That test has no shifts on pickup days. The proofs are each about one moment.
- Why a family has no later day.
- That each query refuses the roles that it isn't for, and that only a coordinator gives out roles.
- That a volunteer's own changes tell them nothing about a family, whether it was waiting, corrected, moved, given its laptop or canceled, and that its details stay out of the log. Nor can they tell whether a waiting family is paused. Nothing stops a coordinator from typing a name into a laptop's note.
- That any number of laptops but 1 to 4 is refused with those limits, from the page or not.
- Caseworkers who act together, lost replies, crashes, and screens that are out of date. That includes a booking's making all of its promises or none, and never twice. The simulated races try only a few orders each. test/busy_workshop.py also races bookings on the built server, with 600 laptops.
- That with those laptops, 300 promises and 500 waiting families, the main screens' queries and a booking of one laptop or four each answer within a second.
- That the screens still answer, and a volunteer can still be disabled, with a true warning, after test/flooded_rota.py has given them 40,000 shifts.
- Everything on the page.

## On a shared computer
The page doesn't store what's typed in a family's details or in a search of families, and asks the browser not to. A scene checks that for every field on Promises, the waiting list and their dialogs. test/shared_computer.py types in each of them in a new Chromium profile, signs out, closes it, and finds none of that text in any of the profile's files.

Where that stops:
- It was checked only in Chromium 156 on Linux, headless and with its default settings. The script is skipped on a machine without Chromium. Another browser or version may ignore the request, and an extension, a spelling service or a keyboard can keep text anyway.
- The script looks for plain text, so it wouldn't find any that's compressed or encrypted. It doesn't look outside the profile, as in swap, crash reports or the clipboard.
- Other fields aren't covered, so a name that's typed in a search of laptops, or in the address bar, can be kept.
- Nothing erases what a browser kept under an earlier release. Clear its history and its form data once, or start a new profile.
- An open tab has families in its memory until the caseworker signs out. So someone who is made a volunteer can still go Back to the names that their tab had loaded, while it's offline. A separate account on the computer for each person is safer than any of this.

## Finding your way
- src/state.stet has the saved data, src/rules.stet has what every change must follow, and src/access.stet says who may do what.
- The arithmetic is in src/forecast.stet, coverage.stet, plan.stet, fairness.stet and turns.stet, in that order, and supply.stet feeds it. let_down.stet remembers which promises are too late to keep. meaning.stet says what the saved rows mean, and it, matching.stet and privacy.stet are only for proofs.
- The other files in src/ export what the screens in site/src/ call. Each .tests file tests the file beside it, apart from model.tests, which is the plain model.

The page uses Stet's look, data tables, dialogs, tabs, toasts, tooltips, combobox and icons. The chart and the two calendars are drawn by hand, since Stet has no part for them here. The chart's totals go in a line above it and not in a tooltip, which would cover the bars. An account's actions are in a dialog and not a menu, so that each role can be explained.

## Putting it online
Stet's pages are experimental, and `stet doc KNOWN.pages` lists their known bugs.

For a hosting service, run `stet release --verify --target x86_64-linux-gnu` and then `stet deploy docker`, which adds a Dockerfile and out/backup. Ship everything in out/, and give it these settings. `stet doc DEPLOY BACKUPS` has the rest.
- HOST=0.0.0.0 serves other machines, and PORT is 8080 by default. HOSTS lists the names that people call it by, separated by commas, such as laptops.example.com or a router's nas.lan or nas.fritz.box. The server refuses any other, apart from an address or a local name such as localhost.
- STET_BEHIND_PROXY=https says that a proxy in front of it handles TLS. With no proxy, as on a local network, set it to `none`. Passwords and cookies then travel unencrypted.
- DATA is the folder that it saves in, which has to be on a disk that lasts. After the first start, set DATA_THERE=1, so that it won't start empty if that disk is missing. Back it up with `out/backup --from FOLDER --to NEW_FOLDER`, and never with cp. The server won't start if its journal has been cut short, or on data that a newer release has upgraded.
- ADMIN_EMAIL and ADMIN_PASSWORD add a coordinator. Use an address that's yours, since its mail can reset the password. If no coordinator can sign in, a new address adds another.
- SMTP is the mail relay's HOST:PORT, and SMTP_LOGIN is user:password@HOST if it needs a login. MAIL_FROM is the sender's address, and SITE_URL is where a mail's links lead.
