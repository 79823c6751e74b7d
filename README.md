# Laptop Pickup Promises

A charity's pickup book, which gives a family a date while its laptop is still being repaired.

- **Volunteers** record donated laptops, log their work and enter their shifts. The app spends those hours on the oldest laptops first, and charts the finished stock by day.
- **Caseworkers** choose a minimum grade and book one of the days on offer. They see which promises a canceled shift puts at risk, move them, and hand laptops over.
- **Coordinators** do both jobs, and let people in. Any coordinator can demote or disable another.

[NOTES.md](NOTES.md) has the rules, and the questions that the brief leaves open.

## Starting it

    ADMIN_EMAIL=you@example.com ADMIN_PASSWORD=a-long-password stet run --watch

Open http://127.0.0.1:8081 and sign in with those, as the first coordinator. Set the time zone under Settings, and invite people under People. They can also create an account, and wait for you to give them a role. `stet run` prints each mail in place of sending it. It needs Node 22.15 or later, as the tests do.

    stet prove --thorough             # proves the claims
    stet test --thorough --scripts    # runs the tests, and the built server
    stet accept                       # records the saved types, after they change

## What's proved
About the arithmetic, for any lists of laptops, shifts and promises:
- A laptop in repair is forecast for the first day when earlier shifts cover its work and that of every laptop ahead of it, if that's within eight weeks.
- Every promise that isn't flagged can have a suitable laptop of its own by its day. One is flagged only if it can't be kept along with the older ones that aren't, so the newest are flagged first.
- A booking or a move passes its check exactly when that promise isn't flagged, no other is newly flagged or told to wait longer, and it raises no day's promised total above the suitable finished ones.

About every mutation, including any that's added later:
- None saves a booking, a move or a handover without that check, or the handover's check that no other family is harmed. None promises a day that has passed. The mutations run those checks on every call, inside the transaction.
- A family collects one finished laptop of at least the promised grade. No laptop goes to two families, or changes afterward, and a closed promise stays closed.
- Only the roles in NOTES.md change laptops, shifts, promises and families.

Only one function can read a saved family, and it's proved to refuse everyone but caseworkers and coordinators.

The proofs take the word of Stet's store, which makes changes one at a time, and of its sign-in.

## What's only tested
- Making those lists from the saved rows: their order, the workshop's clock, and the hours that a shift has left.
- The days and the laptops that are offered, the later day that a family at risk is told, and which shift is named as the cause.
- That nobody is on two shifts at once, which is also checked on every change.
- That nothing sent to a volunteer depends on who a family is. Nothing stops a coordinator from typing a name into a laptop's note.
- Caseworkers who book together, lost replies, crashes, and screens that are out of date. test/busy_workshop.py also races bookings on the built server, with 600 laptops.
- Everything on the page.

## Finding your way
- src/state.stet has the saved data, src/rules.stet has what every change must follow, and src/access.stet says who may do what.
- The arithmetic is in src/forecast.stet, coverage.stet, plan.stet and fairness.stet, in that order, and supply.stet feeds it. matching.stet is only a proof.
- The other files in src/ export what the screens in site/src/ call. Each .tests file tests the file beside it.

The page uses Stet's look, data tables, dialogs, tabs, toasts, tooltips, combobox and icons. The chart and the two calendars are drawn by hand, since Stet has no part for them here. The chart's totals go in a line above it and not in a tooltip, which would cover the bars. An account's actions are in a dialog and not a menu, so that each role can be explained.

## Putting it online
Stet's pages are experimental, and `stet doc KNOWN.pages` lists their known bugs.

For a hosting service, run `stet release --verify --target x86_64-linux-gnu` and then `stet deploy docker`, which adds a Dockerfile and out/backup. Ship everything in out/, and give it these settings. `stet doc DEPLOY BACKUPS` has the rest.
- HOST=0.0.0.0 serves other machines, and PORT is 8080 by default. HOSTS lists the names that people call it by, separated by commas, such as laptops.example.com or a router's nas.lan or nas.fritz.box. The server refuses any other, apart from an address or a local name such as localhost.
- STET_BEHIND_PROXY=https says that a proxy in front of it handles TLS. With no proxy, as on a local network, set it to `none`. Passwords and cookies then travel unencrypted.
- DATA is the folder that it saves in, which has to be on a disk that lasts. After the first start, set DATA_THERE=1, so that it won't start empty if that disk is missing. Back it up with `out/backup --from FOLDER --to NEW_FOLDER`, and never with cp.
- ADMIN_EMAIL and ADMIN_PASSWORD add a coordinator. Use an address that's yours, since its mail can reset the password. If no coordinator can sign in, a new address adds another.
- SMTP is the mail relay's HOST:PORT, and SMTP_LOGIN is user:password@HOST if it needs a login. MAIL_FROM is the sender's address, and SITE_URL is where a mail's links lead.
