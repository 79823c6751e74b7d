# Notes

## Open questions
None.

## Rules that always hold
Who may see and do what:
- Someone who has just joined sees nothing until a coordinator gives them a role.
- Volunteers record laptops and the work on them, and enter and cancel their own shifts. Caseworkers book, move and cancel any promise, keep the waiting list, and hand laptops over. They see the laptops and the shifts, and can't otherwise change them. Coordinators do both jobs, and also cancel anyone's shift, give out roles and set the time zone.
- Volunteers never see the name, contact details or notes of a family, whether it's promised or waiting. They see how many laptops are promised for each day, and how many families wait for each grade, paused or not. That holds at a shared computer too, where nothing that's typed in those details, or in a search of families, is left in the browser's files. README.md says where that stops.

Promises:
- A new promise never makes promised laptops outnumber suitable finished ones on any day, even when two caseworkers book together. A suitable laptop has the promised grade or a better one.
- No booking, move or handover puts another promise at risk, even the same family's, or makes one that's at risk wait longer. That can rule out even a move to a later day.
- Nobody is promised a day that has passed. Otherwise a day is offered exactly when booking it, or moving to it, would be accepted, which is whenever that keeps these rules and the waiting list's.
- A booking is for 1 to 4 laptops, and makes one promise for each, with consecutive numbers and the same grade, day and details. It makes all of them or none, and never makes them twice, even if its reply is lost or the server stops. They're offered, accepted and kept just as if they'd been booked one after another, the lowest number first.
- When supply falls, the newest affected promises are flagged first. A promise is flagged only if it can't be kept along with the older ones that can, or if it was let down. It's as new as its booking, however often it's moved.
- A promise at risk waits for the first suitable laptop that no promise on track needs, and no older one at risk. So the oldest family can be left with no day while newer ones keep theirs.
- A promise at risk still counts as promised, against its day and every later one, and no new booking can take the laptop that it's waiting for. So a family waiting for a grade A laptop that isn't coming can hold back one of a lower grade, until a caseworker moves or cancels their promise.
- A promise that's at risk after its day has been let down, even if its family didn't come and it was flagged only briefly. It stays flagged until the laptop that it's waiting for is free, or a change of time zone brings its day back, which may flag a newer promise. Being let down is noted only at the next save, by anyone. So if a missed shift frees a finished laptop before then, that family takes it, even from a newer one that was on track.
- A promise at risk names the canceled shift that last flagged it, which doesn't mean that those hours would still rescue it. If a volunteer's shifts are canceled together, that's the last that they entered on the day whose loss flagged it, and a promise that was already at risk keeps the cause that it had. It forgets its shift only when a saved change takes it from at risk to on track, or when it's closed or given another day or grade. Passing time never makes it forget, and nor does a change that finds it on track.
- Each promise gets one finished laptop of at least its grade. No laptop goes to two promises, or is changed once it has been handed over.
- A promise that was collected or canceled stays that way, and every promise keeps its family. Nothing cancels or moves a promise but a person.

The waiting list:
- A family joins at the back, once and for one laptop, even if days are on offer. It keeps its place when its details or grade are changed, or when it's paused and resumed.
- Going down the list, a family's earliest day is the first that a new promise of its grade could have, if each family ahead had been booked for its own earliest day. A family that's paused, or for which there's no such day, has none and holds nobody back.
- No booking delays or takes away the earliest day of a family ahead on the list, even when two caseworkers act together. For a family that isn't on the list, everyone on it is ahead.
- Earliest days aren't promises. Nobody is booked automatically, they count in no chart, flag or shift's warning, and a move or a handover is judged without them.
- A family leaves the list only by being removed, or by getting exactly one promise, which is as new as that booking. Either is final, even if that promise is canceled. It leaves only as the caseworker saw it: with that grade, and paused or not.

Laptops and shifts:
- Shift hours go to the oldest laptops first. The oldest is the one that was donated first, and then the one that was recorded first.
- A laptop counts from the day after the shift that finishes it, or from the moment that someone records it as finished.
- Unless the volunteer types the hours left, they're what the laptop had less the hours that are saved as worked, and never below 0.
- Nobody is on two shifts at once. A shift's day and times never change, and one that was canceled stays canceled.
- When a volunteer is disabled, or given a role that doesn't repair, their upcoming shifts are canceled, and one that's still on its way is refused. The page asks first, if that would cancel any. If nothing changes after the button is pressed, its two numbers are exactly what confirming does: the shifts canceled, and the promises that go from on track to at risk. A shift that's entered meanwhile is canceled along with the rest.

## Other rules that you'd notice
Laptops and shifts:
- Hours of work are entered in quarters of an hour, up to 100. They can be written as the browser's language writes them, so 1,5 is an hour and a half in German, and is refused in English.
- A donation can't be dated in the future. Recording a laptop with an earlier donation, or lowering a laptop's grade, can flag a promise with no warning. Scrapping one does warn, and it can be brought back.
- A shift can be entered up to a year ahead, and can repeat weekly from there for up to 12 weeks. It can't be entered once it has begun, or canceled once it has ended, and it ends on the day that it starts. The Shifts screen has every shift, canceled or not, until its week has passed, however many one person enters.
- Days and times are the workshop's, in the time zone that a coordinator sets, which is UTC at first. A shift's length is what the wall clock shows, even on a night when the clocks change.
- A shift counts in full until it ends, so even one that nobody came to can be booked against until its last minute. Hours that nobody has logged by then are dropped, which can put a promise at risk until they're logged.
- Logged work comes off the shift that the person who logs it is on at that moment. So work that's logged late can come off their next shift, and work that a colleague logs for them is counted twice until their shift ends.

Promises:
- A flag goes away by itself when supply comes back by the promised day, even if that's a laptop that's finished on the day itself. That family may then need the laptop of a newer promise, which is flagged in its place, at short notice.
- A family that doesn't come on its day is shown as overdue. It keeps its laptop, and its place ahead of newer promises, until a caseworker moves or cancels the promise. One that was let down looks the same once its laptop is ready, and nothing says to tell them.
- The overview's "Next pickups" has the five promises with the earliest days, so overdue ones can crowd out today's.
- A laptop can be handed over early, if that harms nobody. One that's held or has gone is said to be another promise's, and never another family's, since both promises may be one family's.
- Nothing checks whether a family is on the list twice, or already has a promise. So if a booking's reply is lost and the caseworker reloads, a notice asks them to check, but they can book the family again.

Booking:
- "Book a pickup" offers the days for the number of laptops that's entered, and so do its reasons and a refusal's advice. A chosen day that goes off offer stays chosen, but can't be booked. While the number isn't valid, the page gives the limits and nothing can be booked, but the family can still be added to the waiting list.
- Whenever the waiting list takes days off offer for a grade, the page says so and links to the list. A refusal says so too, and tells a day that the list holds from one that has no laptop anyway.
- When a grade would have no day on offer even without the list, but would have one without the promises at risk too, the page says that they're the reason. It counts all of them, whatever their grades, and links to them. Otherwise it says just that it takes more laptops or shifts. For a move, the promise that's being moved is neither left out nor counted.
- The browser's Back or Forward returns to an unsent "Book a pickup" with its number, details, grade and day. A tab has just one such form, so that's as the latest visit left it. A form that was saved doesn't come back, and nor does any after a reload or a sign-out.
- Any other visit starts at 1, with any grade and no day. A link puts unsent details back, with a notice that doesn't say that the rest has started afresh.

The waiting list:
- A family's place counts everyone who is still waiting, paused or not, and so does the overview's number of those who wait. Those that "can be booked" are the ones with an earliest day.
- A waiting family can be booked for any grade and any day that it's offered, even while it's paused, and even if that delays a family behind it.
- While a family's grade or pause differs from when "Book" was opened, every press of "Book it" is refused, and the dialog says how the family now stands. A change to its details, place or earliest day stops nothing, and nor does one that has been undone. When a promise changes under "Move", only the first press is refused.
- Once a family is removed from the list, no screen shows its details. Booking it moves them to its promise.
