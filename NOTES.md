# Notes

## Open questions
None.

## Rules that always hold
Who may see and do what:
- Someone who has just joined sees nothing until a coordinator gives them a role.
- Volunteers record laptops and the work on them, and enter and cancel their own shifts. They see how many laptops are promised for each day, but never a family's name, contact details or notes. Of the waiting list they see just how many wait for each grade, paused or not.
- Volunteers don't see a family's details at the same computer either. Nothing that's typed in those details, or in a search of families, is left in the browser's files. README.md says where that stops.
- Caseworkers book, move and cancel any promise, keep the waiting list, and hand laptops over. They see the laptops and the shifts, and can't otherwise change them.
- Coordinators do all of that, and also cancel anyone's shift, give out roles and set the time zone.

Promises:
- A booking is for 1 to 4 laptops, and makes one promise for each, with consecutive numbers and the same grade, day and details. It makes all of them or none, and never makes them twice, even if its reply is lost or the server stops.
- Promises that were booked together behave just as if they'd been booked one after another, the lowest number first. So a day is offered and accepted for several laptops exactly when each of those bookings would be, and nothing ties the promises together afterward.
- A new promise never makes promised laptops outnumber suitable finished ones on any day, even when two caseworkers book together. A suitable laptop has the promised grade or a better one.
- No booking, move or handover puts another promise at risk, even the same family's, or makes one that's at risk wait longer.
- A promise at risk still counts as promised, against its day and every later one, and no new booking can take the laptop that it's waiting for. So a family waiting for a grade A laptop that isn't coming can hold back one of a lower grade, until a caseworker moves or cancels their promise.
- A promise at risk doesn't take the laptop of a newer one that's on track just to be served late. It waits for the first suitable laptop that no promise on track needs, and no older one at risk. So the oldest family can be left with no day while newer ones keep theirs.
- When supply falls, the newest affected promises are flagged first. A promise is flagged only if it can't be kept along with the older ones that can, or if it was let down.
- A promise is as new as its booking, however often it's moved.
- A promise that's at risk after its day has passed has been let down. It stays flagged until a laptop is free for it that no promise on track needs, and no older one at risk.
- Being let down is noted only at the next save. If a missed shift frees a finished laptop before then, that family takes it, even from a newer one that was on track.
- A change of time zone that brings a let-down family's day back releases it at once, even if that flags a newer family.
- A promise at risk names the canceled shift that last flagged it, unless someone has since moved it or saved a change that rescued it.
- A day is offered for a move exactly when that move would be accepted.
- Nobody is promised a day that has passed.
- Each promise gets one finished laptop of at least its grade, and no laptop goes to two promises.
- A promise that was collected or canceled stays that way, and every promise keeps its family.

The waiting list:
- A family joins at the back, once and for one laptop, even if days are on offer. It keeps its place when its details or grade are changed, or when it's paused and resumed.
- Going down the list, a family's earliest day is the first that a new promise of its grade could have, if each family ahead had been booked for its own earliest day. A family that's paused, or for which there's no such day, has none and holds nobody back.
- Earliest days aren't promises. Nobody is booked automatically, and they count in no chart, flag or shift's warning.
- No booking delays or takes away the earliest day of a family ahead on the list, even when two caseworkers act together. For a family that isn't on the list, everyone on it is ahead.
- A booking is offered and accepted exactly when it keeps that rule and the rules for promises.
- Promises come first: a move or a handover is judged without the list, whatever it does to earliest days.
- A waiting family leaves the list only by being removed, or by getting exactly one promise, which is as new as that booking. Either is final, even if that promise is canceled.
- A family leaves the waiting list only as the caseworker saw it: with that grade, and paused or not.
- A waiting family's details are as private as a promised family's.

Laptops and shifts:
- Shift hours go to the oldest laptops first.
- A laptop counts from the day after the shift that finishes it, or from the moment that someone records it as finished.
- Unless the volunteer types the hours left, they're what the laptop had less the hours that are saved as worked, and never below 0.
- Nobody is on two shifts at once.
- A shift's day and times never change, and one that was canceled stays canceled.
- The page asks before it disables someone or changes their role, if that would cancel any shifts. If nothing else changes meanwhile, its two numbers are exactly what confirming does: the shifts canceled, and the promises that go from on track to at risk.
- A laptop that has been handed over can't be changed.

## Other rules that you'd notice
- The grades are A, B and C, and A is the best. Hours of work are entered in quarters of an hour, up to 100. They can be written as the browser's language writes them, so 1,5 is an hour and a half in German, and is refused in English.
- The oldest laptop is the one that was donated first, and then the one that was recorded first. A donation can't be dated in the future.
- The forecast, and so the offered dates, reach eight weeks ahead. A shift can be entered up to a year ahead, and can repeat weekly from there for up to 12 weeks.
- There's no limit on one person's shifts. They all go to the Shifts screen, canceled or not, until their week has passed.
- Days and times are the workshop's, in the time zone that a coordinator sets. That's UTC at first.
- A shift can't be entered once it has begun, or canceled once it has ended, and it ends on the day that it starts.
- A shift's length is what the wall clock shows, even on a night when the clocks change.
- A shift counts in full until it ends, so even one that nobody came to can be booked against until its last minute. Work that its volunteer logs after it has begun comes off it, so those hours aren't counted twice. Hours that nobody has logged by its end are dropped, which can put a promise at risk until they're logged.
- When a volunteer is disabled, or given a role that doesn't repair, their upcoming shifts are canceled, and one that's still on its way is refused. If they had several on one day, the last that they entered is named as the cause of that day's flags. That's all one change, so a promise that was already at risk keeps the cause that it had.
- That warning is worked out when the button is pressed. A shift that's entered after that is canceled along with the rest.
- A flag goes away by itself when supply comes back by the promised day, even if that's a laptop that's finished on the day itself. That family may then need the laptop of a newer promise, which is flagged in its place, at short notice. Nothing cancels or moves a promise but a person.
- "Book a pickup" offers the days for the number of laptops that's entered, and so do its reasons and a refusal's advice. If the chosen day has no room for a new number, it stays chosen but can't be booked.
- The browser's Back or Forward returns to an unsent "Book a pickup" with its number, details, grade and day as they were left. A day that has gone off offer stays chosen but can't be booked. A form that was saved doesn't come back, and nor does any after a reload or a sign-out.
- Any other visit starts at 1, with any grade and no day, though a link puts unsent details back, with a notice. A tab has just one such form, so going Back to an earlier visit shows it as the latest visit left it.
- While the number of laptops isn't valid, the page gives the limits and nothing can be booked, but the family can still be added to the waiting list.
- Whenever the waiting list takes days off offer for a grade, the page says so and links to the list. A refusal says so too, and tells a day that the list holds from one that has no laptop anyway.
- When a grade would have no day on offer even without the list, but would have one without the promises at risk too, the page says that they're the reason. It counts all of them, whatever their grades, and links to them. Otherwise it says just that it takes more laptops or shifts. For a move, the promise that's being moved is neither left out nor counted.
- A move isn't offered if it would put someone else at risk. That can rule out even a later day, and the family then keeps the day that it has.
- A promise forgets its canceled shift only when a saved change takes it from at risk to on track, or when it's moved or closed. Passing time never makes it forget, and nor does another change that finds it on track. Saving the day and grade that it already has isn't a move.
- A family that doesn't come on its day keeps its laptop, and its place in line, until a caseworker moves or cancels the promise. But if supply falls and flags it meanwhile, even briefly, it counts as let down, and a newer family whose day can still be kept then comes first.
- A laptop that's held or has gone is said to be another promise's, and never another family's, since both promises may be one family's.
- A laptop can be handed over early, if that harms nobody. A handover can't be undone, but a scrapped laptop can be brought back.
- A family's place counts everyone who is still waiting, paused or not, and so does the overview's number of those who wait. Those that "can be booked" are the ones with an earliest day, though a paused family can be booked too.
- A waiting family can be booked for any grade and any day that it's offered, even if that delays a family behind it.
- While a family's grade or pause differs from when "Book" was opened, every press of "Book it" is refused, and the dialog says how the family now stands. A change to its details, place or earliest day stops nothing, and nor does one that has been undone.
- Once a family is removed from the list, no screen shows its details. Booking it moves them to its promise.
- Nothing checks whether a family is on the list twice, or already has a promise.
