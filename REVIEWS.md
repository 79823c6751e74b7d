# Reviews

## 2027-01-09, of commit 1aa598f
I found two bugs, both on the page, and none in the server's rules.

What I tried:
- On the built server, 1,500 random bookings of 1 to 4 laptops, moves, handovers, canceled shifts and changes to the waiting list. The flags agreed with a matching that I wrote separately, a day was accepted just when it was offered, and each shift's warning came true.
- Eight callers booking four laptops each while the server was killed, and then repeating their calls. Each family had all four promises or none, and never eight. Also a stranger, odd numbers and dates, 1,000 laptops, and a journal cut short, which stops the server from starting.
- On the page, lost replies, an outage, a reload or a link during a booking, Back, midnight, a sign-out in another tab, a demotion, other ways to write hours, and 1,800 random steps.

Each case starts at 9:00 on Monday, March 1, 2027. I saw both bugs in Chromium.

### Bugs
1. **Back empties "Book a pickup" once a grade or a day has been chosen.**
   - Input: six finished Bs. A caseworker chooses "B or better" and March 3, types Okafor, 555 0142 and "Three at school", and sets the number to 3. They follow the link to the waiting list, and press the browser's Back.
   - Right answer: the number is 3 and the details are in their fields. NOTES.md says "The browser's Back returns to an unsent form with its number, as with the rest of what was typed."
   - What it did: the number is 1, the three fields are empty, the grade is "Any grade" and no day is chosen. A notice says "This page has changed, and your text may not have been saved", and quotes the details but not the number. Choosing just a grade, or just a day, is enough. With neither chosen, everything comes back.
2. **Hours worked that are typed with a decimal comma are saved, but don't come off the laptop.**
   - Input: L-001 is a B with 3h left, Ann's shift is today from 10:00 to 13:00, and Okafor is promised a B for March 2. At 11:30, in a browser set to German (de-DE), Ann presses "Log work", types `1,5` in "Hours you worked" and presses "Log it".
   - Right answer: 1h 30m is left and Okafor is on track, as when she types `1.5` in that browser. The form accepts both as the same amount.
   - What it did: "Hours of work left" stayed at 3, and it saved "ann worked 1h 30m" with "3h left". The hours did come off her shift, so Okafor was flagged as at risk. A browser set to English refuses the comma, but does the same with a full-width `１`.

### For the owner to decide
I saw each of these. NOTES.md, README.md or the ticket allows them, but they could hurt someone.
- **A waiting family can be booked for a grade that it no longer wants.** Cy opens "Book" for Novak, who needs a B. Di then changes Novak to "A only", and pauses them. Cy's dialog says nothing of either, and "Book it" promises a B and takes Novak off the list for good. A move or a removal from a screen that's behind is stopped.
- **Work that's logged late comes off the wrong shift.** Ann has shifts from 10:00 to 13:00 and from 13:00 to 16:00, and two 3h laptops are promised for tomorrow. At 13:05 she logs the morning's 3h. That uses up her afternoon, and the second promise is flagged although she's about to do its work.
- **A shift that nobody came to can be booked against until it ends.** At 12:58, a laptop with 3h left was promised for tomorrow on a shift that ends at 13:00. By 13:01 that promise was at risk.
- **Who gets a laptop can depend on an unrelated save.** In the scene "a family is noted as let down by the next save of any kind, and no sooner", Novak is flagged if nobody saves anything, and Okafor is if someone enters a shift for four weeks later.
- **A family that didn't come comes before one whose day is still ahead.** Okafor missed March 2, and Novak is promised March 6. On March 4 one of the two laptops is scrapped, and it's Novak who is flagged.
- **A family's own laptop is said to be "held for another family".** That's shown on the second of two promises that were booked together, when there's a laptop only for the first. A caseworker could repeat it to them.
- **A reload can lead to booking a family twice.** If a booking of 3 loses its reply and the caseworker reloads, all three are saved, and the form is empty. A notice asks them to check, but nothing stops the same details from being booked again.
- **A caseworker who is made a volunteer can still see the names that their tab had loaded.** With the connection down, Back showed the waiting list as they had last seen it. With it up, they're refused.

## 2027-01-09, of commit f1d0f8e
I found no new bug. The code hasn't changed since the review above, so its two bugs are still open. I looked where it didn't.

What I tried:
- **Accounts and mail:** inviting an address twice or one that's taken, old links, joining by code, two coordinators demoting each other at once 60 times, restarts with a demoted, disabled or new ADMIN_EMAIL, and a relay that refuses some addresses.
- **Running it:** data from the release at ee882f0, which upgrades with nothing lost, and going back to that release, which refuses to start. Also a second server on the same data, a data folder that's a link, and plain HTTP at nas.lan. I couldn't try out/backup, since this copy of Stet lacks the tool that writes it.
- **Size:** 2,000 laptops, 1,500 promises, 2,000 waiting families and 1,008 shifts, and then 274 promises at risk. The slowest call that I timed was the Shifts screen's, at 0.6 seconds.
- **A shared computer, in Chromium:** a volunteer signing in after a caseworker and pressing Back, a session that ends over a family's dialog, and signing out while offline.
- **The other screens, in Chromium:** a colleague's change during a handover, a move or "Log work", double clicks, searches, filters, the chart, a phone's width, nine tabs, and browsers in other languages and time zones.
- **Lost replies** to "Log work", "Record a laptop" and booking from the list, with outages of up to 26 hours for the first. Each was saved once, unless I pressed again after being told that it had been saved.

### For the owner to decide
I saw each of these. No rule forbids them, but they could hurt someone. Dates are in March 2027, and each case starts on Monday the 1st.
- **A family's name and notes stay in the browser's own files after a sign-out.** A caseworker searches Promises for "Okafor", books Novak with the note "Lives at the shelter", signs out and closes Chromium. "Okafor" is then readable in the profile's `Web Data` file, and both are in its `Sessions` folder. The name and phone fields weren't kept, and no screen showed any of it to a volunteer. But comments in the page's code say that a family's details aren't kept on a shared computer.
- **A family that the charity let down ends up looking like one that didn't come.** Okafor is promised the 3rd, and the shift for their laptop is canceled. On the 4th Ann finishes it. Okafor is no longer at risk, and is shown just as "Overdue". Nothing says that they should be told that it's ready.
- **Recording a laptop can put a promise at risk, with no warning.** Okafor is promised L-001 for the 3rd, on Ann's 3h shift. Ann records a laptop that needs 10h and was donated before L-001, and is told only "Recorded". Okafor is flagged, and none of the three reasons that their page offers is a new laptop. Lowering a promised laptop's grade gives no warning either, though scrapping it does.
- **Work that a colleague logs is counted twice until the shift ends.** Ann's shift is from 10:00 to 13:00, and two laptops need 3h each. Okafor is promised the first. At 12:50 Bo logs Ann's 3h on it, and Novak can then be promised the second for tomorrow. By 13:05 Novak is at risk.
- **"Book a pickup" says that what was typed has been put back, but the number is 1 again.** A caseworker sets it to 3, types a name, goes to Laptops, and returns by the links. NOTES.md asks for the 1, but the notice doesn't mention it, so the family could be booked one laptop.
- **Five families that didn't come fill the overview's "Next pickups".** With five overdue from the 2nd, the overview on the 4th doesn't list Okafor, who is due that day.
