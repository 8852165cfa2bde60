# Reviews

## 2027-01-08, after "Running late"
One bug was found.

### Bug: the form can say "Watched" for a deadline that's saved an hour earlier, unwatched
Seen with the built server and Chromium 156, with the browser's time zone set to America/Havana.

- **Input.** Bo offers 16:30 to 18:00 UTC on January 20, 2027. Ann adds Bus on that day at 12:00, in America/Havana.
- **Right answer.** The form and the board describe the same deadline, and the board shows the 12:00 that she typed. If they can't, she's told. SPEC.md has the app show which check-ins nobody would be watching, and NOTES.md says that a deadline is typed in the time zone where she'll be.
- **What it did.** The form said "Watched by Bo until 1:00 PM." After "Add", her card said "11:00 AM" and "Could go unnoticed for 30 min.", and Bo's said "11:00 AM, Havana time". The saved deadline was 16:00 UTC. "Move or edit" still showed 12:00. Nothing warned either of them.
- **How widely.** The same hour's difference was there for Havana on every day tried from January 10 to March 13, 2027. Over 400 other zones agreed, on a day in each of January, July and November. The server and this browser disagree about Havana's clocks, and I couldn't tell here which is right. So expect it wherever a country has lately changed its clocks, on some browsers and not others.

### For the owner to decide
Each of these was seen, and none breaks a rule in NOTES.md.
1. **"Ann has now checked in" is mailed while she's still overdue.** She misses Bus and Hostel, and ticks off only Hostel. Friends get that subject, though Bus is still raising the alarm. Only the body tells them to look at the board. Should the subject say that another is overdue?
2. **"Called for help" mails nobody once she has moved the check-in.** She misses Bus at 12:00, and pushes it back an hour at 12:20. Bo then records "Called for help". It's on the board, but neither she nor Cy is mailed, so she may not learn that there's a search to call off.
3. **The two passes of a repeated hour read alike.** One hour on Ferry at 01:30 on November 7, 2027, New York time, gives "1:30 AM, Moved from 1:30 AM", as if nothing had happened. Retyping it as 01:45 then moves it 45 minutes *earlier*, and the card says "1:45 AM, Moved from 1:30 AM". Should such times say which pass they are?
4. **After a lost reply, Cancel and a fresh "Running late" is a second delay.** One hour on Bus is saved, but its reply is lost. If the board has caught up, and she cancels and chooses 1 hour again, Bus goes from 12:00 to 14:00. The form does list 2:00 PM, and a notice says that the first may have been saved. Should the list also show what each deadline moves from?
5. **Charge can put off reminders without end.** Bo handed it back and took it again every 14 minutes. Nobody was mailed in 84 minutes, though almost all of them were unanswered.
6. **Storage has no cap for each account,** as README.md says. One new account added 65 MB to the server's memory in 6 seconds, and anyone can join. I didn't fill the store.

### What was tried, and held
- **Running late, through the page:** replies that were lost or late for up to two hours, sending again with the same or another amount, reopening the form offline, a deadline that passed while it was open, an edit that was open or half typed during a delay, and twelve odd ways to type the minutes.
- **The built server:** 50 rounds of eight identical delays at once, of which exactly one moved anything each time. Also a friend, a stranger, another trip's check-in, lists that were short, repeated or reversed, years 1 and 9999, two friends taking charge at once, and a kill over a deadline.
- **Mail, through a real SMTP connection:** names with control characters or 100 emoji, and addresses that look alike. An alarm still went at once behind 40 invitations that the relay kept deferring.
- **The largest trip in Chromium,** with 200 check-ins and 4,000 watches. The board and each step of a delay took under a second, and the form was readable 360 pixels wide.

README.md's "What's proved" was then read against the claims. It said too much about when reminders are scheduled and whom they reach, and left out that a trip's "Next check-in" is only tested. Those are corrected.

## 2027-01-08, a second look
This one looked at the friends' side of the page, accounts, bad networks and a full store. Three bugs were found, each with the built server and Chromium. They're given worst first.

### Bug: the last friend on watch is told that it's safe to stop, while she's missing
- **Input.** Ann has missed Bus, and Bo and Cy are both on watch. Bo presses the cross on his watch, and is asked "End this watch now?". Cy then ends hers. Five seconds later, Bo presses "Take it back".
- **Right answer.** Before his watch ends, Bo is told that nobody else is watching Bus. NOTES.md says that a friend "is first told of any missed or upcoming check-in that would then go unnoticed for longer".
- **What it did.** The question still said "No check-in will lose its only watcher.", though the board behind it had changed to "Watched by you". His press was accepted, which left nobody on watch. Cy was mailed that, and Bo wasn't. Only the overview on his board then said so.
- **How widely.** The same happens for an upcoming check-in, if the other friend leaves while the question is open. It became "Could go unnoticed indefinitely.", and Ann was mailed.

### Bug: she's mailed "Your friends are being told" when nobody is
- **Input.** Ann invites Bo, who hasn't answered, so her trip has no friends. She misses Bus.
- **Right answer.** Her mail doesn't say that anyone is being told. A traveler in trouble who reads that may wait for help that isn't coming.
- **What it did.** It said "Your check-in is overdue. Your friends are being told. If you're safe, tick it off or move its deadline." That was the only mail sent.

### Small bug: zoë@example.com can't join
- **Input.** "Create an account", with that address.
- **Right answer.** README.md says that it "can join and travel". Either it joins, or README.md says otherwise.
- **What it did.** The form said "A part followed by '@' should not contain the symbol 'ë'.", and no code was mailed.

### For the owner to decide
Each of these was seen, and none breaks a rule in NOTES.md.
1. **Strangers who fill the store stop her from calling off an alarm.** This follows up the last review's point 6. With `STET_MEMORY=256M`, 24 new accounts filled it in three minutes. Her miss was still mailed. But her late tick, "Running late", "I'm on it", a follow-up and going on watch were all refused with "This site has no room to save that." A tick before its deadline worked, and so did the late one after a restart. Should those calls work even then?
2. **"Heard that all is well" can overrule worse news that its author hasn't seen.** Bo has that chosen in his form when Cy records "Called for help", with "Police say the bus crashed". His form shows nothing of it. A minute later he presses "Record", the alarm ends, and Cy is mailed that Ann has been reported safe. Should the form show a newer follow-up first?
3. **A pin on the timeline can hide a worse one.** At 360 pixels wide, Hostel's green pin at 12:10 covers the pin and the gap of Bus, which is unwatched at 12:00. A ticked check-in's gray pin hid a missed one's red pin in the same way. The cards are right. Should the worst be on top?
4. **A session ends 30 days after sign-in, even while a board is open.** Bo's hidden tab was then titled "Sign in again", and stayed so through her miss. Should a session last while it's in use?
5. **One account can make the site send 10,000 mails in half a minute,** by setting all of its check-ins for one moment. Another trip's alarm still went on time, but a relay's sending limit would be shared with it.
6. **Undoing a tick doesn't take back its mail.** She misses Bus, pushes it back, ticks it off by mistake and undoes that. Her friends' last mail is "Ann has now checked in".
7. **A zone's usual name isn't found if it has an underscore.** America/Los_Angeles gets "Try the nearest capital or large city." "Los Angeles" works.

### What was tried, and held
- **Accounts:** joining by a trip's link, addresses with capitals, an apostrophe or a domain such as münchen.de, joining twice, using a reset link twice, and signing in as someone else. After signing out, neither Back, a second tab nor the browser's storage had the trip.
- **Forms:** a zone that's half typed or slow to be found, odd years and counts of days in an offer, double clicks on "Decline" and on uninviting, going back to another trip with a form open, two edits of one deadline, a follow-up whose reply was lost, six browser languages, and a device that changes its time zone.
- **A proxy that hung, or answered 200, 403, 404 or 502 with a page of its own,** over a deadline. The board said that a check-in was due and unconfirmed, and caught up afterward. A tick that didn't get through said so. A redirect was taken for the end of the session, until it stopped.
- **A relay that refused, deferred, stalled or hung on one friend's address,** in seven ways. Another trip's alarms each went within a second.
- **Size, in Chromium:** a timeline of 702 days and 4,000 watches took 2 seconds to draw, and a board with 8,000 follow-ups took 5 to open.
- **The store:** a second server on the same data was refused, and so was a log that was cut short after a clean stop. One that was cut short after a kill started, without its later changes.
