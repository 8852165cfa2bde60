# Reviews

## 2027-01-08, after "Running late"
One bug was found.

### Bug: the form can say "Watched" for a deadline that's saved an hour earlier, unwatched
Seen with the built server and Chromium 156, with the browser's time zone set to America/Havana.

- **Input.** Bo offers 16:30 to 18:00 UTC on January 20, 2027. Ann adds Bus on that day at 12:00, in America/Havana.
- **Right answer.** The form and the board describe the same deadline, and the board shows the 12:00 that she typed. If they can't, she's told. SPEC.md has the app show which check-ins nobody would be watching, and NOTES.md says that a deadline is typed in the time zone where she'll be.
- **What it did.** The form said "Watched by Bo until 1:00 PM." After "Add", her card said "11:00 AM" and "Could go unnoticed for 30 min.", and Bo's said "11:00 AM, Havana time". The saved deadline was 16:00 UTC. "Move or edit" still showed 12:00. Nothing warned either of them.
- **How widely.** The same hour's difference was there for Havana on every day tried from January 10 to March 13, 2027. Over 400 other zones agreed, on a day in each of January, July and November. The server and this browser disagree about Havana's clocks, and I couldn't tell here which is right. So expect it wherever a country has lately changed its clocks, on some browsers and not others.

### For the owner to decide
Each of these was seen, and none breaks a rule in NOTES.md.
1. **"Ann has now checked in" is mailed while she's still overdue.** She misses Bus and Hostel, and ticks off only Hostel. Friends get that subject, though Bus is still raising the alarm. Only the body tells them to look at the board. Should the subject say that another is overdue?
2. **"Called for help" mails nobody once she has moved the check-in.** She misses Bus at 12:00, and pushes it back an hour at 12:20. Bo then records "Called for help". It's on the board, but neither she nor Cy is mailed, so she may not learn that there's a search to call off.
3. **The two passes of a repeated hour read alike.** One hour on Ferry at 01:30 on November 7, 2027, New York time, gives "1:30 AM, Moved from 1:30 AM", as if nothing had happened. Retyping it as 01:45 then moves it 45 minutes *earlier*, and the card says "1:45 AM, Moved from 1:30 AM". Should such times say which pass they are?
4. **After a lost reply, Cancel and a fresh "Running late" is a second delay.** One hour on Bus is saved, but its reply is lost. If the board has caught up, and she cancels and chooses 1 hour again, Bus goes from 12:00 to 14:00. The form does list 2:00 PM, and a notice says that the first may have been saved. Should the list also show what each deadline moves from?
5. **Charge can put off reminders without end.** Bo handed it back and took it again every 14 minutes. Nobody was mailed in 84 minutes, though almost all of them were unanswered.
6. **Storage has no cap for each account,** as README.md says. One new account added 65 MB to the server's memory in 6 seconds, and anyone can join. I didn't fill the store.

### What was tried, and held
- **Running late, through the page:** replies that were lost or late for up to two hours, sending again with the same or another amount, reopening the form offline, a deadline that passed while it was open, an edit that was open or half typed during a delay, and twelve odd ways to type the minutes.
- **The built server:** 50 rounds of eight identical delays at once, of which exactly one moved anything each time. Also a friend, a stranger, another trip's check-in, lists that were short, repeated or reversed, years 1 and 9999, two friends taking charge at once, and a kill over a deadline.
- **Mail, through a real SMTP connection:** names with control characters or 100 emoji, and addresses that look alike. An alarm still went at once behind 40 invitations that the relay kept deferring.
- **The largest trip in Chromium,** with 200 check-ins and 4,000 watches. The board and each step of a delay took under a second, and the form was readable 360 pixels wide.

README.md's "What's proved" was then read against the claims. It said too much about when reminders are scheduled and whom they reach, and left out that a trip's "Next check-in" is only tested. Those are corrected.
