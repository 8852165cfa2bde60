# Someone Awake to Notice

A trip check-in board. A solo traveler lists the moments when she expects to check in, and the friends she chooses offer hours when they'll be awake to look. The board shows, in each reader's time zone, which check-ins nobody would be watching and how long a missed one could go unnoticed. If she's running late, she can push back the rest of the trip in one go. If she misses one, it raises the alarm and mails her friends. It keeps reminding them, for up to three days, until one who is on watch takes charge, and whoever is on watch records what they did. It doesn't contact the emergency services.

    stet run --watch       # serves it at http://127.0.0.1:8081, and prints the mail it would send
    stet prove             # proves the rules
    stet test --scripts    # runs the tests, which need Node 22.15 or later, Chromium and Python 3

To try it, create two accounts in two browsers, with the codes that are printed, and have one invite the other. A built server starts with no settings, but nobody can join until it can send mail, or has `SMTP=log` to print it.

NOTES.md has the rules. In the code, start with share/coverage.stet for the gap, src/rules.stet for what every change has to obey, src/access.stet for who sees what, and src/escalation.stet for what happens during an alarm. The claims are written in the words of src/facts.stet. The page starts at site/src/app.stet.

## What's proved
The proofs stop at what the server's functions return and save. So they don't cover the page, such as the gap that a form shows before it's saved, or turning a local time into a deadline and back. They trust Stet's store, and that signing in found the right person, and they say nothing of a call that panics.

A trip is *in alarm* while a check-in is past its deadline, and is neither ticked nor reported safe.

**The board** (src/board.stet, src/home.stet)
- It lists each of the trip's check-ins once, with its saved deadline, its tick and what it was moved from.
- A gap ends at the first moment, from the deadline on, at which one of this trip's current friends is on watch for it. All of their watches count, and no others do.
- In "N of M watched", M is the check-ins that are still ahead and not ticked, and N is those of them with someone on watch at the deadline. The longest gap is the longest of those M.
- A check-in that's past its deadline and isn't ticked is "Reported safe" exactly when its latest follow-up says that all is well, and was made since that deadline. Otherwise it's missed. "Latest" trusts the store to give out ids in order.
- During an alarm, and only then, it says who is in charge or that nobody is. It names a friend until their hour is up or they go off watch, and shows the earlier of those as "until". "Since" and "Unanswered for" are only tested.
- The list of trips has just those that you're on. Each has the same totals and friend in charge as its board. Its "Next check-in" is only tested.

**Privacy** (src/privacy.stet, src/main.stet)
- Only the traveler and her friends can open a trip. A stranger, an invitee or a former friend gets the same refusal from every call on it as for a trip that doesn't exist, except that an invitee may answer.
- No query's reply depends on a trip that the caller isn't on, except that an invitee gets its id and who its traveler is.
- A friend's board has no other friend's address, and no invitations.
- A friend who leaves is out. So is one who is removed, given that no two accounts have one address.

The first two cover every call that's about a trip today, but a new one has to be added to src/privacy.stet. Until it is, the compiler only checks that it gets a trip's details through the functions that src/main.stet lists. It could still read the accounts, whose each trip is, how many invitations someone has sent in a day, and the ids of check-ins and follow-ups. It could also queue mail for a trip's people, and count it. The jobs that send mail can read any trip.

**Every change** (src/rules.stet). These are proved for every mutation and job, and checked again as each change is saved.
- A friend is someone whom the traveler invited and who accepted.
- Only she changes her trip and its check-ins. She can't backdate a deadline or a tick, and a moved deadline records the one before it.
- A miss stays on the record, even if she moves the check-in or ticks it off. It only goes when the trip is deleted, and she has to tick it off first.
- Moving a deadline never extends anyone's hours. A friend's hours are only added to by that friend, and never in the past. Their past hours stay for as long as they're a friend, and their watches go when they do.
- Only a friend on watch records a follow-up, on a check-in that was missed, and it's never changed.
- Each unticked check-in has a timer set for its deadline, until that has passed.
- At most one friend is in charge of a trip. Nobody else can put them in charge, or renew their hour.
- Deleting a trip removes its rows from every table. Backups and the log on disk may still hold them.

**Alarms and warnings** (src/timers.stet, src/check_ins.stet, src/follow_ups.stet, src/lost_hours.stet, src/warnings.stet). These prove that a letter is handed to the mail queue. That it stays there and is sent is only tested.
- Once a deadline has passed, its timer isn't cleared until a letter is queued for the traveler and for each friend, or the trip is deleted. Setting or clearing a timer before its deadline queues none.
- Ticking off a check-in that was missed queues a letter for each friend, even if she moved it first.
- A follow-up that turns "Reported safe" back into an alarm queues a letter for the traveler and for each friend. No other follow-up says that she may still need help.
- A follow-up or a move that ends the alarm queues word of that for each friend. One that doesn't end it queues no all-clear.
- If a friend's leaving, or taking back a watch, leaves nobody on watch during an alarm, a letter is queued for each other friend.
- If either lengthens an upcoming check-in's gap, her warning is queued, or is saved as owed within ten minutes. That an owed warning then goes on time is only tested.

**What a letter says** (src/trip_mail.stet). That these words are chosen as each letter is sent, and are the ones that go, is only tested.
- Her overdue mail says "Your friends are being told" exactly when the trip has a friend.
- Word of a tick has the subject "… has now checked in" exactly when the trip isn't in alarm, or has been deleted.

**Being told first** (src/watches.stet, src/follow_ups.stet). The page says what it has shown. That it says so truly, and then shows the latest, is only tested.
- A watch is only taken back if the call names each missed or upcoming check-in that would then go unnoticed for longer. Leaving the trip needs no such list.
- "Heard that all is well" is only recorded if the other friends have no more follow-ups on that check-in than the call says were shown. No other outcome is refused for that.

**Running late** (src/delays.stet, share/delay.stet)
- A delay is accepted exactly when it's the traveler's, on an unticked check-in, from 5 minutes to 48 hours, comes with an up-to-date list of what would move, and leaves each of those deadlines ahead and within two years.
- That check-in, and each unticked one that's due with it or later, then moves by exactly that amount, and keeps its title, details and time zone. No other check-in changes, and a refusal changes none.
- A delay puts its own list out of date, so sending that again is refused, unless she has since put every deadline back. Opening the form afresh starts a new delay. That the form sends the list that it showed is only tested.
- After a delay, only a check-in that was due before the chosen one can still be raising the alarm. A delay that ends the alarm queues word of that for each friend, and any other queues no all-clear. That it has no other mail of its own is only tested.

**Reminders** (src/reminders.stet, src/escalation.stet)
- While nobody is in charge of an alarm, a reminder falls due for those on watch after 15 minutes, and for everyone after 30 and then hourly, until 72 hours. No hour of that passes without one falling due for everyone.
- Whenever the server works out when to look at an alarm again, that's no later than the next reminder. If it then finds one due for everyone, it reminds each friend.
- The rest is only tested: when those minutes are counted from, that every alarm is given such a time and is looked at then, sending the 15-minute reminder and the traveler's own, and that reminding a friend queues a letter unless one is waiting.

**A friend's hours** (share/coverage.stet)
- A friend is on watch "until" the first moment that none of their watches covers. When they take one back, the hours that they keep are exactly those that their other watches cover. Just these two calculations are proved. That the page gives them the right watches is only tested.

**Valid calls** (src/charge.stet, src/check_ins.stet, src/watches.stet, src/follow_ups.stet, src/friends.stet, src/trips.stet)
- A valid new check-in, move, tick or follow-up is accepted, and saved as it was sent. An edit that leaves the day, time and zone alone keeps the deadline. Telling that a form is out of date is only tested.
- A valid offer is accepted if there's room for all of its days. It adds exactly the hours that were offered, from now on.
- A friend who has room can always go on watch at once, which commits them to an hour at most. They can always leave, or take back a watch that isn't over once they've been told which check-ins rely on it. An invitee can always accept.
- "I'm on it" is accepted exactly when it's from a friend on watch, during an alarm, and no other friend is in charge. It puts them in charge, and adds no hours. Only the friend in charge can hand it back, and they always can.
- She can delete a trip exactly when none of its unticked check-ins was missed, and can always remove a friend.

## What's checked as each change is saved, but not proved
- A name and an address are set once, by their owner.
- When a timer is cleared after its deadline, each person on the trip has a letter of alarm waiting in the mail queue.
- A warning stays owed until one is waiting in that queue, or its trip is deleted.

## What's only tested
- Everything on the page, including the timeline and what it says once it has lost the server, and all conversion between time zones.
- The rest of a board: its titles and notes, its lists of friends, watches and follow-ups, and the order of each list.
- That a valid call doesn't panic or trip one of the three checks above. src/exports.tests compares generated calls with a plain model.
- That the other calls work, such as inviting, undoing a tick and editing a trip, and that each refusal says why.
- That the reply to a change on one trip tells nothing of another. Whether the time that a reply takes gives anything away isn't checked at all.
- That a trip with 20 friends at every limit still opens, and that a huge text isn't slow to answer (test/largest_trip.py).
- That an alarm rings on time, that queued mail stays queued, is sent, is tried again and skips former friends, that an old all-clear doesn't follow a new alarm, and all other mail. A letter that's already on its way to the relay can't be recalled.
- That an all-clear follows its alarms and outlasts a deleted trip, that warnings are ten minutes apart, and that a friend's lost hours send no mail that isn't called for.
- That a follow-up takes or renews charge, that a charge never resumes, the mail when a watch begins or runs out, and what's sent after an outage. src/reminders.tests compares generated calls and outages with a plain model.
- That an earlier build's alarm is picked up. The search for those as the server starts was only tried by hand.
- Which deadline a moved check-in shows as the one that was missed.
- Signing in, the other limits, lost replies, restarts, and people acting at the same time.

## Limits
**Sizes**
- A traveler can have 50 trips, and send 40 invitations in a UTC day. Nothing can be planned over two years ahead.
- A trip can have 20 friends, 200 check-ins and 10,000 follow-ups, of which each friend can record 400. A board with 8,000 takes about five seconds to open.
- A friend can have 200 watches on a trip, or 400 by going on watch at once. A watch lasts up to 25 hours, and one offer covers up to 31 days in a row.

**On a trip**
- "Leave this trip?" says that the friend's watches will be taken back, but names no gaps.
- Once she has moved a missed check-in, a follow-up on it mails nobody, even "Called for help". So she may not learn that there's a search to call off.
- Undoing a tick doesn't take back its mail, and no mail can be recalled once it's on its way to the relay.
- A friend who keeps taking charge and handing it back can put off the reminders without end. Nor is there a limit on the mail as watches run out during an alarm. She can remove a friend who abuses either.
- Opening "Running late" afresh starts a second delay, even if the first was saved and only its reply was lost.
- A pin on the timeline can hide a worse one that's close to it. The cards show both.

**Times and accounts**
- The server knows the time zones that it was built with, and a browser may disagree about one whose clocks have lately changed. The server decides what moment a deadline is, but each browser shows it by its own clocks, so her 12:00 PM may be shown as 11:00 AM. Her form then gives both times, and she can still save it. A friend isn't told.
- When the clocks go back, the two passes of the repeated hour read alike, as in "1:30 AM, Moved from 1:30 AM".
- The search for a time zone finds "Los Angeles", but not "America/Los_Angeles".
- The forms refuse an address such as zoë@example.com.
- A session ends 30 days after sign-in, even while a board is open.

**For a host**
- Anyone can join, and storage has no cap for each account. If strangers fill the store, a miss is still mailed, but a late tick, a delay, a follow-up, taking charge and going on watch may all be refused.
- One account can make the site send 10,000 mails in half a minute, which counts toward the relay's sending limit.
- A deleted trip may still be in the backups, and in the log on disk. If that log is cut short after a crash, the server starts without its later changes.

## Stet's parts
The page uses the starter's look, icons, avatar, dialog, toasts, menus, tooltips and combobox. It leaves out:
- extra/data_table, since a check-in is a card with its own log, and the cards only have one useful order. The same order is all that the list in "Running late" needs.
- widgets/tabs, since the timeline and the check-ins are read together.
- widgets/relative_time, which goes by the device's clock and shows one unit. "Overdue by 1 h 50 min" has to be exact, and by the server's clock.
- dialog.confirm for taking back a watch, since its words can't follow the board. That question is a dialog.AlertDialog.
- MultiSelect for invitations, since each address may be refused for a reason of its own.

## Putting it online
Stet's pages are experimental. For a hosting service, run `stet release --verify --target x86_64-linux-gnu` and then `stet deploy docker`, which adds a Dockerfile and out/backup. Ship everything in out/, and give it these settings. `stet doc DEPLOY BACKUPS` has the rest.
- HOST=0.0.0.0 serves other machines, and PORT is 8080 by default. HOSTS lists the names that people call it by, separated by commas, such as notes.example.com or a router's nas.lan or nas.fritz.box. The server refuses any other, apart from an address or a local name such as localhost.
- STET_BEHIND_PROXY=https says that a proxy in front of it handles TLS. With no proxy, as on a local network, set it to `none`. Passwords and cookies then travel unencrypted.
- DATA is the folder that it saves in, which has to be on a disk that lasts. After the first start, set DATA_THERE=1, so that it won't start empty if that disk is missing. Back it up with `out/backup --from FOLDER --to NEW_FOLDER`, and never with cp.
- SMTP is the mail relay's HOST:PORT, and SMTP_LOGIN is user:password@HOST if it needs a login. MAIL_FROM is the sender's address, and SITE_URL is where a mail's links lead.
