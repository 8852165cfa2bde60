# Someone Awake to Notice

A trip check-in board. A solo traveler lists the moments when she expects to check in, and the friends she chooses offer hours when they'll be awake to look. The board shows, in each reader's time zone, which check-ins nobody would be watching and how long a missed one could go unnoticed. If she's running late, she can push back the rest of the trip in one go. If she misses one, it raises the alarm and mails her friends. It keeps reminding them, for up to three days, until one who is on watch takes charge, and whoever is on watch records what they did. It doesn't contact the emergency services.

    stet run --watch       # serves it at http://127.0.0.1:8081, and prints the mail it would send
    stet prove             # proves the rules
    stet test --scripts    # runs the tests, which need Node 22.15 or later, Chromium and Python 3

To try it, create two accounts in two browsers, with the codes that are printed, and have one invite the other. A built server starts with no settings, but nobody can join until it can send mail, or has `SMTP=log` to print it.

Storage has no cap for each account. An address such as zoë@example.com can join and travel, but can't be invited. Mail as watches run out during an alarm has no limit, and needs none, since she can remove a friend who abuses it.

NOTES.md has the rules and the other limits. In the code, start with share/coverage.stet for the gap, src/rules.stet for what every change has to obey, src/access.stet for who sees what, and src/escalation.stet for what happens during an alarm. The claims are written in the words of src/facts.stet. The page starts at site/src/app.stet.

## What's proved
The proofs stop at what the server's functions return and save. They trust Stet's store, and that signing in found the right person, and they say nothing of a call that panics.

**The board** (src/board.stet, src/home.stet)
- It lists each of the trip's check-ins once, with its saved deadline, its tick and what it was moved from.
- A gap ends at the first moment, from the deadline on, at which one of this trip's current friends is on watch for it. All of their watches count, and no others do.
- In "N of M watched", M is the check-ins that are still ahead and not ticked, and N is those of them with someone on watch at the deadline. The longest gap is the longest of those M.
- A check-in that's past its deadline and isn't ticked is found safe exactly when its latest follow-up says that all is well, and was made since that deadline. Otherwise it's missed. "Latest" trusts the store to give out ids in order.
- It says who is on it, or that nobody is, exactly when the trip is in alarm. It names the friend who is saved as being in charge for just as long as their hour lasts and they stay on watch, and "until" is the earlier of those two ends. Its "since", and how long nobody has been on it, are only tested.
- The list of trips has just those that you're on, each with its board's totals and who is on it.

**Privacy** (src/privacy.stet, src/main.stet)
- Only the traveler and her friends can open a trip. A stranger, an invitee or a former friend gets the same refusal from every call on it as for a trip that doesn't exist, except that an invitee may answer.
- No query's reply depends on a trip that the caller isn't on, except that an invitee gets its id and who its traveler is.
- A friend's board has no other friend's address, and no invitations.
- A friend who leaves is out. So is one who is removed, given that no two accounts have one address.
- The first two of these cover the exports that src/privacy.stet lists, which is every one that's about a trip today. For any that's added, the compiler checks that it reaches what's inside a trip's rows, and its friends, invitations, watches, alarms, charge and warnings, only through the functions that src/main.stet lists. The jobs that send mail, which it also lists, can read any trip. It could still read the accounts, whose each trip is, how many invitations someone has sent in a day, and the ids of check-ins and follow-ups. A mutation could also queue mail for a trip's people, and count it.

**Every change** (src/rules.stet). These are proved for every mutation and job, and checked again as each change is saved.
- A friend is someone whom the traveler invited and who accepted.
- Only she changes her trip and its check-ins. She can't backdate a deadline or a tick, and a moved deadline records the one before it.
- A check-in that was missed still counts as missed after any change, and only goes with its trip, once she has ticked it off.
- Moving a deadline never extends anyone's hours. Only a friend adds to their own hours, and never in the past. Their past hours stay for as long as they're a friend, and their watches go when they do.
- Only a friend on watch records a follow-up, on a check-in that was missed, and it's never changed.
- An open check-in has an alarm at its deadline, until that has passed.
- A trip has room for one friend in charge. Only that friend puts themselves there or renews their hour, which runs from then.
- Deleting a trip removes its rows from every table. Backups and the log on disk may still hold them.

**Alarms and warnings** (src/alarms.stet, src/check_ins.stet, src/follow_ups.stet, src/lost_hours.stet, src/warnings.stet). These stop at the mail queue.
- An alarm that's due only goes once a letter is queued for the traveler and for each friend, or with the whole trip. Setting or removing one that isn't due queues none.
- Ticking off a check-in that was missed queues a letter for each friend, even if she moved it first.
- A follow-up that turns "Reported safe" back into an alarm queues a letter for the traveler and for each friend. No other follow-up says that she may still need help.
- A follow-up or a move that ends the alarm queues word of that for each friend. One that doesn't end it queues no all-clear.
- If a friend's leaving, or taking back a watch, leaves nobody on watch during an alarm, a letter is queued for each other friend.
- If it lengthens an upcoming check-in's gap, her warning is queued, or is saved as owed within ten minutes. That an owed warning then goes on time is only tested.

**Running late** (src/delays.stet, share/delay.stet)
- A delay is accepted exactly when it's the traveler's, on an unticked check-in, from 5 minutes to 48 hours, comes with an up-to-date list of what would move, and leaves each of those deadlines ahead and within two years.
- That check-in, and each unticked one that's due with it or later, then moves by exactly that amount, and keeps its title, details and time zone. No other check-in changes, and a refusal changes none.
- A delay puts its own list out of date, so sending that again is refused, unless she has since put every deadline back. That the form sends the list that it showed is only tested.
- Only a check-in that was due before the chosen one can still be raising the alarm. A delay that ends the alarm queues word of that for each friend, and any other queues no all-clear. That it has no other mail of its own is only tested.

**Reminders** (src/reminders.stet, src/escalation.stet)
- Given when the count began, a reminder is owed to those on watch at 15 minutes, and to everyone at 30 and hourly until 72 hours. No hour of that passes without one being owed to everyone.
- The time that's saved for the job is no later than the next of those. When it finds one owed to everyone, it reminds each friend.
- When the count begins, that the job runs on time, and that a reminder is then queued unless one is waiting, are only tested.

**A friend's hours** (share/coverage.stet)
- Given some watches, "until" is the first moment that none of them covers, and the hours that are kept are exactly those that they cover. That the page passes in the right friend's watches is only tested.

**Valid calls** (src/charge.stet, src/check_ins.stet, src/watches.stet, src/follow_ups.stet, src/friends.stet, src/trips.stet)
- A valid new check-in, move, tick or follow-up is accepted, and saved as it was sent. An edit that leaves the day, time and zone alone keeps the deadline. Which moment a typed time means, and telling that a form is out of date, are only tested.
- A valid offer is accepted if there's room for all of its days. It adds exactly the hours that were offered, from now on.
- A friend who has room can always go on watch at once, which commits them to an hour at most. They can always leave, or take back a watch that isn't over, and an invitee can always accept.
- "I'm on it" is accepted exactly when it's from a friend on watch, during an alarm, and no other friend is in charge. It puts them in charge, and adds no hours. Only the friend in charge can hand it back, and they always can.
- She can delete a trip exactly when none of its unticked check-ins was missed, and can always remove a friend.

## What's checked as each change is saved, but not proved
- A name and an address are set once, by their owner.
- When an alarm that's due goes, each person on the trip has an alarm waiting in the mail queue.
- A warning stays owed until one is waiting in that queue, or its trip is deleted.

## What's only tested
- Everything on the page, including the timeline and what it says once it has lost the server, and all conversion between time zones.
- The rest of a board: its titles and notes, its lists of friends, watches and follow-ups, and the order of each list.
- That a valid call doesn't panic or trip one of the three checks above. src/routes.tests compares generated calls with a plain model.
- That the other calls work, such as inviting, undoing a tick and editing a trip, and that each refusal says why.
- That the reply to a change on one trip tells nothing of another. Whether the time that a reply takes gives anything away isn't checked at all.
- That a trip with 20 friends at every limit still opens, and that a huge text isn't slow to answer (test/largest_trip.py).
- That an alarm rings on time, that queued mail stays queued, is sent, is tried again and skips former friends, that an old all-clear doesn't follow a new alarm, and all other mail. A letter that's already on its way to the relay can't be recalled.
- That an all-clear follows its alarms and outlasts a deleted trip, that warnings are ten minutes apart, and that a friend's lost hours send no mail that isn't called for.
- That a follow-up takes or renews charge, that a charge never resumes, the mail when a watch begins or runs out, and what's sent after an outage. src/reminders.tests compares generated calls and outages with a plain model.
- That an earlier build's alarm is picked up. The search for those as the server starts was only tried by hand.
- Which deadline a moved check-in shows as the one that was missed.
- Signing in, the other limits, lost replies, restarts, and people acting at the same time.

## Stet's parts
The page uses the starter's look, icons, avatar, dialog, toasts, menus, tooltips and combobox. It leaves out:
- extra/data_table, since a check-in is a card with its own log, and the cards only have one useful order. The same order is all that the list in "Running late" needs.
- widgets/tabs, since the timeline and the check-ins are read together.
- widgets/relative_time, which goes by the device's clock and shows one unit. "Overdue by 1 h 50 min" has to be exact, and by the server's clock.
- MultiSelect for invitations, since each address may be refused for a reason of its own.

## Putting it online
Stet's pages are experimental. For a hosting service, run `stet release --verify --target x86_64-linux-gnu` and then `stet deploy docker`, which adds a Dockerfile and out/backup. Ship everything in out/, and give it these settings. `stet doc DEPLOY BACKUPS` has the rest.
- HOST=0.0.0.0 serves other machines, and PORT is 8080 by default. HOSTS lists the names that people call it by, separated by commas, such as notes.example.com or a router's nas.lan or nas.fritz.box. The server refuses any other, apart from an address or a local name such as localhost.
- STET_BEHIND_PROXY=https says that a proxy in front of it handles TLS. With no proxy, as on a local network, set it to `none`. Passwords and cookies then travel unencrypted.
- DATA is the folder that it saves in, which has to be on a disk that lasts. After the first start, set DATA_THERE=1, so that it won't start empty if that disk is missing. Back it up with `out/backup --from FOLDER --to NEW_FOLDER`, and never with cp.
- SMTP is the mail relay's HOST:PORT, and SMTP_LOGIN is user:password@HOST if it needs a login. MAIL_FROM is the sender's address, and SITE_URL is where a mail's links lead.
