# Someone Awake to Notice

This is a check-in board for someone who travels alone. She lists the moments when she expects to check in, and the friends she chooses offer hours when they'll be awake to look. The board shows how long each check-in could go unnoticed if she missed it, which is its *gap*.

If she does miss one, the board raises the alarm and mails her friends. It keeps reminding them, for up to three days, until one who is on watch takes charge and records what they did. It doesn't contact the emergency services.

## Try it
Start the server, which prints its mail in the terminal and sends none.

    stet run

1. Open http://127.0.0.1:8080, and press "Create an account". Enter ann@example.com, the name Ann and a password, and press "Join". Enter the code that the terminal prints, and press "Join" again.
2. In a private window, join in the same way as Bo, with bo@example.com.
3. As Ann, press "Plan a trip", enter Andes, and press "Create trip". Enter bo@example.com under "A friend's email", and press "Invite". As Bo, press "Accept".
4. As Ann, press "Add a check-in". Enter Night bus, tomorrow's date and 12:00 PM, and press "Add". Both boards say "Could go unnoticed indefinitely."
5. As Bo, press "Offer hours". Enter 12:30 PM until 2:00 PM, with tomorrow's date, and press "Offer".

Both boards now say "Could go unnoticed for 30 min.", and Ann's adds "Next on watch: Bo, from 12:30 PM."

## What's proved, and what's only tested
`stet prove` proves these of the server:
- **The gap.** A board lists each check-in once. Its gap ends at the first moment, from the deadline on, at which a current friend is on watch. Moving a deadline never extends anyone's hours.
- **Privacy.** Only the traveler and the friends who accepted her invitation can open a trip. No query tells anyone else about it, except that an invitee learns its id and who invited them. A new call has to be added to src/privacy.stet before that covers it.
- **The record.** Only she changes her check-ins, and she can't backdate a deadline or a tick. A miss stays on the record while the trip does, and so does a follow-up, which only a friend on watch can make.
- **Alarms.** A deadline's timer isn't cleared, once it's due, until mail is queued for her and for each friend, or the trip is deleted. Mail is also queued for each friend when she ticks off a miss, or when a move or a follow-up ends the alarm. At most one friend is in charge, by their own act.
- **Lost hours.** A watch is only taken back if the call names each missed or upcoming check-in that would go unnoticed for longer. If that or a friend's leaving lengthens an upcoming gap, her warning is queued, or is saved as owed within ten minutes.
- **Running late.** A delay moves its check-in, and each unticked one that's due with it or later, by exactly its amount, or else it moves none.
- **Valid calls.** A valid check-in, move, tick, offer or follow-up is accepted, within the limits below.

The proofs stop at what the server's functions return, save and queue. They trust Stet's store, and that signing in found the right person, and they say nothing of a call that panics.

Three rules aren't proved, but are checked as each change is saved. A name and an address are only set once, a due timer's mail is really waiting in the queue, and a warning stays owed until it's queued.

The page, time zones and signing in are only tested. Only tests show that a valid call doesn't panic or break those three rules, that timers and reminders go off on time, that queued mail is sent in order and with the right words, and that all this survives restarts, outages and people acting at once. Whether the time that a reply takes gives anything away isn't checked at all. `stet test --scripts` runs the tests, which need Node 22.15 or later, Chromium and Python 3.

## Limits
**Sizes**
- A traveler can have 50 trips, and send 40 invitations in a UTC day. Nothing can be planned over two years ahead.
- A trip can have 20 friends, 200 check-ins and 10,000 follow-ups, of which each friend can record 400. A board with 8,000 takes about five seconds to open.
- A friend can have 200 watches on a trip, or 400 by going on watch at once. A watch lasts up to 25 hours, and one offer covers up to 31 days in a row.

**On a trip**
- "Leave this trip?" says that the friend's watches will be taken back, but names no gaps.
- Once she has moved a missed check-in, a follow-up on it mails nobody, even "Called for help". So she may not learn that there's a search to call off.
- Undoing a tick doesn't take back its mail, and no mail can be recalled once it's on its way to the relay.
- A friend who keeps taking charge and handing it back can put off the reminders without end. Nor is there a limit on the mail as watches run out during an alarm. She can remove a friend who abuses either.
- Opening "Running late" afresh starts a second delay, even if the first was saved and only its reply was lost.
- A pin on the timeline can hide a worse one that's close to it. The cards show both.

**Times and accounts**
- The server knows the time zones that it was built with, and a browser may disagree about one whose clocks have lately changed. The server decides what moment a deadline is, but each browser shows it by its own clocks, so her 12:00 PM may be shown as 11:00 AM. Her form then gives both times, and she can still save it. A friend isn't told.
- When the clocks go back, the two passes of the repeated hour read alike, as in "1:30 AM, Moved from 1:30 AM".
- The search for a time zone finds "Los Angeles", but not "America/Los_Angeles".
- The forms refuse an address such as zoë@example.com.
- A session ends 30 days after sign-in, even while a board is open.

**For a host**
- Anyone can join, and storage has no cap for each account. If strangers fill the store, a miss is still mailed, but a late tick, a delay, a follow-up, taking charge and going on watch may all be refused.
- One account can make the site send 10,000 mails in half a minute, which counts toward the relay's sending limit.
- A deleted trip may still be in the backups, and in the log on disk. If that log is cut short after a crash, the server starts without its later changes.

## Putting it online
Stet's pages are experimental. For a hosting service, run `stet release --verify --target x86_64-linux-gnu` and then `stet deploy docker`, which adds a Dockerfile and out/backup. Ship everything in out/, and give it these settings. `stet doc DEPLOY BACKUPS` has the rest.
- HOST=0.0.0.0 serves other machines, and PORT is 8080 by default. HOSTS lists the names that people call it by, separated by commas, such as notes.example.com or a router's nas.lan or nas.fritz.box. The server refuses any other, apart from an address or a local name such as localhost.
- STET_BEHIND_PROXY=https says that a proxy in front of it handles TLS. With no proxy, as on a local network, set it to `none`. Passwords and cookies then travel unencrypted.
- DATA is the folder that it saves in, which has to be on a disk that lasts. After the first start, set DATA_THERE=1, so that it won't start empty if that disk is missing. Back it up with `out/backup --from FOLDER --to NEW_FOLDER`, and never with cp.
- Nobody can join until the server can send mail. SMTP is the mail relay's HOST:PORT, and SMTP_LOGIN is user:password@HOST if it needs a login. MAIL_FROM is the sender's address, and SITE_URL is where a mail's links lead. `SMTP=log` prints the mail instead.

## Working on it
NOTES.md has the rules, and AGENTS.md says where things are in the code.

The page uses the starter's look, and Stet's icons, avatar, dialog, toasts, menus, tooltips and combobox. It leaves out these parts:
- extra/data_table doesn't fit, since a check-in is a card with its own log, and the cards only have one useful order.
- widgets/tabs would part the timeline from the check-ins, which are read together.
- widgets/relative_time goes by the device's clock and shows one unit, while "Overdue by 1 h 50 min" has to be exact.
- dialog.confirm can't follow the board, so the question about taking back a watch is a dialog.AlertDialog.
- MultiSelect doesn't suit invitations, since each address may be refused for a reason of its own.
