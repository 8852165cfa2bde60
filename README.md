# Someone Awake to Notice

A trip check-in board. A solo traveler lists the moments when she expects to check in, and the friends she chooses offer hours when they'll be awake to look. The board shows, in each reader's time zone, which check-ins nobody would be watching and how long a missed one could go unnoticed. If she misses one, it raises the alarm and mails her friends, and whoever is on watch records what they did. It doesn't contact the emergency services.

    stet run --watch       # serves it at http://127.0.0.1:8081, and prints the mail it would send
    stet prove             # proves the rules
    stet test --scripts    # runs the tests, which need Node 22.15 or later, Chromium and Python 3

To try it, create two accounts in two browsers, with the codes that are printed, and have one invite the other. A built server starts with no settings, but nobody can join until it can send mail, or has `SMTP=log` to print it.

NOTES.md has the rules and the open questions. In the code, start with share/coverage.stet for the gap, src/rules.stet for what every change has to obey, and src/access.stet for who sees what. The page starts at site/src/app.stet.

## What's proved
- **The gap** ends at the first moment, from the deadline on, that's in any of the watches it's given. It's zero exactly when someone is on watch at the deadline. Finding a trip's watches is only tested.
- **Only the traveler and her friends can open a trip,** and no query can look inside its rows any other way. A friend is someone whom she invited and who accepted.
- **Moving a deadline never extends anyone's hours.** Only a friend adds to their own hours, and never in the past. Their watches go when they do.
- **Only the traveler changes her trip and its check-ins.** She can't backdate a deadline or a tick.
- **Only a friend on watch records a follow-up,** on a check-in that was missed, and it's never changed.
- **A check-in that's past its deadline and isn't ticked counts as missed,** unless a friend has heard since then that she's safe.
- **Deleting a trip removes its rows from every table.** Backups and the log on disk may still hold them.

The rules about changes are proved for every mutation and job, trusting Stet's store, and are checked again as each change is saved.

## What's only tested
- That what's allowed actually works, and that each refusal says why.
- Everything on the page, including the timeline and the totals, and all conversion between time zones.
- That no reply gives an outsider anything from an itinerary, or gives a friend another's address. The lists of friends and invitations, and the bare deadlines that alarms wait for, are in tables that any query could read.
- Signing in, mail, the limits, lost replies, restarts, and people acting at the same time.

## Stet's parts
The page uses the starter's look, icons, avatar, dialog, toasts, menus, tooltips and combobox. It leaves out:
- extra/data_table, since a check-in is a card with its own log, and the cards only have one useful order.
- widgets/tabs, since the timeline and the check-ins are read together.
- widgets/relative_time, which goes by the device's clock and shows one unit. "Overdue by 1 h 50 min" has to be exact, and by the server's clock.
- MultiSelect for invitations, since each address may be refused for a reason of its own.

## Putting it online
Stet's pages are experimental. For a hosting service, run `stet release --verify --target x86_64-linux-gnu` and then `stet deploy docker`, which adds a Dockerfile and out/backup. Ship everything in out/, and give it these settings. `stet doc DEPLOY BACKUPS` has the rest.
- HOST=0.0.0.0 serves other machines, and PORT is 8080 by default. HOSTS lists the names that people call it by, separated by commas, such as notes.example.com or a router's nas.lan or nas.fritz.box. The server refuses any other, apart from an address or a local name such as localhost.
- STET_BEHIND_PROXY=https says that a proxy in front of it handles TLS. With no proxy, as on a local network, set it to `none`. Passwords and cookies then travel unencrypted.
- DATA is the folder that it saves in, which has to be on a disk that lasts. After the first start, set DATA_THERE=1, so that it won't start empty if that disk is missing. Back it up with `out/backup --from FOLDER --to NEW_FOLDER`, and never with cp.
- SMTP is the mail relay's HOST:PORT, and SMTP_LOGIN is user:password@HOST if it needs a login. MAIL_FROM is the sender's address, and SITE_URL is where a mail's links lead.
