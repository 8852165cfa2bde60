# Notes

## Open questions for the owner
- **Is a deadline at the very end of a watch covered?** We say no. A watch from 20:00 to 22:00 covers a deadline at 20:00, and not one at 22:00, when the friend has just left. One at 21:59 is covered, so the board also says when that watch ends.
- **May a friend who isn't on watch record a follow-up?** We say no, as the brief has it. A friend who happens to be awake can go on watch with one press, and then record it.
- **May the traveler move a deadline that she has already missed?** We say yes, since buses run late. It stays on the record as missed, and the friend on watch can still follow it up.
- **Is a miss still mailed if she ticks it off or moves it before the mail is queued,** as just after a restart? We say yes, so that what her friends hear doesn't depend on which came first.
- **Should more bad news be mailed?** Today nobody is mailed if a friend calls for help after an "all is well", if the last friend on watch stops or leaves while she's missing, or if a short gap becomes endless because a later watch is taken back. Only the board shows those.
- **Should taking back a watch also clear the friend's overlapping ones?** Today it doesn't. If Bo offers 20:00 to 22:00, then 20:00 to 23:00, and takes back the second, she's still told that he's watching at 21:00. The first stays in his list.
- **May she delete a trip while a check-in is missed?** Today she may. Friends who were alarmed then get a dead link and no word, and mail that's still waiting is dropped. She could be made to tick it off first.
- **How early may she tick?** Today at any time, so a slip can silence next month's alarm. Dates show no year either, so a deadline that's mistyped as next year looks much like this year's. Both could ask her to confirm.
- **Should a page that has lost the server raise the alarm by itself?** Today it says that it's out of date, but goes on showing "In 5 min" after the deadline, and its tab's title doesn't change. It could go by the device's clock.
- **Should one account's mail and storage be capped?** Anyone can join, and of a trip's mail only invitations are limited. A friend who keeps offering and taking back a watch can mail her a hundred times a second, which could use up the relay's quota. Accounts acting together can put 40 MB in each trip. A cap could also block a real warning.
- **Was a build online before joining refused look-alike addresses?** If so, its accounts need checking by hand. One that joined then, with a Kelvin sign for the K of Kim, can still accept Kim's invitations.
- **Should an address such as zoë@example.com be able to be a friend?** Today it can join and travel, but can't be invited.

## Rules that must always hold
Anyone can be the *traveler* on their own trips and a *friend* on other people's. Nobody is in charge of the site.

| Who | May see | May do |
|-|-|-|
| The traveler | All of her trip, and whom she has invited | Edit or delete the trip, invite and remove friends, and add, move, remove and tick off check-ins |
| A friend | The itinerary, everyone's watches and the follow-ups | Offer and take back their own watches, record a follow-up while on watch, and leave |
| Someone who is invited | The traveler's name and email address | Accept or decline |
| Anyone else | Nothing, not even that the trip exists | Nothing |

1. Only the traveler and the friends she has chosen can see her itinerary.
2. Nobody becomes a friend on a trip unless its traveler invited them and they accepted. She can't be her own friend.
3. Only the traveler changes her trip or its check-ins, or ticks one off.
4. The unnoticed gap runs from a check-in's deadline to the first moment that anyone is on watch.
5. Moving a deadline never extends a friend's offered hours. Nobody but that friend can add to them.
6. Nobody can offer to have been watching in the past, and a friend's past hours stay while they're a friend. An offer adds just the hours that were offered.
7. A friend who leaves or is removed no longer counts as watching.
8. Only a friend who is on watch records a follow-up, in their own name, and only on a check-in that was missed.
9. A follow-up is never changed, and only goes when the whole trip does.
10. A deadline is never set in the past, and one that's moved shows what it was last moved from. A tick has the time at which it was made, and is final once its deadline has passed.
11. A miss stays on the record, even if she moves the deadline. A check-in can't be removed once it has been missed, or while its deadline is in the past.
12. A trip can't be deleted while a check-in that was missed is unticked, even if it was moved or reported safe. Deleting one leaves none of its rows behind.
13. Every open check-in has an alarm at its deadline, until that has passed. An alarm that's due only goes once its mail is queued, or with the whole trip.

## Other rules that a user would notice
- A check-in is missed from the moment of its deadline, by the server's clock. There's no grace period.
- A board or a list of trips that has lost the server keeps time by itself. Once an open check-in's deadline passes, it says in its text and its title that one is due and unconfirmed, and never that it's missed. If the device's clock is wrong, that may be a minute out.
- If nobody is on watch at a deadline or ever after it, its gap has no end. Gaps are shown rounded up to the minute.
- A missed check-in stops raising the alarm if its latest follow-up says that all is well, and was made since its current deadline.
- Ticking off one check-in doesn't settle an earlier one. She can tick early, and undo that until the deadline. If it's over 12 hours early, the form first says how far off the deadline is, and that nobody will be alarmed then.
- A date outside the current year shows its year. That goes by the server's clock, in the time zone that's shown.
- A check-in that was ticked or moved late can still be followed up. One that was moved late shows the first deadline that she missed.
- A deadline is typed in the time zone where she'll be. A time that the clocks skip is refused, and one that they repeat means the earlier.
- A friend offers hours by their own clocks, for up to 31 days in a row, leaving out any time that those skip. An offer that has begun counts from now, and one that's inside an earlier offer of theirs adds nothing.
- Taking back a watch that has begun ends it now. The friend is first told of any missed or upcoming check-in that would then go unnoticed for longer, and which of its hours their other watches still commit them to, since only that one is taken back.
- "Until" is the end of a friend's unbroken hours, across their own adjoining or overlapping watches. With several friends on watch, the overview gives the latest.
- A missed deadline is mailed to the traveler and all her friends, whether or not they're on watch. They're mailed again when she ticks it off, even if she moved it first. The move itself isn't mailed.
- A follow-up that turns "Reported safe" back into an alarm is mailed to all of them too, even if it only says that there was no answer.
- If the last friend on watch stops or leaves while a check-in is raising the alarm, every other friend is mailed, and that's an alarm too. A watch that runs out sends nothing, and nor does her removing that friend.
- Word of a tick waits until that friend's alarms for the trip have been sent or given up, and follows them within a minute. A newer alarm to that friend drops it.
- She's mailed if a friend's leaving, or taking back a watch, lengthens any upcoming check-in's gap. A trip sends at most one such warning in any ten minutes: the first at once, and any others as one when those minutes end. They count from when the relay took the last one, and hold back no other mail.
- Mail that fails or is refused is tried again for three days. An invitation that's refused isn't.
- Mail has only her name and a link. It never counts as someone being on watch.
- Only the traveler sees her friends' email addresses.
- An invitation goes to an address whatever its case. Nobody can join with a look-alike capital, such as the Kelvin sign for K, and they're asked to use lower case.
- Her friends' waiting alarms and all-clears still go out after she deletes the trip. They then say so, and link to the site. Its other mail is dropped. She can remove a friend at any time.
- A traveler can have 50 trips and send 40 invitations in a UTC day. A trip can have 20 friends, 200 check-ins and 10,000 follow-ups, and each friend can record 400 of those.
- A friend can have 200 watches on a trip, or 400 by going on watch at once. A watch lasts up to 25 hours, and nothing is planned over two years ahead.
