# Notes

## Open questions for the owner
1. Should "Leave this trip?" also name the check-ins whose gaps would grow? Rule 22 is taken to be about taking back one watch. Leaving only says that their watches go too, and is never refused. She and the other friends are mailed as for a watch that's taken back.

## Rules that must always hold
Anyone can be the *traveler* on their own trips and a *friend* on other people's. Nobody is in charge of the site. A trip is *in alarm* while any of its check-ins is raising the alarm, and *unanswered* while it's in alarm with nobody in charge.

| Who | May see | May do |
|-|-|-|
| The traveler | All of her trip, and whom she has invited | Edit or delete the trip, invite and remove friends, and add, move, push back, remove and tick off check-ins |
| A friend | The itinerary, everyone's watches, the follow-ups and who is in charge | Offer and take back their own watches, record a follow-up or take charge while on watch, hand back their own charge, and leave |
| Someone who is invited | The traveler's name and email address | Accept or decline |
| Anyone else | Nothing, not even that the trip exists | Nothing |

1. Only the traveler and the friends she has chosen can see her itinerary.
2. Nobody becomes a friend on a trip unless its traveler invited them and they accepted. She can't be her own friend.
3. Only the traveler changes her trip or its check-ins, or ticks one off.
4. The unnoticed gap runs from a check-in's deadline to the first moment that anyone is on watch.
5. Moving a deadline never extends a friend's offered hours. Nobody but that friend can add to them.
6. Nobody can offer to have been watching in the past, and a friend's past hours stay while they're a friend. An offer adds just the hours that were offered.
7. A friend who leaves or is removed no longer counts as watching.
8. Only a friend who is on watch records a follow-up, in their own name, and only on a check-in that was missed.
9. A follow-up is never changed, and only goes when the whole trip does.
10. A deadline is never set in the past, and one that's moved shows what it was last moved from. A tick has the time at which it was made, and is final once its deadline has passed.
11. A miss stays on the record, even if she moves the deadline. A check-in can't be removed once it has been missed, or while its deadline is in the past.
12. A trip can't be deleted while a check-in that was missed is unticked, even if it was moved or reported safe. Deleting one leaves none of its rows behind.
13. Every open check-in has an alarm at its deadline, until that has passed. An alarm that's due only goes once its mail is queued.
14. A friend who was alarmed is sent word when she ticks that check-in off, after the alarm, unless a newer alarm overtakes it. Deleting the trip can't get round that.
15. No friend can lengthen an upcoming check-in's gap without her being sent a warning within ten minutes.
16. Mail has only her name and a link, and none goes to a friend who left or was removed.
17. At most one friend is in charge of a trip, by their own act, and only while on watch during an alarm.
18. Until its 72 hours are up, an unanswered alarm never goes over an hour without mail to every friend.
19. However an alarm ends, every friend is sent word after the last of its mail, unless a newer alarm overtakes that.
20. A delay moves every check-in that its form listed by exactly its amount, or none of them. No other check-in changes.
21. One delay is never applied twice by a second tap, a second tab or a lost reply.
22. No friend takes back a watch without being told which gaps that lengthens.
23. Her overdue mail, and word of her tick, match the board's friends and alarm when they're sent.
24. Nobody reports her safe over a newer follow-up that they weren't shown.

## Other rules that a user would notice
- A check-in is missed from the moment of its deadline, by the server's clock. There's no grace period.
- A board or a list of trips that has lost the server keeps time by itself. Once an open check-in's deadline passes, it says in its text and its title that one is due and unconfirmed, and never that it's missed. If the device's clock is wrong, that may be a minute out.
- A watch covers its start and not its end. One from 20:00 to 22:00 covers a deadline at 20:00, and not one at 22:00.
- If nobody is on watch at a deadline or ever after it, its gap has no end. Gaps are shown rounded up to the minute.
- A missed check-in stops raising the alarm if its latest follow-up says that all is well, and was made since its current deadline.
- The follow-up form shows each follow-up that reaches its check-in while it's open. "Heard that all is well" is refused if another friend has one there that neither the card nor the form had shown, even from just before the form opened. The form then shows it and keeps what was entered, to be recorded again. The other two outcomes are never refused for this.
- Ticking off one check-in doesn't settle an earlier one. She can tick early, and undo that until the deadline. If it's over 12 hours early, the form first says how far off the deadline is, and that nobody will be alarmed then.
- A date outside the current year shows its year. That goes by the server's clock, in the time zone that's shown.
- She may move a deadline that she has missed. A check-in that was ticked or moved late can still be followed up. One that was moved late shows the first deadline that she missed.
- A deadline is typed in the time zone where she'll be. A time that the clocks skip is refused, and one that they repeat means the earlier. A delay can put a deadline at the later, and an edit that leaves its day, time and zone alone keeps it there.
- Where the server and a browser disagree about a zone's clocks, the server decides. The form for a check-in gives the gap of the deadline that will be saved, or none until the server has said what that is. If her browser shows it as another time in that zone, the form gives both times, and she can still save it.
- "Running late" is on every unticked check-in, even one that's missed or reported safe. Its *delay* is from 5 minutes to 48 hours, in whole minutes that really pass. It moves that check-in, and every unticked one that's due at the same moment or later.
- Its form lists each new deadline with its gap. It goes by the check-ins as they were when it opened, though the gaps follow her friends' hours. If other check-ins would now move, or from other deadlines, it says so in place of the list, and the delay is refused. She can then start again from the latest, and has to choose the amount afresh.
- A delay is also refused if it would leave a deadline in the past, or put one over two years ahead. Each refusal says why.
- In the forms for a delay, a check-in and an offer, a refusal goes as soon as anything in the form is retyped.
- A delay has no mail of its own, and counts as a move of each check-in. So a miss stays on the record, and if the delay ends the alarm, each friend is mailed once that she has moved her missed check-in.
- A friend offers hours by their own clocks, for up to 31 days in a row, leaving out any time that those skip. An offer that has begun counts from now, and one that's inside an earlier offer of theirs adds nothing.
- Taking back a watch that has begun ends it now. The friend is first told of any missed or upcoming check-in that would then go unnoticed for longer, and which of its hours their other watches still commit them to, since only that one is taken back.
- That question follows the board while it's open. If confirming would lengthen the gap of a check-in that it didn't name, the watch stays, nobody is mailed, and the friend is asked again with the latest. Any other change doesn't stop them.
- "Until" is the end of a friend's unbroken hours, across their own adjoining or overlapping watches. With several friends on watch, the overview gives the latest.
- A missed deadline is mailed to the traveler and all her friends, whether or not they're on watch, and even if she ticks or moves it before the mail is queued. They're mailed again when she ticks it off, even if she moved it first. If the trip is in alarm when that's sent, its subject says that another check-in is still overdue.
- If the trip has no friends when her overdue mail or a reminder of it is sent, it says that nobody is being told, and to call someone herself. Invitations don't count.
- A follow-up that turns "Reported safe" back into an alarm is mailed to all of them too, even if it only says that there was no answer.
- If the last friend on watch stops or leaves while a check-in is raising the alarm, every other friend is mailed, and that's an alarm too. If that watch runs out instead, every friend is, including that one, unless another starts at that moment. Her removing that friend sends nothing.
- A friend takes charge with "I'm on it", or with a follow-up that leaves its check-in raising the alarm. A second friend's press is refused and names the first, but their follow-ups are still recorded. Taking charge mails nobody, and adds no hours.
- Charge lasts an hour from that friend's latest press or such follow-up, and "since" stays at their first. It ends sooner if they hand it back, stop being on watch or go, or if the alarm ends, and never resumes by itself. A further miss doesn't end it.
- After 15 unanswered minutes, the friends who are on watch are reminded. After 30, and every hour from then, every friend is, and she gets her overdue mail. That stops after 72 hours. The count, with its 72 hours, starts afresh when a charge ends and at each further miss.
- A friend whose unbroken hours begin during an alarm is mailed, even if someone is in charge or the 72 hours are up. Hours that begin the moment they're offered, or the moment the alarm does, aren't.
- When the alarm ends without a tick, every friend is mailed that she has been reported safe, or has moved her missed check-in. Neither goes while another check-in is still raising the alarm.
- Those two and word of a tick are *all-clears*. An all-clear waits until that friend's alarms for the trip have been sent, dropped or given up, and follows them within a minute. Word of a tick follows the other two in the same way. A newer alarm to that friend drops them all. Reminders, and mail that a watch has begun or that nobody is on watch, count as alarms.
- After an outage of the server or the relay, each person gets one reminder at most, and one mail that their watch has begun, and the count keeps its old times. A reminder is dropped unless the count is then between 15 minutes and 72 hours, and the other mail unless they're still on watch during an alarm. She gets no reminder while her overdue mail is still waiting.
- If the server was down at the 15 minutes, that reminder goes to whoever is on watch when it's back. A last watch that ran out meanwhile is mailed if there's still an alarm and nobody on watch.
- An alarm that began under a build without reminders is picked up as if the server had been down since its deadline. If that was over 72 hours ago, nothing is mailed about its past.
- The board and the list of trips say who is on it. On the board, "until" is the earlier of that hour's end and the end of their unbroken hours. Once that passes, a page that has lost the server says that nobody is on it as far as it can tell.
- She's mailed if a friend's leaving, or taking back a watch, lengthens any upcoming check-in's gap. A trip sends at most one such warning in any ten minutes: the first at once, and any others as one when those minutes end. They count from when the relay took the last one, and hold back no other mail.
- Mail that fails or is refused is tried again for three days. An invitation that's refused isn't.
- Mail never counts as someone being on watch. A friend's waiting mail is dropped when they go, even if they come back.
- Only the traveler sees her friends' email addresses.
- An invitation goes to an address whatever its case. Nobody can join with a look-alike capital, such as the Kelvin sign for K, and they're asked to use lower case.
- Her friends' waiting alarms and all-clears still go out after she deletes the trip. They then say so, and link to the site. Its other mail is dropped, including reminders and mail that a watch has begun. She can remove a friend at any time.
- A traveler can have 50 trips and send 40 invitations in a UTC day. A trip can have 20 friends, 200 check-ins and 10,000 follow-ups, and each friend can record 400 of those.
- A friend can have 200 watches on a trip, or 400 by going on watch at once. A watch lasts up to 25 hours, and nothing is planned over two years ahead.
