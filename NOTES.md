# Notes

## Rules that must always hold
Anyone can be the *traveler* on their own trips and a *friend* on other people's. Nobody is in charge of the site. These words mean the same here and in the code:
- A *timer* wakes the server at a check-in's deadline. Every upcoming check-in has one.
- An *alarm* means that she's missing. A check-in raises it while it's past its deadline, and is neither ticked nor reported safe. It's *unanswered* while no friend is in charge.
- An *alert* is a mail about an alarm: word of a miss, that she may still need help, that a watch has begun or that nobody is on watch, or a reminder.
- An *all-clear* is word of her tick, or a *stand-down*, which says that she has been reported safe or has moved her missed check-in.
- A *warning* is a mail that tells her that a gap has grown.

| Who | May see | May do |
|-|-|-|
| The traveler | All of her trip, her friends' addresses and whom she has invited | Edit or delete the trip, invite and remove friends, and add, move, push back, remove and tick off check-ins |
| A friend | The itinerary, everyone's watches, the follow-ups and who is in charge | Offer and take back their own watches, record a follow-up or take charge while on watch, hand back their own charge, and leave |
| Someone who is invited | The traveler's name and email address | Accept or decline |
| Anyone else | Nothing, not even that the trip exists | Nothing |

1. Nobody sees or does more than that table allows. A friend is someone else whom the traveler invited, and who accepted.
2. Mail has only her name and a link. A friend who leaves or is removed no longer counts as watching, and gets no more mail.
3. The unnoticed gap runs from a check-in's deadline to the first moment that anyone is on watch.
4. Only a friend's own offer adds to their hours, so moving a deadline never does. It adds just the hours that were offered, and none in the past. Their past hours stay while they're a friend.
5. No friend takes back a watch without being told which gaps that lengthens. If it lengthens an upcoming check-in's, or their leaving does, she's sent a warning within ten minutes.
6. A deadline is never set in the past, and one that's moved shows what it was last moved from. A tick has the time at which it was made, and is final once its deadline has passed.
7. A delay moves every check-in that its form listed by exactly its amount, or none of them, and changes no other. A second tap, a second tab or a lost reply never applies it twice.
8. A miss stays on the record, even if she moves the deadline. A check-in can't be removed once it has been missed, or while its deadline is in the past.
9. A trip can't be deleted while a check-in that was missed is unticked, even if it was moved or reported safe. Deleting one leaves none of its rows behind.
10. Every unticked check-in has a timer at its deadline, until that has passed. A timer that's due only goes once an alert is queued for her and for each friend.
11. Only a friend who is on watch records a follow-up, in their own name, on a check-in that was missed. It's never changed, and only goes when the whole trip does. Nobody reports her safe over a newer one that they weren't shown.
12. At most one friend is in charge of a trip, by their own act, and only while on watch during an alarm.
13. Until its 72 hours are up, an unanswered alarm never goes over an hour without mail to every friend.
14. When she ticks off a check-in that was missed, and however an alarm ends, every friend is sent an all-clear after the last of their alerts, unless a newer alert overtakes it. Deleting the trip can't get round that.
15. Her overdue mail, and word of her tick, match the board's friends and alarm when they're sent.

## Other rules that a user would notice

### Check-ins
- A check-in is missed from the moment of its deadline, by the server's clock. There's no grace period.
- She may move a deadline that she has missed, and its card then shows the first one that she missed.
- She can tick early, and undo that until the deadline. If it's over 12 hours early, the form first says how far off the deadline is, and that nobody will be alarmed then. A tick doesn't settle an earlier check-in.
- "Running late" is on every unticked check-in, and counts as a move of that one and of each unticked one that's due with it or later. Its *delay* is from 5 minutes to 48 hours, in whole minutes that really pass. It's refused, with the reason, if a deadline would be left in the past or put too far ahead.
- Its form lists each new deadline with its gap. It goes by the check-ins as they were when it opened, though the gaps follow her friends' hours. If other check-ins would now move, or from other deadlines, it says so in place of the list, and the delay is refused. She can then start again from the latest, and has to choose the amount afresh.

### Watches
- A watch covers its start and not its end, so one from 20:00 to 22:00 doesn't cover a deadline at 22:00. If nobody is on watch at a deadline or ever after it, its gap has no end.
- A friend offers hours by their own clocks, leaving out any time that those skip. An offer that has begun counts from now, and one that's inside an earlier offer of theirs adds nothing.
- Taking back a watch that has begun ends it now. The question first names each missed or upcoming check-in that would go unnoticed for longer, and the hours that their other watches still commit them to, and it follows the board. If confirming would lengthen a gap that it didn't name, the watch stays, nobody is mailed, and they're asked again.

### Follow-ups and taking charge
- A missed check-in is "Reported safe" if its latest follow-up says that all is well, and was made since its current deadline. One that was ticked or moved late can still be followed up.
- The form shows each follow-up that reaches its check-in while it's open. "Heard that all is well" is refused if another friend has one there that neither the card nor the form had shown. The form then shows it, and keeps what was entered.
- A friend takes charge with "I'm on it", or with a follow-up that leaves its check-in raising the alarm. That mails nobody. A second friend's press is refused and names the first, but their follow-ups are still recorded.
- Charge lasts an hour from that friend's latest press or such follow-up, even through a further miss. It ends sooner if they hand it back, stop being on watch or go, or if the alarm ends, and never resumes by itself.
- The board and the list of trips say who is on it. "Since" is their first press, and "until" is the earlier of their hour's end and the end of their unbroken hours.

### Who is mailed
- She and all her friends are alerted to a miss, even if she ticks or moves it before the mail is queued. So they are when any follow-up turns "Reported safe" back into an alarm. If the trip has no friends, her mail says that nobody is being told, and to call someone herself.
- After 15 unanswered minutes, the friends who are on watch are reminded. After 30, and every hour from then, every friend is, and she gets her overdue mail. That stops after 72 hours. The count starts afresh when a charge ends and at each further miss.
- If the last friend on watch stops or leaves during an alarm, every other friend is alerted. If that watch runs out instead, every friend is, unless another starts at that moment. Her removing that friend sends nothing.
- A friend whose unbroken hours begin during an alarm is alerted, even if someone is in charge or the 72 hours are up. Hours that begin the moment they're offered, or the moment the alarm does, don't count.
- Friends get one stand-down when a follow-up, a move or a delay ends the alarm, and none while another check-in is raising it. Word of a tick goes either way, and during an alarm its subject says that another check-in is still overdue.
- An all-clear waits until that friend's alerts for the trip have been sent, dropped or given up, and follows within a minute. Word of a tick waits for a stand-down in the same way. A newer alert to that friend drops them both.
- A trip sends at most one warning in any ten minutes: the first at once, and any others as one when those minutes end. They count from when the relay took the last one, and hold back no other mail.

### Mail that has to wait
- Mail that fails or is refused is tried again for three days. An invitation that's refused isn't.
- A friend's waiting mail is dropped when they go, even if they come back.
- Her friends' waiting alerts and all-clears still go after she deletes the trip. They then say so, and link to the site. Reminders, word that a watch has begun and all its other mail are dropped.
- After an outage of the server or the relay, each person gets at most one reminder and one mail that their watch has begun, and the count keeps its old times. A reminder is dropped unless the count is then between 15 minutes and 72 hours, and the other mail unless they're still on watch during an alarm. She gets no reminder while her overdue mail is still waiting.
- If the server was down at the 15 minutes, that reminder goes to whoever is on watch when it's back. A last watch that ran out meanwhile is mailed if there's still an alarm and nobody on watch.
- An alarm that began under a build without reminders is picked up as if the server had been down since its deadline. If that was over 72 hours ago, nothing is mailed about its past.

### Times and the page
- A deadline is typed in the time zone where she'll be. A time that the clocks skip is refused, and one that they repeat means the earlier. A delay can put a deadline at the later, and an edit that leaves its day, time and zone alone keeps it there.
- The form for a check-in gives the gap of the deadline that will be saved, or none until the server has said what that is.
- Gaps are rounded up to the minute. A date outside the current year shows its year, by the server's clock in the zone that's shown.
- A friend is on watch "until" the end of their unbroken hours, across their adjoining or overlapping watches. With several on watch, the overview gives the latest.
- A board or a list of trips that has lost the server keeps time by itself, and may be a minute out if the device's clock is wrong. Once a deadline passes, its text and title say that a check-in is due and unconfirmed, and never that it's missed. Once a charge runs out, it says that nobody is on it as far as it can tell.
- In the forms for a delay, a check-in and an offer, a refusal goes as soon as anything is retyped.

### Addresses
- An invitation goes to an address whatever its case. Nobody can join with a look-alike capital, such as the Kelvin sign for K, and they're asked to use lower case.
