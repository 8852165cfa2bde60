# Notes

## Open questions for the owner
- **Is a deadline at the very end of a watch covered?** We say no. A watch from 20:00 to 22:00 covers a deadline at 20:00, and not one at 22:00, when the friend has just left. One at 21:59 is covered, so the board also says when that watch ends.
- **May a friend who isn't on watch record a follow-up?** We say no, as the brief has it. A friend who happens to be awake can go on watch with one press, and then record it.
- **May the traveler move a deadline that she has already missed?** We say yes, since buses run late. Her friends see what it was moved from, and its follow-ups stay.

## Rules that must always hold
Anyone can be the *traveler* on their own trips and a *friend* on other people's. Nobody is in charge of the site.

| Who | May see | May do |
|-|-|-|
| The traveler | All of her trip, and whom she has invited | Edit or delete the trip, invite and remove friends, and add, move, remove and tick off check-ins |
| A friend | The itinerary, everyone's watches and the follow-ups | Offer and take back their own watches, record a follow-up while on watch, and leave |
| Someone who is invited | The traveler's name and email address | Accept or decline |
| Anyone else | Nothing, not even that the trip exists | Nothing |

1. Only the traveler and the friends she has chosen can see her itinerary.
2. Nobody becomes a friend on a trip unless its traveler invited them and they accepted. She can't be her own friend.
3. Only the traveler changes her trip or its check-ins, or ticks one off.
4. The unnoticed gap runs from a check-in's deadline to the first moment that anyone is on watch.
5. Moving a deadline never extends a friend's offered hours. Nobody but that friend can add to them.
6. Nobody can offer to have been watching in the past.
7. A friend who leaves or is removed no longer counts as watching.
8. Only a friend who is on watch records a follow-up, in their own name, and only on a check-in that was missed.
9. A follow-up is never changed, and only goes when the whole trip does.
10. A deadline is never set in the past. A tick has the time at which it was made, and is final once its deadline has passed.
11. A check-in can't be removed while its deadline is in the past.
12. Deleting a trip leaves none of its rows behind.
