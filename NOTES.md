# Notes

## Open questions about the spec
There are none.

## Rules that must always hold

### Who may see and do what
- **A visitor** can join, sign in or reset a password, and sees nothing else. Whoever joins is an actor.
- **An actor** sees and changes their own profile, headshot and free days, and sees and answers their own offers, and any question about moving them. They see no casting, and nothing about any other actor, not even who plays the other parts. One who has accepted is only told whether the whole shoot is confirmed. Being penciled in is never shown to them.
- **A director** sees the roster of actors, and sees and runs only their own castings. They can tell that an actor's day is taken, but not by which casting, unless it's theirs. They can invite actors, and disable any who hold no part, for today or later, in someone else's casting.
- **An admin** is a director who can also see and run anyone's casting, and give out roles.

### What is never allowed
1. A family has from one to five parts, and all of them are adults.
2. A family is offered only if one playing age for each actor satisfies all the gaps together. That age is one that the actor can play and that the part asks for.
3. A family is offered only for a day on which all of its actors are free.
4. Nobody holds two parts on one day, whether in one family or in two, and no part is on offer to two actors.
5. Actors never see who else was considered for their part.
6. Only the actor can accept or decline an offer, or say whether it can move. Only the casting's director or an admin can make, withdraw or move one, even by disabling someone.
7. The part, the day, the playing age and the fee of an offer never change. A move makes new offers.
8. Nothing is offered, answered, withdrawn or moved once its day has passed.
9. Only an actor can change their profile, their headshot or their free days.
10. While an actor holds a part, they can't take back its day, or change their profile so that they couldn't play it. They decline or pull out first.
11. Once mail has got through, no actor who holds a part was last told that its shoot is confirmed, when it isn't.
12. Nobody who leaves the roster is left holding a part that's still to be shot.
13. Nobody's acceptance is carried to another day unless they themselves said yes to that day.
14. A shoot moves whole or not at all. Its offers are never out for two days, and a move leaves every part on offer, in a family that fits.
15. No actor learns who else was asked about a move, or sees anyone else's answer.
16. A no to a move changes nobody's free days but that actor's own, and no day but the one that they were asked about.
17. Anyone who's asked about a move can say no, and that ends none of their offers.
18. Once mail has got through, no actor was last told that a day still to come is held for them when it isn't, unless they gave up that part themselves.
19. The board never says that nobody completes the family when a change of picks would.
20. Nobody is offered a part for a day that they've turned it down for, unless a move has since carried them to that day, on their own yes.

## Other rules that a user would notice
- Days begin and end in Cairo. An offer can be made or answered until the end of its day, and one that never was answered then shows as "Not answered".
- Ages run from 18 to 99. An actor plays either women or men, and a part asks for either or for anyone.
- Free days and shoots can be up to a year ahead. A casting's period is up to 62 days, and it has up to ten gaps.
- A brief is refused if no ages at all satisfy its gaps.
- Penciling someone in doesn't hold them, so a pick can stop fitting. The board then says so on its seat, and the move screen on its row. Where the ages of several picks clash, each of those is marked, and no other.
- If the picks make no family, but other picks would with the same offers and chosen day, the board says to change a pick. It only advises withdrawing an offer or moving the shoot when no picks would do.
- Candidates who leave the most days open are listed first, and "Fill the rest" picks the first for each open part in turn.
- The ages that are offered are halfway between the youngest that fit and the oldest, rounded down.
- An offer that hasn't been answered holds its actor's day, so they stay out of other castings for that day until they decline or it's withdrawn.
- When one actor says no or leaves, the rest of the family keep their offers, with their day and their playing ages, and the replacement has to fit those. To change someone's age, the director withdraws their offer and makes another.
- An actor who has accepted can still pull out. Someone who declines or pulls out has turned that part down for that day (rule 20).
- Withdrawing an offer frees the actor's day, and leaves them penciled in.
- While offers are out, the offered parts are fixed, the day changes only by a move, and the casting can't be deleted. The rest of the brief can change if the offered ages still fit. A new title, client, place, call time or note is mailed to the actors, whose answers stand.
- Once a shoot's day has passed, its casting can only be copied or deleted. Its actors keep their offers as a record.
- Actors are mailed when they get an offer, when it's withdrawn and when the shoot is confirmed. The director is mailed when someone says no, and when everyone has accepted.
- When a shoot stops being confirmed, each actor who still holds a part in it is mailed once. That names no other actor, no other part and no cause. If it's held up, it's dropped once the shoot is confirmed again or their own offer has ended or moved.
- A held-up withdrawal is dropped if its actor has been offered any part in that casting for that day again. If they give that one up, they've given up the day themselves (rule 18).
- One person's mails never overtake each other. So one that the relay keeps putting off holds up their later ones, until it's given up after three days.
- Mail that's held up is dropped if it's no longer true, such as news of an offer that has since been withdrawn. News that someone said no or left the roster is always sent, even if they've been replaced.
- An actor who is disabled, or made a director or an admin, leaves the roster. That withdraws their waiting and accepted offers for today or later, and leaves those parts open with nobody penciled in. Each casting's director is mailed that they've left.
- When that would withdraw offers, the People screen asks first, and says how many. If the number has changed by the time they agree, nothing is done.
- Putting someone back on the roster brings no offer back, but they can be offered the same part again.
- Offers that an earlier release left with people who are off the roster stay until they're withdrawn, whatever else is done to those accounts. The board points them out.
- Someone who is disabled is mailed only of a withdrawal, that a day is no longer held, or that a shoot in which they still hold a part is no longer confirmed.
- A brief or a profile that hasn't been saved is kept on that device for that account, even after signing out, until it's saved, canceled or discarded.
- A headshot is up to 3 MB, and directors get the file as it was sent, with any location that a camera saved in it. The profile screen warns of that.
- A word that's too long for its line, such as a link in a location, is broken across lines. Nothing that people type makes a screen wider than a phone.
- Calendars begin the week on Saturday. They mark Ramadan by calculation, which can be a day out, and that has no effect on casting.

### Moving a shoot
- While offers are out and their day hasn't passed, "Move the shoot" lists the period's other days that haven't passed, with which of the cast are free, haven't marked it, or hold another part. Days with the most free come first, and then the earliest.
- The director can ask the cast about one of those days. They're mailed, and so is anyone who's offered a part while the question is open. Someone whose offer ends is no longer asked, and their answer goes.
- Each answers yes or no, and may change that. Yes marks the day free, and is refused if they hold another part then.
- No takes the day off their free days, however it was marked, and the question says so. The day stays marked if they've said yes to it in another question that's still open, or if they hold a part then (rules 10 and 17).
- Free days only change as an answer is given, and again each time that it's repeated. So a day isn't put back or taken off later, when a question or an offer ends. Marking it on the calendar doesn't change a no.
- The director is mailed each answer, even if that's held up until the question is over. Giving the same answer again sends no mail.
- A question holds no day and changes no offer. A casting has one open at most, and its period has to keep that day. Its card on the Castings screen names that day while it's open.
- Someone whom an earlier release left holding a part while off the roster can't say yes, so a move replaces them.
- A question's mail is dropped if it's held up until the question is over, and a cancellation's if the same day has been asked about again.
- The cast is mailed if the director cancels the question. It also ends, with no such mail, when the shoot moves, when either day has passed, or when no offer is out. A new one starts with no answers.
- An actor is coming if their answer is yes, they still have the day marked free, and they hold no other part then.
- The director can move the shoot while the question is open, after a review. If any answer, any offer's status or any replacement's age has changed since that, nothing is done.
- Each part with nobody coming needs a replacement, who completes the family with the other picks and with the ages of those coming fixed. These picks aren't saved, so leaving the screen drops them.
- A no that stands at the move counts as declining that part for that day. A no to a question that ends in any other way declines nothing.
- A move lifts for good the earlier refusals of each who's coming, for that part and that day, even a move that an earlier release saved. A later refusal counts as usual, and a yes that carries nobody lifts nothing.
- Each who's coming gets a new offer with the same part, age and fee, which is accepted if the old one was. The old one shows as "Moved". The other old offers are withdrawn, with nobody left penciled in, and the replacements get offers.
- Those who are coming are mailed "Your shoot has moved", in place of a withdrawal and an offer. It says whether the shoot is confirmed at the time that it's sent, since held-up mail about the old offer is dropped.
- If that mail is held up until the new offer has ended or moved again, or its actor is disabled, they're mailed "A day is no longer held" in its place, about the old day. That's dropped only if they hold that day in this casting again. One that an earlier release queued is sent whole, and adds that the offer has ended.
