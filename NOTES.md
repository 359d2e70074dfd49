# Notes

## Rules that must always hold

### Who may see and do what
- **A visitor** can join, sign in or reset a password, and sees nothing else. Whoever joins is an actor.
- **An actor** sees their own profile, headshot and free days, and nobody else can change those. They see their own offers, and they alone accept them, decline them and say whether they can move.
- **An actor learns nothing of any casting or any other actor:** not who was considered for their part, who plays the others, who was asked about a move, or what anyone answered. Being penciled in is never shown to them. One who has accepted is only told whether the whole shoot is confirmed.
- **A director** sees the roster, and sees and runs only their own castings. They can tell that an actor's day is taken, but not by which casting, unless it's theirs. They can invite actors, enable any, and disable those who hold no part, for today or later, in someone else's casting.
- **An admin** is a director who can also see and run anyone's casting, and give out roles. Only an admin or the casting's director makes, withdraws or moves an offer, even by disabling someone.

### Casting
1. A family has from one to five parts, and all of them are adults.
2. A family is offered only for a day on which all of its actors are free, and only if one playing age for each satisfies all the gaps together. That age is one that the actor can play and that the part asks for.
3. Nobody holds two parts on one day, whether in one family or in two, and no part is on offer to two actors.
4. The part, the day, the playing age and the fee of an offer never change. A move makes new offers.
5. Nothing is offered, answered, withdrawn or moved once its day has passed.
6. While an actor holds a part, they can't take back its day, or change their profile so that they couldn't play it. They decline or pull out first.
7. Nobody is offered a part for a day that they've turned it down for. They turn it down by declining, by pulling out after accepting, or by a no that still stands when the shoot moves to that day. Only a later move that carries them to that day in that part, on their own yes, lifts the refusals before it, and it does so for good.
8. Nobody who leaves the roster is left holding a part that's still to be shot.
9. The board never says that nobody completes the family when a change of picks would.
10. A shoot moves whole or not at all. Its offers are never out for two days, and a move leaves every part on offer, in a family that fits.
11. Nobody's acceptance is carried to another day unless they themselves said yes to that day.
12. Anyone who's asked about a move can say no. That ends none of their offers, and changes nobody's free days but their own, and no day but the one that they were asked about.
13. Once mail has got through, no actor who holds a part was last told that its shoot is confirmed when it isn't. Nor was any actor last told that a day still to come is held for them when it isn't, unless they gave up that part themselves.

## Other rules that a user would notice

### Days, briefs and profiles
- Days begin and end in Cairo. An offer that isn't answered by the end of its day shows as "Not answered". Once a shoot's day has passed, its casting can only be copied or deleted, and its actors keep their offers as a record, without the fee.
- Free days and shoots can be up to a year ahead. A casting's period is up to 62 days, and it has up to ten gaps. A brief is refused if no ages at all satisfy its gaps.
- Ages run from 18 to 99. An actor plays either women or men, and a part asks for either or for anyone.
- A brief or a profile that hasn't been saved is kept on that device for that account, even after signing out, until it's saved, canceled or discarded.
- A headshot is up to 3 MB, and directors get the file as it was sent, with any location that a camera saved in it. The profile screen warns of that.
- Calendars begin the week on Saturday. They mark Ramadan by calculation, which can be a day out, and that has no effect on casting.
- A word that's too long for its line is broken across lines, so nothing that people type makes a screen wider than a phone.

### The board and its offers
- Penciling someone in doesn't hold them, so a pick can stop fitting. The board then says so on its seat, and the move screen on its row. Where the ages of several picks clash, each of those is marked, and no other.
- The board says to change a pick if that's enough, with the same offers and chosen day. Only otherwise does it advise withdrawing an offer or moving the shoot.
- Candidates who leave the most days open are listed first, and "Fill the rest" picks the first for each open part in turn.
- The ages that are offered are halfway between the youngest that fit and the oldest, rounded down.
- An offer holds its actor's day even before it's answered. Withdrawing it frees the day, and leaves them penciled in.
- When one actor says no or leaves, the rest keep their offers, and the replacement has to fit their day and their playing ages. To change someone's age, the director withdraws their offer and makes another.
- A part is its row in the brief. So a refusal stays with a part that's renamed, and not with one that's removed and added again.
- While offers are out, the offered parts are fixed, the day changes only by a move, and the casting can't be deleted. The rest of the brief can change if the offered ages still fit, and the actors' answers stand.

### Moving a shoot
- While offers are out, "Move the shoot" lists the period's other days that haven't passed, with which of the cast are free, haven't marked it, or hold another part. Days with the most free come first, and then the earliest.
- The director can ask the cast about one of those days, and anyone who's offered a part meanwhile is asked too. A question holds no day and changes no offer. A casting has one open at most, its period has to keep that day, and its card on the Castings screen names it.
- A question ends when it's canceled, when the shoot moves, when either day has passed, or when no offer is out. An answer goes with its question or its offer, so a new question starts with none.
- Each actor answers yes or no, and may change that. Yes marks the day free, and is refused if they hold another part then. No takes the day off however it was marked, unless they hold a part then or have said yes to it in another open question. The question says so.
- Free days change each time that an answer is given or repeated, and not later, when a question or an offer ends. Marking the day on the calendar doesn't change a no.
- An actor is *coming* if their answer is yes, they still have the day marked free, and they hold no other part then.
- Each part with nobody coming needs a replacement, who completes the family with the other picks and with the ages of those coming fixed. These picks aren't saved, so leaving the screen drops them.
- The director moves the shoot while the question is open, after a review. If any answer, any offer's status or any replacement's age has changed since that, nothing is done.
- Each who's coming gets a new offer with the same part, age and fee, which is accepted if the old one was. The old one shows as "Moved". The other old offers are withdrawn, with nobody left penciled in, and the replacements get offers.

### Leaving the roster
- An actor who is disabled, or made a director or an admin, leaves the roster. That withdraws their offers for today or later, and leaves those parts with nobody penciled in. Putting them back brings no offer back, but they can be offered the same part again.
- When that would withdraw offers, the People screen asks first, and says how many. If the number has changed by the time they agree, nothing is done.
- Someone who is off the roster may still hold a part in data from an earlier release. The board points that out, though the casting's card doesn't. The offer lasts until it's withdrawn, whatever is done to the account, and they can't say yes to a move, so a move replaces them.
- Disabling a director withdraws none of their offers, and nobody is told.

### Mail
- An actor is mailed an offer, its withdrawal, a new title, client, place, call time or note, a question about a move, and the director's canceling of one.
- The cast and the director are mailed when a shoot is confirmed. When it stops being confirmed, each actor who still holds a part is mailed once, with no other actor, other part or cause named.
- At a move, those who are coming get "Your shoot has moved", in place of a withdrawal and an offer. It says whether the shoot is confirmed at the time that it's sent.
- The director is mailed when someone declines, pulls out or leaves the roster, and for each answer to a question that differs from that actor's last, however many there are.
- Someone who is disabled is mailed only of a withdrawal, that a day is no longer held, or that a shoot in which they still hold a part is no longer confirmed. A director's mail stops if they're made an actor.
- One person's mails never overtake each other, so one that the relay keeps putting off holds up the rest, until it's given up after three days. Mail that's held up is dropped if it's no longer true, as follows.

| Mail that's held up | What becomes of it |
|-|-|
| An offer, or new details | It's dropped once that offer has ended or moved. |
| A withdrawal | It's dropped if they've been offered any part in that casting for that day again. If they give that one up, they've given up the day themselves (rule 13). |
| Confirmed, or no longer confirmed | It's dropped once the opposite is so, or their own offer has ended or moved. A shoot that stops being confirmed twice meanwhile sends one mail. |
| A question, or its canceling | A question is dropped once it's over, and a canceling once that day is asked about again or the offer has ended. If the same one has happened twice meanwhile, only the later is sent. |
| "Your shoot has moved" | If the new offer has ended or moved, or its actor is disabled, they get "A day is no longer held" about the old day instead, unless they hold that day in this casting again. One that an earlier release queued is sent whole, and adds that the offer has ended. |
| An answer to a question, or a part that's open again | It's always sent, even if the question is over or the part has been filled. |
