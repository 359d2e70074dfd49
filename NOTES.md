# Notes

## Open questions about the spec
1. **Does an offer that hasn't been answered hold the actor's day?** We say yes, or two directors could both be told yes. So a slow actor stays out of other castings for that day until they answer or the offer is withdrawn.
2. **What happens to the rest of a family when one actor declines?** We keep their offers, with the day and the playing ages that they were offered, and the replacement has to fit those. To change someone's age, the director withdraws their offer and makes another.
3. **May an actor see who plays the other parts?** We say no. Someone who has seen the cast may later be offered one of those parts, and would then know who had it before.
4. **Do directors share castings?** We say no. Each sees their own, and admins see all of them.

## Rules that must always hold

### Who may see and do what
- **A visitor** can join, sign in or reset a password, and sees nothing else. Whoever joins is an actor.
- **An actor** sees and changes their own profile and free days, and sees and answers their own offers. They see no casting, and nothing about any other actor.
- **A director** sees the roster of actors, and runs their own castings. They can tell that an actor's day is taken, but not by which casting, unless it's theirs. They can invite actors and disable them.
- **An admin** is a director who can also run anyone's casting, and give out roles.

### What is never allowed
1. A family has from one to five parts, and all of them are adults.
2. A family is offered only if one playing age for each actor satisfies all the gaps together. That age is one that the actor can play and that the part asks for.
3. A family is offered only for a day on which all of its actors are free.
4. Nobody holds two parts on one day, whether in one family or in two.
5. Actors never see who else was considered for their part.
6. Only the actor can accept or decline an offer, and only the casting's director or an admin can make or withdraw one.
7. The part, the day, the playing age and the fee of an offer never change.
8. Nothing is offered, answered or withdrawn once its day has passed.
9. Only an actor can change their profile or their free days.
