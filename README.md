# Lamma

Lamma, "the gathering", casts believable families for Ramadan commercials. It's a web app with its own server, written in Stet.

- **Actors** give the ages that they can play and their free days, and accept or decline their offers.
- **Directors** describe up to five adult parts and the age gaps between them. As they pencil actors in, the board shows only the candidates and the days with which the *whole* family can still be cast, and says why anyone else is ruled out. They then send the offers, and find a replacement if someone says no. To move a shoot, they ask its cast about another day, and move it with those who are coming.

NOTES.md has the rules.

## Starting it

    ADMIN_EMAIL=you@example.com ADMIN_PASSWORD=a-long-password stet run --watch

Open http://127.0.0.1:8081. Whoever joins is an actor, and the admin makes directors on the People screen. Admins can demote or disable each other. `stet run` prints mail instead of sending it, so look there for the code to join. It needs Node 22.15 or later.

    stet test --scripts    # the tests, and three runs of the built server, two of which need Python 3
    slow/huge_roster.py    # after `stet build`: a board and a move for 4,000 actors, which takes a minute to set up
    stet prove             # the proofs
    stet accept            # records the saved types, after they change

## How sure the rules are

**Proved of every change,** whichever mutation makes it, including any that's added later (src/promises.stet and `State.rules`)
- Offers are only made so that every part of the family is then on offer, for one day in the period that hasn't passed. Each part has a different actor, who is free that day, at an age that suits them, the part and all the gaps together.
- Nobody is offered a part while they're off the roster.
- Nobody is offered a part that they've turned down for that day, unless the shoot moves there, or has since, with them *coming* in that part. That means that they've said yes to the day, have it marked free, and hold no other part then.
- Nobody holds two parts on one day, and no part is on offer to two actors.
- Until the day has passed, no edit to a casting, a profile or a calendar leaves an offer that's out at odds with its actor, its part, its day or the gaps, and its casting can't be deleted.
- An offer is never removed, and its part, day, playing age and fee never change. Its place, call time and other details can.
- Only its actor answers an offer, and only its casting's director or an admin makes, withdraws or moves it, even by disabling someone. None of that happens after its day.
- Only an actor says yes or no to moving their own offer. An offer only becomes accepted by its actor's own doing, or because they had accepted the same part, age and fee and had said yes to its day.
- A casting's offers are never out for two days. A move ends all of the old ones and leaves every part on offer, in a family that fits. An offer only shows as "Moved" if its actor was coming and has a new one like it. Nobody who said no gets that part in the move.
- Someone who is taken off the roster is left holding no part for today or later.
- Nobody changes someone else's profile, headshot or free days, and only its director or an admin changes a casting.

**Proved of marking days** (`free_days.set`)
- Only the days that the actor names change, whatever the server's clock says.

**Proved of a move** (`moving.move` and `answering.answer_question`)
- A yes or a no is saved for the day that the actor saw. It ends no offer, and changes no other day and nobody else's free days.
- A yes marks that day free. A no takes it off, unless they hold a part then or have said yes to it in another open question, and then it stays as it was.
- Anyone who's asked can say no, if they saw the question and the shoot's details as they stand. That the no also gets past the checks on every change, below, is only tested.
- The shoot moves to the day that the director reviewed. Everyone who is coming keeps their part, age, fee and acceptance, the other offers are withdrawn, and each no is saved as turning that part down for that day.

**Proved of the board,** from the saved rows to the server's reply (src/families.stet and `board.get`)
- Its possible days are just those on which a whole family can be cast that keeps the picks. Its candidates for a part, and each one's days, are just those with which that's still so. That allows for the chosen day, days that other castings hold, refusals that no move has lifted, and the actors and ages that are on offer.
- It proposes offers once a possible day is chosen and each open part has someone penciled in. Any offers that it proposes keep the picks and complete the family, and sending saves the ones that the director saw.
- It reports that other picks are needed just when the picks make no family and others would, with the same offers and chosen day.
- The search for a day's family always ends. How soon isn't proved.
- Given each part's own range of ages, the gaps narrow it to just the youngest and the oldest that fit. That the board starts from the right ranges is only tested.
- The board's words aren't proved: neither its advice on what to do next, nor its warnings on picks, nor its reasons for ruling someone out.

**Proved of what actors can see** (src/privacy.stet and src/main.stet)
- What an actor's screens are sent depends only on their own name, profile, headshot, free days and offers, on those offers' directors' names, and on whether a shoot that they've accepted is confirmed. So it doesn't depend on who else was penciled in, offered the part or asked about a move, or on what anyone else replied.
- Nothing more decides whether they can answer an offer or a question, save their profile or mark days, apart from the checks on every change, below.
- A saved casting is only opened for its director or an admin, and an offer only for them or its actor. The checks on every change can open both.

**Where the proofs stop**
- What's proved about offers and the board holds for a store that began empty, that only this code has changed, and whose date has never gone back. So it isn't proved of rows that an earlier release saved.
- If the clock runs past a shoot and is then put back, an actor who changed their profile meanwhile may be left holding a part that it doesn't suit. If its casting was deleted meanwhile, its actors can't be taken off the roster until its day has passed.
- The proofs take it that sign-in found the right user and role, that `cairo.today` is right, and that Stet's store works as it says. They say nothing of a call that panics or runs out of time, which saves nothing.
- Code that refused every request would pass, apart from the line about saying no. That valid requests are accepted is only tested.
- To the proofs, "off the roster" means being on a saved list. That this list has just the directors, the admins and those who are disabled is only tested.
- The privacy proof covers only the calls that privacy.stet lists. It leaves out the People screen's list, mail and timing. Any code can find out from the indexes who has an offer in a casting, without opening one, so that mail names no rival is only tested.
- The privacy proof doesn't cover what gets into an offer, whether a director writes it or the code that copies the brief does. The age that's offered depends on the rest of the cast.

**Also checked on every change,** by rules that are written apart from the search and the mutations, and that save nothing if they're broken (src/offer_rules.stet and `State.invariants`)
- Whole families, one part a day, offers staying true, who may move an offer on or reply to its question, and that an acceptance is only carried with a yes. These don't depend on where the rows came from, or on the clock.
- Only a director sets someone else's name, or takes them off the roster. That isn't proved.
- A casting has one open question at most, about a day in its period. That isn't proved either.

**Only tested**
- Which picks and days are accepted, the counts of candidates, and whether a shoot is confirmed. Made-up agencies with two castings of up to five parts are played through the server, with refusals, withdrawals, replacements and moves, and compared with trying every family (src/families.tests).
- That the page says to change a pick when that's enough, and only says that nobody completes the family when that's so. Its words are compared with trying every family too.
- The candidates for a move. They come from the proved board, which is run on a copy of the rows in which those who are coming have been moved already, but no claim ties that to the reply.
- That whenever each part has someone and a move can't be reviewed, the picks at fault say why.
- The list of other days, who is asked, when a question ends, and that a move is refused if an answer has changed since its review.
- That an offer has its brief's title, client, place, call time and notes and nothing else, and that it follows a change to them.
- The order of the candidates, the reasons for ruling someone out, and the ranges of ages on the board.
- That disabling or promoting an actor takes them off the roster, leaves their parts with nobody penciled in, and lets the rest of the cast keep their offers.
- That no other route and no mail tells an actor who else was considered. Scenes are played with a rival and without one, before her and after her, and her replies and mail are compared. The same is done for a director who shouldn't know which casting has taken a day.
- That an actor's last mail agrees with their offer, and that a director isn't told of a confirmation after a pull-out has undone it, even if the relay was down or slow.
- That the cast is told just once when a shoot stops being confirmed, and that their last mail says it's confirmed only if it is. Every run of three changes is played, with the relay up and with it down.
- That after any three turns with moves among them, the cast's last mail has the right day and says whether it's confirmed.
- That once mail has got through, each actor has been told that they hold just the day that they do, apart from one that they gave up themselves. Runs of moves, offers, withdrawals and disablings are drawn at random, with the relay down, slow or refusing.
- That an actor's mail doesn't depend on another's reply to a question. After a move, they can tell that the shoot is no longer confirmed, but not who isn't coming or why.
- That one person's mails arrive in order, whether the relay is slow, down or refusing them.
- That a long link as a location can all be read at 360 px, and that the actor's and the director's main screens are no wider than that with very long words in their texts and names. Those tests run in Chromium (src/phones.tests).
- Everything that the page shows, the rest of the mail, who can fetch a headshot, races, lost replies and crashes.

A board for 4,000 actors who suit every part and are free on all of 62 days takes about 0.4 s, and the time goes with the roster's size. It's slower when few actors can play each age, since the parts then compete for them. Of some 20,000 briefs for twins and the like on random rosters, the slowest took just over a second. With triplets, on a roster that was made up to defeat the search, it has taken 20 s. A request is stopped at 30 s, and while "Fill the rest" is searching, everyone else's changes wait. test/large_roster.py runs easy and hard briefs. Each look at a move's candidates costs about one such board.

## Finding your way

| | |
|-|-|
| share/ | What both sides use: briefs, families, and the ages that fit (playing_ages.stet) |
| src/state.stet, offer_rules.stet, access.stet | What's saved, how it may change, and who may see it |
| src/pools.stet, matching.stet, narrowing.stet, lineup.stet | The search, from one part up to a whole casting |
| src/questions.stet, moving.stet | Asking about another day, and moving to it |
| src/promises.stet, families.stet, privacy.stet | What's proved, in terms of the saved rows. The lemmas are in src/proofs/ |
| The rest of src/ | The queries and mutations for each screen. Their .tests files play them through the page |
| site/src/ | The screens |

The page uses Stet's look, data tables, tabs, dialogs, menus, toasts, drafts, uploads, avatars and icons. We left the range slider, because a playing age has to be exact to the year and is quicker typed. A move's days and answers are plain lists and not data tables, since their order is fixed and there's nothing to sort or filter. The calendars and the chart of ages are our own, since this copy of Stet has no such parts. The page is in English, and what people type may be in Arabic.

## Putting it online
Stet's pages are experimental, and `stet doc KNOWN.pages` lists their known bugs.

For a hosting service, run `stet release --verify --target x86_64-linux-gnu` and then `stet deploy docker`, which adds a Dockerfile and out/backup. Ship everything in out/, and give it these settings. `stet doc DEPLOY BACKUPS` has the rest.
- HOST=0.0.0.0 serves other machines, and PORT is 8080 by default. HOSTS lists the names that people call it by, separated by commas, such as notes.example.com or a router's nas.lan or nas.fritz.box. The server refuses any other, apart from an address or a local name such as localhost.
- STET_BEHIND_PROXY=https says that a proxy in front of it handles TLS. With no proxy, as on a local network, set it to `none`. Passwords and cookies then travel unencrypted.
- DATA is the folder that it saves in, which has to be on a disk that lasts. After the first start, set DATA_THERE=1, so that it won't start empty if that disk is missing. Back it up with `out/backup --from FOLDER --to NEW_FOLDER`, and never with cp.
- ADMIN_EMAIL and ADMIN_PASSWORD add an admin. Use an address that's yours, since its mail can reset the password. If no admin can sign in, a new address adds another.
- SMTP is the mail relay's HOST:PORT, and SMTP_LOGIN is user:password@HOST if it needs a login. MAIL_FROM is the sender's address, and SITE_URL is where a mail's links lead.
