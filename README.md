# Lamma

Lamma, "the gathering", helps an Egyptian agency to cast believable families for Ramadan commercials. It's a web app with its own server, written in Stet.

Actors give the ages that they can play and the days on which they're free. A director describes up to five adult parts and the age gaps between them. As the director pencils actors in, the board shows only the candidates and the days with which the *whole* family can still be cast. The director then sends the offers, and the shoot is confirmed once every actor has accepted. NOTES.md has the detailed rules.

## Casting a family

This example casts a mother and two daughters. You need Stet, and Node 22.15 or later. Start the server from this folder, and open http://127.0.0.1:8081.

    ADMIN_EMAIL=you@example.com ADMIN_PASSWORD=a-long-password stet run --watch

The server prints mail in that terminal instead of sending it, and saves its data in data/.

**First, three actors join.** Take these steps for each of them.

| Name | Email | Youngest age | Oldest age |
|-|-|-|-|
| Mona | mona@example.com | 50 | 55 |
| Laila | laila@example.com | 26 | 30 |
| Nadia | nadia@example.com | 20 | 24 |

1. Press "Create an account". Enter her email, her name and the password `a-long-password`, and press "Join".
2. Copy the code from the mail in the terminal into "Code", and press "Join" again.
3. Open "Profile", choose "Woman", enter her youngest and oldest ages, and press "Save profile".
4. Open "Free days", and press "All" on each of the first two months. Then press "Sign out".

**Then the director casts them.** The admin can do a director's job, and can make other directors on the People screen.

5. Sign in as you@example.com with `a-long-password`, and press "New casting".
6. Enter the title "First iftar", press "A mother and two daughters", and press "Start casting". The form has already chosen the three weeks from tomorrow.
7. Press "Pencil in" on Mona's card, and then "Fill the rest". The board casts Laila as the elder daughter and Nadia as the younger.
8. Under "Shooting day", press any of the highlighted days.
9. Press "Review offers", which shows Mona playing 52, Laila 28 and Nadia 22. Press "Send 3 offers", and sign out.

**Last, the actors answer.**

10. Sign in as each actor in turn, and press "Accept" on her offer. When the third has, her offer says "The shoot is confirmed.", and the three of them and the director are mailed.

If an actor declines, her part opens again, and the board lists those who could replace her. To change the day, the director presses "Move the shoot", asks the cast about another day, and moves it with those who are coming.

## Known faults

- An offer's mail that's held up is still sent after the shoot's day has passed.
- An actor who has turned a part down for the only day that the others share can be ruled out with "Leaves nobody for another part", which is the wrong reason.
- When one pick no longer suits its part, the actors for the other parts are ruled out with "No playing age fits the gaps", even if the brief has no gaps.
- Once the director has withdrawn one offer, "Withdraw all" is refused as if someone else had changed something, though a second try works.
- After a move with a replacement, the cast is mailed that the shoot "is no longer confirmed for" the new day, for which it never was.

## Finding your way

| Where | What's there |
|-|-|
| share/ | What both sides use: briefs, families, and the ages that fit (playing_ages.stet) |
| src/state.stet, offer.stet, offer_rules.stet, access.stet | What's saved, how it may change, and who may see it |
| src/pools.stet, matching.stet, narrowing.stet, lineup.stet | The search, from one part up to a whole casting |
| src/board.stet, obstacles.stet | The board, with its warnings and its reasons for ruling someone out |
| src/questions.stet, moving.stet | Asking about another day, and moving to it |
| src/notices.stet, late_mail.stet, outbox.stet | What each mail says, what becomes of a late one, and how they're sent in order |
| src/promises.stet, families.stet, privacy.stet | What's proved, in terms of the saved rows. The lemmas are in src/proofs/ |
| The rest of src/ | The queries and mutations for each screen. Their .tests files play them through the page |
| src/helpers/ | What the tests share: sample briefs, users, `Agency`, the scenes' starting points, and mail |
| site/src/ | The screens. The board's advice is in next_step.stet |

These commands check the program.

    stet test --scripts    # the tests, and three runs of the built server, two of which need Python 3
    stet prove             # the proofs
    slow/huge_roster.py    # after `stet build`: a board and a move for 4,000 actors, which takes a minute to set up
    stet accept            # records the saved types, after they change

The page uses Stet's look, data tables, tabs, dialogs, menus, toasts, drafts, uploads, avatars and icons. We left the range slider, because a playing age has to be exact to the year and is quicker typed. A move's days and answers are plain lists and not data tables, since their order is fixed and there's nothing to sort or filter. The calendars and the chart of ages are our own, since this copy of Stet has no such parts. The page is in English, and what people type may be in Arabic.

## What's proved, and what's only tested

**These rules are proved,** and the first three hold for every change, including any that's added later.
- Offers are only made for a whole family, on a day that hasn't passed. Its actors are on the roster and free that day, and their ages suit them, their parts and all the gaps together. No later edit spoils that fit before the shoot. Nobody holds two parts on one day, no part is on offer twice, and nobody who leaves the roster keeps a part that's still to be shot.
- An offer's part, day, age and fee never change. Only its actor answers it, and only its director or an admin makes, withdraws or moves it. Nobody is offered a part for a day that they've turned it down for, unless a move carries them there on their own yes, or has since. Nobody changes another's profile or free days.
- A shoot moves whole or not at all, and an acceptance only moves with its actor's yes to that day.
- Those who are coming keep their part, age, fee and acceptance in a move. An answer about a move ends no offer, and changes no free day but that actor's own on that date.
- The board's possible days and candidates are just those with which the family can be completed. The offers that it proposes complete the family, and sending saves the ones that the director saw.
- What an actor's screens are sent depends only on their own rows, their directors' names, and whether a shoot that they've accepted is confirmed. A saved casting is only opened for its director, an admin, or the checks on every change.

**The proofs have limits.**
- They hold for a store that began empty, that only this code has changed, and whose date has never gone back. So they don't cover rows that an earlier release saved. If the clock runs past a shoot and is put back, an actor may be left holding a part that they no longer suit, or one in a deleted casting, which keeps them on the roster until its day has passed.
- They take it that sign-in finds the right user and role, that the date in Cairo is right, and that Stet's store works as it says. They say nothing of a call that panics or runs out of time, which saves nothing. The search is proved to end, but not how soon.
- Code that refused every request would pass nearly all of them. The exception is that anyone who's asked about a move can say no, though that the no then gets past the checks on every change is only tested.
- To them, "off the roster" means being on a saved list. That it has just the directors, the admins and those who are disabled is only tested.
- The privacy proof covers only the calls that src/privacy.stet lists, so it leaves out mail, timing and the People screen's list. Nor does it cover what gets into an offer, and the age that's offered does depend on the rest of the cast.

**Some rules are checked on every change,** by code that's written apart from the search and that saves nothing if one is broken (src/offer_rules.stet and src/state.stet). Those checks repeat the main rules about offers, wherever the rows came from. They also make sure of two that aren't proved: a casting has one open question at most, about a day in its period, and only a director renames someone else or takes them off the roster.

**The rest is only tested.** That includes all of the mail, and all that the page shows, such as the board's advice, warnings, reasons, counts, order and ranges of ages. It also includes whether valid requests are accepted, whether a shoot is confirmed, the candidates for a move, and when a question ends. Made-up agencies are played through the server and compared with trying every family. Other scenes hold up the mail, look for leaks, race requests, crash the server, lay screens out at a phone's width, and follow the example above on awkward dates.

## Speed

A board for 4,000 actors who suit every part and are free on all of 62 days takes about 0.4 s, and the time goes with the roster's size. It's slower when few actors can play each age, since the parts then compete for them. Of some 20,000 briefs for twins and the like on random rosters, the slowest took just over a second. With triplets, on a roster that was made up to defeat the search, it has taken 20 s. A request is stopped at 30 s, and while "Fill the rest" is searching, everyone else's changes wait. test/large_roster.py runs easy and hard briefs. Each look at a move's candidates costs about one such board.

## Putting it online
Stet's pages are experimental, and `stet doc KNOWN.pages` lists their known bugs.

For a hosting service, run `stet release --verify --target x86_64-linux-gnu` and then `stet deploy docker`, which adds a Dockerfile and out/backup. Ship everything in out/, and give it these settings. `stet doc DEPLOY BACKUPS` has the rest.
- HOST=0.0.0.0 serves other machines, and PORT is 8080 by default. HOSTS lists the names that people call it by, separated by commas, such as notes.example.com or a router's nas.lan or nas.fritz.box. The server refuses any other, apart from an address or a local name such as localhost.
- STET_BEHIND_PROXY=https says that a proxy in front of it handles TLS. With no proxy, as on a local network, set it to `none`. Passwords and cookies then travel unencrypted.
- DATA is the folder that it saves in, which has to be on a disk that lasts. After the first start, set DATA_THERE=1, so that it won't start empty if that disk is missing. Back it up with `out/backup --from FOLDER --to NEW_FOLDER`, and never with cp.
- ADMIN_EMAIL and ADMIN_PASSWORD add an admin. Use an address that's yours, since its mail can reset the password. If no admin can sign in, a new address adds another.
- SMTP is the mail relay's HOST:PORT, and SMTP_LOGIN is user:password@HOST if it needs a login. MAIL_FROM is the sender's address, and SITE_URL is where a mail's links lead.
