# Lamma

Lamma, "the gathering", casts believable families for Ramadan commercials. It's a web app with its own server, written in Stet.

- **Actors** give the ages that they can play and their free days, and accept or decline their offers.
- **Directors** describe up to five adult parts and the age gaps between them. As they pencil actors in, the board shows only the candidates and the days with which the *whole* family can still be cast, and says why anyone else is ruled out. They then send the offers, and find a replacement if someone says no.

NOTES.md has the rules, and the questions that the brief left open.

## Starting it

    ADMIN_EMAIL=you@example.com ADMIN_PASSWORD=a-long-password stet run --watch

Open http://127.0.0.1:8081. Whoever joins is an actor, and the admin makes directors on the People screen. Admins can demote or disable each other. `stet run` prints mail instead of sending it, so look there for the code to join. It needs Node 22.15 or later.

    stet test --scripts    # the tests, and two runs of the built server, one of which needs Python 3
    stet prove             # the proofs
    stet accept            # records the saved types, after they change

## How sure the rules are

**Proved**
- Given who could take each part on a day, the search finds a family just when there is one that keeps the director's picks: a different actor for each part, with one playing age each that satisfies all the gaps together. The ages that it chooses for the offers are such ages too. That the search always ends isn't proved.
- Given the roster, someone could take a part on a day just when they're listed, that day is open for them, and their gender and an age that they can play suit the part.
- Given the ages that each part allows by itself, the range that the gaps leave it runs from the youngest that it can be to the oldest.
- No mutation changes someone else's profile, headshot or free days, and only its director or an admin changes a casting.
- Apart from the rules below, the only code that can look inside a saved casting does so for its director or an admin. The only code that can look inside an offer does so for its actor, or for someone who may open its casting.

**Checked on every change,** by rules that are written apart from the search, and that save nothing if they're broken
- Only a whole family is offered, at ages that fit, for a day on which everyone is free. Later edits to a brief, a profile or a calendar keep the offers that are out true.
- Nobody holds two parts on one day.
- An offer's terms never change. Only its actor answers it, only its director or an admin makes or withdraws it, and none of that happens after its day.

**Only tested**
- What goes into the search and what's made of its answers: reading the roster, leaving out days that are held and offers that were turned down, fixing the ages that are on offer, and listing the candidates and the days. For castings with no offers out, those lists are compared with trying every family.
- That actors can't tell who else was considered. Scenes are played with a rival and without one, and the replies that an actor gets are compared. Mail has tests of its own, and how long a reply takes isn't compared.
- Everything that the page shows, the mail, who can fetch a headshot, races, lost replies and crashes.

The slowest board that we've tried, with 300 actors who suit every part and are free on all of 62 days, took about a third of a second.

## Finding your way

| | |
|-|-|
| share/ | What both sides use: briefs, families, and the ages that fit (playing_ages.stet) |
| src/state.stet, offer_rules.stet, access.stet | What's saved, how it may change, and who may see it |
| src/pools.stet, matching.stet, narrowing.stet, lineup.stet | The search, from one part up to a whole casting |
| The rest of src/ | The queries and mutations for each screen. Their .tests files play them through the page |
| site/src/ | The screens |

The page uses Stet's look, data tables, tabs, dialogs, menus, toasts, uploads, avatars and icons. We left the range slider, because a playing age has to be exact to the year and is quicker typed. The calendars and the chart of ages are our own, since this copy of Stet has no such parts. The page is in English, and what people type may be in Arabic.

## Putting it online
Stet's pages are experimental, and `stet doc KNOWN.pages` lists their known bugs.

For a hosting service, run `stet release --verify --target x86_64-linux-gnu` and then `stet deploy docker`, which adds a Dockerfile and out/backup. Ship everything in out/, and give it these settings. `stet doc DEPLOY BACKUPS` has the rest.
- HOST=0.0.0.0 serves other machines, and PORT is 8080 by default. HOSTS lists the names that people call it by, separated by commas, such as notes.example.com or a router's nas.lan or nas.fritz.box. The server refuses any other, apart from an address or a local name such as localhost.
- STET_BEHIND_PROXY=https says that a proxy in front of it handles TLS. With no proxy, as on a local network, set it to `none`. Passwords and cookies then travel unencrypted.
- DATA is the folder that it saves in, which has to be on a disk that lasts. After the first start, set DATA_THERE=1, so that it won't start empty if that disk is missing. Back it up with `out/backup --from FOLDER --to NEW_FOLDER`, and never with cp.
- ADMIN_EMAIL and ADMIN_PASSWORD add an admin. Use an address that's yours, since its mail can reset the password. If no admin can sign in, a new address adds another.
- SMTP is the mail relay's HOST:PORT, and SMTP_LOGIN is user:password@HOST if it needs a login. MAIL_FROM is the sender's address, and SITE_URL is where a mail's links lead.
