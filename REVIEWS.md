# Reviews

Bugs 1 to 3 of the first review and 1 and 2 of the second have since been fixed. The other four are open, and the owner has kept the eleven points as built.

## 2027-01-09, at b78b58f

**Tried on the built server:** strangers, actors and other directors calling a casting's exports, invitations across ranks, odd picks, control characters in a title, 2,000 racing yeses and noes, a restart, 4,000 actors, and some 5,600 briefs on random and contrived rosters. **In scenes, some in Chromium:** midnight with tabs open, a relay that's down, a wrong clock, two people editing one brief, restored drafts, double clicks, changes under an open dialog, Arabic text and digits, repeated 3 MB headshots, phone widths and random clicking.

I found no leak, no double booking, no family that breaks its gaps, no lost data and no panic.

### Bugs, worst first
The casts are those of `shoot_on_the_ninth` (1, 3, 5 and 6) and `Agency` (2 and 4) in the tests. All days are in March 2027.

**1. The board says that nobody completes the family when someone does.**
- Input: the shoot is confirmed for the 9th. Dina withdraws Mona's offer, which leaves her penciled in. Mona takes the 9th off her calendar. Dina opens the board.
- Right: it tells her to change that pick. Nadia completes the family on the 9th, and an offer to her goes through.
- Got: "Nobody completes the family on Tue 9 Mar. Widen the brief, withdraw an offer to free its age, or move the shoot." That's false, and two of its three remedies disturb actors who have accepted. Mona's seat does say "Not free", but Nadia only shows once it's clicked.

**2. An old refusal comes back after the actor has said yes to that day.**
- Input: Dina offers the 8th, and Mona declines. Dina withdraws the rest and offers the 9th, and all three accept. She asks about the 8th, all say yes, and the shoot moves, so Mona has accepted the 8th. Dina then withdraws Mona's offer, which is how NOTES.md says to change her age.
- Right: Mona can be offered the part again. NOTES.md lifts a refusal if "the shoot moves to it and they're coming", and her last word on the 8th was yes.
- Got: her seat says "Turned it down for Mon 8 Mar", and she's ruled out for it. Nothing warns of that before the withdrawal, and nobody else can play Mother that day.

**3. On a phone, an actor can't read a location that's a long link.**
- Input: the location is `https://www.google.com/maps/place/Studio+Misr/@29.9876543,31.1456789,17z/data=!3m1!4b1!4m6!3m5!1s0x14584f`. Mona opens her offers at 360 px.
- Right: all of it shows, as a link in the notes does. No mail gives the location, so the card is the only place that she can get it.
- Got: the card cuts it off after `…/place/Studio+M`. On Dina's board it makes the page twice as wide as the screen.

**4. An offer is mailed after its day has passed.**
- Input: the relay is down when Dina sends offers at 11:00 on the 9th, for that day. It's back at 01:00 on the 10th, in Cairo.
- Right: no mail, since the offer can no longer be answered. NOTES.md says that held-up mail "is dropped if it's no longer true", and a question's is.
- Got: Mona is sent "You're offered the part of Mother in First iftar, on Tue 9 Mar 2027. You'd play 42. The fee is EGP 7,500."

**5. The board gives a false reason for ruling someone out.**
- Input: Omar takes the 8th off, so he and Samia share only the 9th. Mona pulls out. Dina withdraws the other offers, presses "Any day", and looks at Mother.
- Right: Mona is ruled out because she turned it down for the 9th.
- Got: "Leaves nobody for another part", though both other parts have someone penciled in who fits with her.

**6. "Withdraw all" is refused because of the director's own last step.**
- Input: on the board, Dina withdraws Samia's offer. She then presses "Withdraw all" and confirms, at once or 20 minutes later. Nobody else does anything.
- Right: the other two offers are withdrawn, since she has missed no change.
- Got: "That wasn't saved, because this has changed since you opened it", and both stay out. A second try works.

### For the owner to decide
- **A day that an actor said no to can stay on offer to everyone.** Omar holds Tarek's part on the 8th, says no to Dina's 8th, and then declines Tarek's. The 8th stays marked, and "Other days" lists him as free. NOTES.md says so, but it's what the last ticket set out to stop.
- **Nobody hears about a disabled director's shoots.** An admin is given no warning on disabling a director who has offers out. Those keep holding their actors' days, and when one declined, no mail went to anyone.
- **An actor can flood a director's inbox.** Every change between yes and no is mailed, with no limit. Two seconds of scripted answers sent 1,102 mails.
- **Any director can enable an actor whom an admin disabled.** NOTES.md only says that directors can invite and disable.
- **A clock that runs past a shoot and is put back,** as README.md warns. Samia was left holding a part aged 63 with a profile of 20 to 25. With the casting deleted meanwhile, Mona's shoot still showed as confirmed, and an admin who tried to disable her was told that "only an admin can disable them".
- **A slow search holds up everyone's changes,** if "Fill the rest" runs it, as README.md warns. My slowest board took 0.9 s on a random roster, and 6.8 s for triplets and twins among 78 actors of one age each.

## 2027-01-09, second review, at dbc90c4

The code is as it was above, so those bugs stand and aren't repeated.

**Tried on the built server:** upgrading the data and unsent mail of three earlier releases, a data file cut short, two servers on one folder, two admins demoting each other at once, invitations that meet joining or ADMIN_EMAIL, odd addresses, and a backlog of 5,000 mails. **In Chromium, against that server:** README.md's start command, joining and invitations, reshaping templates, odd fees and URLs, bad headshots, double taps, a slow or lost network, dark mode, Back after signing out, being demoted or disabled with a tab open, and a board of 4,000 actors while calendars change (under 2 s a pick). **In scenes:** mail that's held up across a move, or for days. I couldn't try `stet deploy docker` or out/backup, since this copy of Stet lacks their tool.

I found no leak, no double booking, no lost data and no panic.

### Bugs, worst first
The cast is that of `shoot_on_the_ninth` in the tests, and all days are in March 2027.

**1. An actor is never told that her confirmed day is off, if the shoot moves and her offer ends while mail is held up.**
- Input: Mona has been mailed that the shoot is confirmed for the 9th. Dina asks about the 8th, and all say yes. The relay goes down. Dina moves the shoot, and then withdraws the offers. The relay is back ten minutes later.
- Right: some mail tells Mona that the 9th is no longer held. NOTES.md only drops held-up mail "if it's no longer true", and that still is.
- Got: just "The offer of Mother in First iftar, on Mon 8 Mar 2027, has been withdrawn. It no longer holds that day." After "Could First iftar move…? Nothing has changed yet", that reads as if the move is off and the 9th stands, so she may turn up. It's the same if an admin disables her instead, and then she can't sign in to check.

**2. "Review the move" is disabled with no reason, when a late yes stops a replacement from fitting.**
- Input: the shoot is confirmed for the 9th, and Dina asks about the 10th. Omar says yes, Mona says no, and Samia hasn't answered. On the move screen, Dina pencils in Samia as Grandmother and Laila as Mother, and can review. Samia then says yes, which fixes her age at 63.
- Right: the screen says that Laila no longer fits. NOTES.md says that when a pick stops fitting "the board then says so", and this screen does for one who stops being free.
- Got: Mother still shows Laila, with no warning, under "Wait for a yes, or pick someone for each". Every part has someone, and the button is just gray. The reason is only inside Mother's closed "2 ruled out" list. Picking Nadia lets the move be reviewed.

**3. One pick that no longer suits its part gives every actor for another part a false reason.**
- Input: take `iftar` with no gaps at all. Dina pencils in Omar, who plays 18 to 22, as Son. She changes Son's ages to 25 to 35, and looks at Mother.
- Right: Laila, Mona and Nadia are ruled out because of the pick for Son. README.md says that the board "says why anyone else is ruled out".
- Got: "No playing age fits the gaps" for all three, in a brief that has no gaps. Omar's own seat does say "Doesn't suit this part".

### For the owner to decide
- **After three days without a relay, a withdrawal is never mailed.** NOTES.md says that mail is given up then. With the relay back after 70 hours Mona was told, and after 73 she wasn't, so her last mail still said "confirmed". No screen tells the director.
- **A refusal follows the brief's row, and not the part that the actor saw.** Mona declines Mother, and is promised that she "won't be offered this part for it a second time". With that row removed and added again, she was offered Mother on the same day for the same fee. With the row renamed to Aunt, for EGP 20,000, she was ruled out as having turned it down.
- **A shoot can't move once its old day ends, even if everyone has said yes.** All three agreed to go from the 9th to the 10th. At 01:00 on the 10th, Dina could only copy or delete the casting, and Mona's screen said "Nothing is waiting for you". NOTES.md says so, but it's what would follow a shoot that's called off on the day.
- **An actor's record loses its fee the day after the shoot.** It then shows only the part, the title, the day and "Accepted", just when she may want to check her pay.
- **A card says "Confirmed" for a shoot whose actor an earlier release disabled.** NOTES.md keeps such offers, and the board does point him out, but the Castings screen gives no sign.
