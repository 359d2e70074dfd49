# Reviews

## 2027-01-09, at b78b58f

**Tried on the built server:** strangers, actors and other directors calling a casting's exports, invitations across ranks, odd picks, control characters in a title, 2,000 racing yeses and noes, a restart, 4,000 actors, and some 5,600 briefs on random and contrived rosters. **In scenes, some in Chromium:** midnight with tabs open, a relay that's down, a wrong clock, two people editing one brief, restored drafts, double clicks, changes under an open dialog, Arabic text and digits, repeated 3 MB headshots, phone widths and random clicking.

I found no leak, no double booking, no family that breaks its gaps, no lost data and no panic.

### Bugs, worst first
The casts are those of `shoot_on_the_ninth` (1, 3, 5 and 6) and `Agency` (2 and 4) in the tests. All days are in March 2027.

**1. The board says that nobody completes the family when someone does.**
- Input: the shoot is confirmed for the 9th. Dina withdraws Mona's offer, which leaves her penciled in. Mona takes the 9th off her calendar. Dina opens the board.
- Right: it tells her to change that pick. Nadia completes the family on the 9th, and an offer to her goes through.
- Got: "Nobody completes the family on Tue 9 Mar. Widen the brief, withdraw an offer to free its age, or move the shoot." That's false, and two of its three remedies disturb actors who have accepted. Mona's seat does say "Not free", but Nadia only shows once it's clicked.

**2. An old refusal comes back after the actor has said yes to that day.**
- Input: Dina offers the 8th, and Mona declines. Dina withdraws the rest and offers the 9th, and all three accept. She asks about the 8th, all say yes, and the shoot moves, so Mona has accepted the 8th. Dina then withdraws Mona's offer, which is how NOTES.md says to change her age.
- Right: Mona can be offered the part again. NOTES.md lifts a refusal if "the shoot moves to it and they're coming", and her last word on the 8th was yes.
- Got: her seat says "Turned it down for Mon 8 Mar", and she's ruled out for it. Nothing warns of that before the withdrawal, and nobody else can play Mother that day.

**3. On a phone, an actor can't read a location that's a long link.**
- Input: the location is `https://www.google.com/maps/place/Studio+Misr/@29.9876543,31.1456789,17z/data=!3m1!4b1!4m6!3m5!1s0x14584f`. Mona opens her offers at 360 px.
- Right: all of it shows, as a link in the notes does. No mail gives the location, so the card is the only place that she can get it.
- Got: the card cuts it off after `…/place/Studio+M`. On Dina's board it makes the page twice as wide as the screen.

**4. An offer is mailed after its day has passed.**
- Input: the relay is down when Dina sends offers at 11:00 on the 9th, for that day. It's back at 01:00 on the 10th, in Cairo.
- Right: no mail, since the offer can no longer be answered. NOTES.md says that held-up mail "is dropped if it's no longer true", and a question's is.
- Got: Mona is sent "You're offered the part of Mother in First iftar, on Tue 9 Mar 2027. You'd play 42. The fee is EGP 7,500."

**5. The board gives a false reason for ruling someone out.**
- Input: Omar takes the 8th off, so he and Samia share only the 9th. Mona pulls out. Dina withdraws the other offers, presses "Any day", and looks at Mother.
- Right: Mona is ruled out because she turned it down for the 9th.
- Got: "Leaves nobody for another part", though both other parts have someone penciled in who fits with her.

**6. "Withdraw all" is refused because of the director's own last step.**
- Input: on the board, Dina withdraws Samia's offer. She then presses "Withdraw all" and confirms, at once or 20 minutes later. Nobody else does anything.
- Right: the other two offers are withdrawn, since she has missed no change.
- Got: "That wasn't saved, because this has changed since you opened it", and both stay out. A second try works.

### For the owner to decide
- **A day that an actor said no to can stay on offer to everyone.** Omar holds Tarek's part on the 8th, says no to Dina's 8th, and then declines Tarek's. The 8th stays marked, and "Other days" lists him as free. NOTES.md says so, but it's what the last ticket set out to stop.
- **Nobody hears about a disabled director's shoots.** An admin is given no warning on disabling a director who has offers out. Those keep holding their actors' days, and when one declined, no mail went to anyone.
- **An actor can flood a director's inbox.** Every change between yes and no is mailed, with no limit. Two seconds of scripted answers sent 1,102 mails.
- **Any director can enable an actor whom an admin disabled.** NOTES.md only says that directors can invite and disable.
- **A clock that runs past a shoot and is put back,** as README.md warns. Samia was left holding a part aged 63 with a profile of 20 to 25. With the casting deleted meanwhile, Mona's shoot still showed as confirmed, and an admin who tried to disable her was told that "only an admin can disable them".
- **A slow search holds up everyone's changes,** if "Fill the rest" runs it, as README.md warns. My slowest board took 0.9 s on a random roster, and 6.8 s for triplets and twins among 78 actors of one age each.
