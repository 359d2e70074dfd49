#!/usr/bin/env python3
"""Has an actor with a confirmed shoot on every day of the coming year say no to a move, and then disables
one, through the built server."""
import datetime
import pathlib
import sys
import time

sys.dont_write_bytecode = True
from large_roster import add_actors, first_day, running_server

YEAR = [str(first_day + datetime.timedelta(days=n)) for n in range(363)]
SPARE_DAY = str(first_day - datetime.timedelta(days=1))


def times_mailed(subject):
    return pathlib.Path("server.log").read_text().count(subject)


def wait_for_mail(subject, count):
    deadline = time.monotonic() + 120
    while times_mailed(subject) < count and time.monotonic() < deadline:
        time.sleep(0.1)
    assert times_mailed(subject) == count, (subject, times_mailed(subject))


def offer_a_shoot(director, day, first):
    parts = [dict(id=n, name=f"Part {n}", gender=None, ages=dict(low=18, high=99)) for n in range(5)]
    brief = dict(shoot=dict(title="Iftar"), period=dict(first=first, last=day), family=dict(parts=parts, gaps=[]))
    casting = director("castings/create", brief=brief)
    director("picking/fill_the_rest", id=casting)
    director("picking/choose_day", id=casting, day=day)
    director("offering/send", id=casting, seen=director("board/get", id=casting)["proposal"])
    return casting


def say_no_to_the_spare_day(director, casting, actor):
    actor("free_days/set", days=[SPARE_DAY], is_free=True)
    director("questions/ask", id=casting, day=SPARE_DAY)
    asked = actor("answering/mine")[0]["question"]["asked"]

    started = time.monotonic()
    actor("answering/answer_question", seen=asked, reply="no")
    assert [it["asked_day"] for it in director("overview/castings") if it.get("asked_day")] == [SPARE_DAY]
    print(f"The no and the list of castings took {time.monotonic() - started:.2f} s.")
    calendar = actor("free_days/calendar")
    assert calendar["free"] == [] and sorted(calendar["held"]) == YEAR


with running_server() as admin:
    actors = add_actors(range(5))
    for actor in actors:
        actor("free_days/set", days=YEAR, is_free=True)
    movable = offer_a_shoot(admin, YEAR[0], first=SPARE_DAY)
    for day in YEAR[1:]:
        offer_a_shoot(admin, day, first=day)
    for actor in actors:
        for offer in actor("answering/mine"):
            actor("answering/answer", seen=offer["details"], answer="accept")
    wait_for_mail("Your shoot is confirmed", 6 * len(YEAR))
    say_no_to_the_spare_day(admin, movable, actors[0])

    leaver = admin("roster/list")[0]["id"]
    started = time.monotonic()
    assert admin("people/offers_at_stake", id=leaver) == len(YEAR)
    admin("people/set_disabled", id=leaver, is_disabled=True, agreed=len(YEAR))
    print(f"Disabling took {time.monotonic() - started:.2f} s.")

    wait_for_mail("An offer has been withdrawn", len(YEAR))
    wait_for_mail("A part is open again", len(YEAR))
    wait_for_mail("Your shoot is no longer confirmed", 4 * len(YEAR))
    print(f"The mail took {time.monotonic() - started:.2f} s.")
