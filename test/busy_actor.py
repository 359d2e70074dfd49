#!/usr/bin/env python3
"""Disables an actor who has a confirmed shoot on every day of the coming year, through the built server."""
import datetime
import pathlib
import sys
import time

sys.dont_write_bytecode = True
from large_roster import add_actors, first_day, running_server

YEAR = [str(first_day + datetime.timedelta(days=n)) for n in range(363)]


def times_mailed(subject):
    return pathlib.Path("server.log").read_text().count(subject)


def wait_for_mail(subject, count):
    deadline = time.monotonic() + 120
    while times_mailed(subject) < count and time.monotonic() < deadline:
        time.sleep(0.1)
    assert times_mailed(subject) == count, (subject, times_mailed(subject))


def offer_a_shoot(director, day):
    parts = [dict(id=n, name=f"Part {n}", gender=None, ages=dict(low=18, high=99)) for n in range(5)]
    brief = dict(shoot=dict(title="Iftar"), period=dict(first=day, last=day), family=dict(parts=parts, gaps=[]))
    casting = director("castings/create", brief=brief)
    director("picking/fill_the_rest", id=casting)
    director("picking/choose_day", id=casting, day=day)
    director("offering/send", id=casting, seen=director("board/get", id=casting)["proposal"])


with running_server() as admin:
    actors = add_actors(range(5))
    for actor in actors:
        actor("free_days/set", days=YEAR, is_free=True)
    for day in YEAR:
        offer_a_shoot(admin, day)
    for actor in actors:
        for offer in actor("answering/mine"):
            actor("answering/answer", seen=offer["details"], answer="accept")
    wait_for_mail("Your shoot is confirmed", 6 * len(YEAR))

    leaver = admin("roster/list")[0]["id"]
    started = time.monotonic()
    assert admin("people/offers_at_stake", id=leaver) == len(YEAR)
    admin("people/set_disabled", id=leaver, is_disabled=True, agreed=len(YEAR))
    print(f"Disabling took {time.monotonic() - started:.2f} s.")

    wait_for_mail("An offer has been withdrawn", len(YEAR))
    wait_for_mail("A part is open again", len(YEAR))
    wait_for_mail("Your shoot is no longer confirmed", 4 * len(YEAR))
    print(f"The mail took {time.monotonic() - started:.2f} s.")
