#!/usr/bin/env python3
"""Casts five parts from 300 actors who are free on all of 62 days, and moves their shoot, through the built server.

It then narrows their ages until the parts compete for every actor. A search that's too slow for that
runs into the server's limit on a request's time.
"""
import contextlib
import datetime
import http.cookiejar
import json
import os
import re
import subprocess
import time
import urllib.request

ACTORS = 300
PASSWORD = "a-long-password"
URL = os.environ["URL"]
first_day = datetime.date.today() + datetime.timedelta(days=2)
DAYS = [str(first_day + datetime.timedelta(days=n)) for n in range(62)]


def browser():
    """Gives a function that calls the server, and keeps its own cookies."""
    cookies = urllib.request.HTTPCookieProcessor(http.cookiejar.CookieJar())
    opener = urllib.request.build_opener(cookies, urllib.request.ProxyHandler({}))

    def call(export, **arguments):
        headers = {"content-type": "application/json", "origin": URL}
        request = urllib.request.Request(f"{URL}/_calls/{export}", json.dumps(arguments).encode(), headers)
        return json.load(opener.open(request, timeout=60))

    return call


def wait_for_log(pattern):
    deadline = time.monotonic() + 30
    while time.monotonic() < deadline:
        with open("server.log") as log:
            if found := re.search(pattern, log.read(), re.DOTALL):
                return found
        time.sleep(0.02)
    raise TimeoutError(pattern)


def add_actors(numbers):
    joinings = [dict(name=f"Actor {n}", email=f"actor{n}@example.com", password=PASSWORD) for n in numbers]
    for joining in joinings:
        browser()("account/join", **joining)

    actors = [browser() for _ in joinings]
    for number, actor, joining in zip(numbers, actors, joinings):
        code = wait_for_log(re.escape(joining["email"]) + r".*?\b(\w{4}-\w{4}-\w{4})\b")[1]
        actor("account/join", **joining, code=code)
        low = 18 + number * 7 % 65
        profile = dict(gender=["woman", "man"][number % 2], ages=dict(low=low, high=low + 10))
        actor("profiles/save", change=dict(was=None, now=profile))
        actor("free_days/set", days=DAYS, is_free=True)
    return actors


def open_board(director, genders, gaps):
    """Each gap is (older, younger, least, most). Gives the new casting's id and its board."""
    family = dict(
        parts=[dict(id=n, name=f"Part {n}", gender=g, ages=dict(low=18, high=99)) for n, g in enumerate(genders)],
        gaps=[dict(zip(["older", "younger", "least", "most"], gap), id=n) for n, gap in enumerate(gaps)],
    )
    brief = dict(shoot=dict(title="Iftar"), period=dict(first=DAYS[0], last=DAYS[-1]), family=family)
    casting = director("castings/create", brief=brief)

    started = time.monotonic()
    board = director("board/get", id=casting)
    print(f"The board took {time.monotonic() - started:.2f} s.")
    return casting, board


def cast_a_family(director, actor_count):
    assert len(director("people/list")) == actor_count + 1
    casting, board = open_board(director, [None] * 5, [(n // 2, n + 1, 20, 30) for n in range(4)])
    assert board["possible_days"] == DAYS

    # The eldest is two generations above someone of 18, so has to be able to play 58.
    assert len(board["candidates"]) == sum(28 + n * 7 % 65 >= 58 for n in range(actor_count))

    director("picking/fill_the_rest", id=casting)
    director("picking/choose_day", id=casting, day=DAYS[-1])
    director("offering/send", id=casting, seen=director("board/get", id=casting)["proposal"])
    sent = director("board/get", id=casting)["history"]
    assert len(sent) == 5
    move_the_shoot(director, casting)
    sent = [seat["offer"] for seat in director("board/get", id=casting)["seats"]]
    assert [offer["day"] for offer in sent] == [DAYS[0]] * 5
    director("offering/withdraw", id=casting, seen=sent)


def move_the_shoot(director, casting):
    """Nobody answers, so all five parts need a replacement."""
    assert [other["day"] for other in director("questions/outlook", id=casting)["other_days"]] == DAYS[:-1]
    director("questions/ask", id=casting, day=DAYS[0])

    started = time.monotonic()
    picks = []
    for part in range(5):
        board = director("moving/preview", id=casting, picks=picks)["board"]
        picks.append(dict(part_id=part, actor_id=board["candidates"][0]["card"]["id"]))
    director("moving/move", id=casting, seen=director("moving/preview", id=casting, picks=picks)["plan"])
    print(f"Six previews and the move took {time.monotonic() - started:.2f} s.")


def play_only(actor, gender, age):
    profile = dict(gender=gender, ages=dict(low=age, high=age))
    actor("profiles/save", change=dict(was=actor("profiles/mine"), now=profile))
    actor("free_days/set", days=DAYS, is_free=True)


def compete_for_actors(director, actors):
    """There's one woman and one man of each age, so every two sisters and twins want the same actor."""
    for actor in actors[164:]:
        actor("free_days/set", days=DAYS, is_free=False)
    for number, actor in enumerate(actors[:164]):
        play_only(actor, ["woman", "man"][number % 2], 18 + number // 2)

    sisters, twins = (0, 1, 0, 10), (3, 4, 0, 0)
    _, board = open_board(director, ["woman", "woman", None, "man", "man"], [sisters, twins])
    assert board["possible_days"] == [] and board["candidates"] == []

    # Nor are there triplets, though there are many ways to fill the other two parts.
    triplets = [(3, 0, 0, 0), (3, 1, 0, 0)]
    _, board = open_board(director, [None, "man", "man", None, "woman"], triplets + [(4, 2, 0, 10)])
    assert board["possible_days"] == [] and board["candidates"] == []

    # Now there are twins, but they're the last that the search comes to. Anyone but the youngest
    # woman can be the elder sister, and the twins are the only men who can't take the third part.
    play_only(actors[164], "man", 99)
    _, board = open_board(director, ["woman", "woman", None, "man", "man"], [sisters, twins])
    assert board["possible_days"] == DAYS
    assert [seat["candidate_count"] for seat in board["seats"]] == [81, 81, 163, 2, 2]

    # With two men of each age, there are still no triplets.
    for number, actor in enumerate(actors[165:246]):
        play_only(actor, "man", 18 + number)
    _, board = open_board(director, ["woman", "woman", "man", "man", "man"], [sisters, twins, (2, 3, 0, 0)])
    assert board["possible_days"] == [] and board["candidates"] == []


@contextlib.contextmanager
def running_server():
    """Gives a browser in which the admin has signed in."""
    settings = dict(SMTP="log", ADMIN_EMAIL="admin@example.com", ADMIN_PASSWORD=PASSWORD)
    with open("server.log", "w") as log:
        server = subprocess.Popen([os.environ["PROGRAM"]], env=os.environ | settings, stdout=log, stderr=log)
    try:
        wait_for_log("ready")
        admin = browser()
        admin("account/sign_in", email="admin@example.com", password=PASSWORD)
        yield admin
    finally:
        server.terminate()
        server.wait()


if __name__ == "__main__":
    with running_server() as admin:
        roster = add_actors(range(ACTORS))
        cast_a_family(admin, ACTORS)
        compete_for_actors(admin, roster)
