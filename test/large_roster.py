#!/usr/bin/env python3
"""Casts five parts from 300 actors who are free on all of 62 days, through the built server."""
import datetime
import http.cookiejar
import json
import os
import re
import subprocess
import time
import urllib.request

ACTORS = 300
PASSWORD = "a-long-password"
URL = os.environ["URL"]
first_day = datetime.date.today() + datetime.timedelta(days=2)
DAYS = [str(first_day + datetime.timedelta(days=n)) for n in range(62)]


def browser():
    """Gives a function that calls the server, and keeps its own cookies."""
    cookies = urllib.request.HTTPCookieProcessor(http.cookiejar.CookieJar())
    opener = urllib.request.build_opener(cookies, urllib.request.ProxyHandler({}))

    def call(export, **arguments):
        headers = {"content-type": "application/json", "origin": URL}
        request = urllib.request.Request(f"{URL}/_calls/{export}", json.dumps(arguments).encode(), headers)
        return json.load(opener.open(request, timeout=60))

    return call


def wait_for_log(pattern):
    deadline = time.monotonic() + 30
    while time.monotonic() < deadline:
        with open("server.log") as log:
            if found := re.search(pattern, log.read(), re.DOTALL):
                return found
        time.sleep(0.02)
    raise TimeoutError(pattern)


def add_actors():
    joinings = [dict(name=f"Actor {n}", email=f"actor{n}@example.com", password=PASSWORD) for n in range(ACTORS)]
    for joining in joinings:
        browser()("account/join", **joining)

    for number, joining in enumerate(joinings):
        actor = browser()
        code = wait_for_log(re.escape(joining["email"]) + r".*?\b(\w{4}-\w{4}-\w{4})\b")[1]
        actor("account/join", **joining, code=code)
        low = 18 + number * 7 % 65
        profile = dict(gender=["woman", "man"][number % 2], ages=dict(low=low, high=low + 10))
        actor("profiles/save", change=dict(was=None, now=profile))
        actor("free_days/set", days=DAYS, is_free=True)


def cast_a_family():
    director = browser()
    director("account/sign_in", email="admin@example.com", password=PASSWORD)
    assert len(director("people/list")) == ACTORS + 1
    family = dict(
        parts=[dict(id=n, name=f"Part {n}", gender=None, ages=dict(low=18, high=99)) for n in range(5)],
        gaps=[dict(id=n, older=n // 2, younger=n + 1, least=20, most=30) for n in range(4)],
    )
    brief = dict(shoot=dict(title="Iftar"), period=dict(first=DAYS[0], last=DAYS[-1]), family=family)
    casting = director("castings/create", brief=brief)

    started = time.monotonic()
    board = director("board/get", id=casting)
    print(f"The board took {time.monotonic() - started:.2f} s.")
    assert board["possible_days"] == DAYS

    # The eldest is two generations above someone of 18, so has to be able to play 58.
    assert len(board["candidates"]) == sum(28 + n * 7 % 65 >= 58 for n in range(ACTORS))

    director("picking/fill_the_rest", id=casting)
    director("picking/choose_day", id=casting, day=DAYS[-1])
    director("offering/send", id=casting, seen=director("board/get", id=casting)["proposal"])
    assert len(director("board/get", id=casting)["history"]) == 5


settings = dict(SMTP="log", ADMIN_EMAIL="admin@example.com", ADMIN_PASSWORD=PASSWORD)
with open("server.log", "w") as log:
    server = subprocess.Popen([os.environ["PROGRAM"]], env=os.environ | settings, stdout=log, stderr=log)
try:
    wait_for_log("ready")
    add_actors()
    cast_a_family()
finally:
    server.terminate()
    server.wait()
