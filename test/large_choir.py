#!/usr/bin/env python3
"""Fills the built server with a very large choir, and checks its board, its order and its roles.

Of 60 singers, 54 are each steady in one voice of 40 songs, and 6 are learning a voice of each song.
They share 20 names, so each is shown with an address.
"""
import http.cookiejar
import json
import os
import re
import subprocess
import time
import urllib.error
import urllib.request
from datetime import datetime, timedelta, timezone

VOICES = ["top", "middle", "bass"]
SINGERS, LEARNERS, SONGS, NAMES = 60, 6, 40, 20
ROUNDS, ROOMS = 30, 6
TEACHER = {"email": "tamar@example.com", "password": "three-voices-one-song"}
DAY = str(datetime.now(timezone.utc).date() + timedelta(days=2))

browser = urllib.request.build_opener(
    urllib.request.ProxyHandler({}), urllib.request.HTTPCookieProcessor(http.cookiejar.CookieJar())
)


def call(export, **arguments):
    request = urllib.request.Request(
        f"{os.environ['URL']}/_calls/{export}",
        json.dumps(arguments).encode(),
        {"content-type": "application/json"},
    )
    with browser.open(request, timeout=60) as reply:
        return json.loads(reply.read() or "null")


def sign_in_once_started():
    for _ in range(300):
        try:
            return call("account/sign_in", **TEACHER)
        except urllib.error.URLError:
            time.sleep(0.1)
    raise SystemExit("the server didn't start")


def fill():
    call("rehearsals/schedule", zone="UTC", day=DAY, weeks=1, details={"starts": "19:00"})
    songs = [call("songs/add", details={"title": f"Song {n}"}) for n in range(SONGS)]
    for n in range(SINGERS):
        call("people/invite", name=f"Singer {n % NAMES}", email=f"singer{n}@example.com", role="singer")

    singers = [account["id"] for account in call("people/list") if account["role"] == "singer"]
    for n, singer in enumerate(singers):
        call("board/set_attendance", singer=singer, day=DAY, attendance="coming")
        for song in songs:
            part = {"singer": singer, "song": song, "voice": VOICES[n % 3]}
            standing = "learning" if n < LEARNERS else "steady"
            call("standings/set", seen={"part": part, "standing": "not_started"}, standing=standing)


def timed(export, **arguments):
    started = time.monotonic()
    reply = call(export, **arguments)
    seconds = time.monotonic() - started
    print(f"{export} took {seconds:.3f} s")
    assert seconds < 5
    return reply


def check_board():
    board = timed("board/on_day", day=DAY)

    labels = {f"Singer {n % NAMES} (singer{n}@example.com)" for n in range(SINGERS)}
    assert {entry["person"]["label"] for entry in board["roll"]} == labels | {"Teacher"}

    plan = board["plan"]
    steady_in_each_voice = (SINGERS - LEARNERS) // 3
    assert len(plan["practices"]) == LEARNERS * SONGS and not plan["shortages"]
    assert all(it["trio_count"] == steady_in_each_voice**2 for it in plan["practices"])


def singers_in(slot):
    return [slot["singers"][voice]["id"] for voice in VOICES]


def full_order():
    slots = timed("board/on_day", day=DAY)["order"]["slots"]
    assert len(slots) == ROUNDS * ROOMS and all(slot["status"] == "waiting" for slot in slots)
    assert len({json.dumps(slot["part"]) for slot in slots}) == len(slots)
    assert len({(slot["round"], id) for slot in slots for id in singers_in(slot)}) == 3 * len(slots)
    return slots


def check_order():
    timed("orders/plan", day=DAY, rounds=ROUNDS, rooms=ROOMS, may_replace=False)
    planned = full_order()
    leavers = {id for slot in planned[:ROOMS] for id in singers_in(slot) if id != slot["part"]["singer"]}
    for singer in leavers:
        call("board/set_attendance", singer=singer, day=DAY, attendance="away")

    timed("orders/repair", day=DAY)
    for was, slot in zip(planned, full_order()):
        assert slot["part"] == was["part"]
        assert (slot == was) == leavers.isdisjoint(singers_in(was))


def trio_in(slot):
    singers = dict(zip(VOICES, singers_in(slot)))
    return {"song": slot["part"]["song"], "learning": slot["part"]["voice"], "singers": singers}


def move(source, target):
    places = [{"round": it["round"], "room": it["room"], "trio": trio_in(it)} for it in (source, target)]
    timed("orders/move", day=DAY, seen=dict(zip(["source", "target"], places)))


def check_moves():
    slots = full_order()
    first, last = slots[-ROOMS], slots[-1]
    move(last, first)
    exchanged = slots[:-ROOMS] + [last] + slots[-ROOMS + 1 : -1] + [first]
    assert [trio_in(it) for it in full_order()] == [trio_in(it) for it in exchanged]

    # Every learner sings in every round, so none can go to another's place in a different one.
    slots = full_order()
    other = next(it for it in slots[:ROOMS] if it["part"]["singer"] != slots[-1]["part"]["singer"])
    try:
        move(slots[-1], other)
        raise SystemExit("a learner was put in two rooms at once")
    except urllib.error.HTTPError as refusal:
        assert "would be planned into two rooms in round 1." in json.load(refusal)["message"]
    assert full_order() == slots


def check_left_out():
    """Everyone who is steady goes home, so no learner has a trio."""
    accounts = call("people/list")
    for account in accounts:
        if account["cover"]["steady"]:
            call("board/set_attendance", singer=account["id"], day=DAY, attendance="away")

    left_out = timed("board/on_day", day=DAY)["order"]["left_out"]
    assert len(left_out) == LEARNERS and all(it["lacks_support"] for it in left_out)


def check_removing_a_teacher():
    """Everyone is invited to be a teacher, and the one who accepts is disabled."""
    for account in call("people/list"):
        if account["is_invited"]:
            call("people/set_role", id=account["id"], role="teacher")

    with open("server.log") as log:
        code = re.search(r"/reset#([\w.-]+)", log.read())[1]
    call("reset/set_password", code=code, password=TEACHER["password"])
    [other] = [it for it in call("people/list") if it["may_change"] and not it["is_invited"]]
    told = timed("people/set_disabled", id=other["id"], is_disabled=True)
    invitees = [it for it in call("people/list") if it["is_invited"]]
    assert len(told) == SINGERS - 1 and set(told) == {it["label"] for it in invitees}
    assert all(it["role"] == "singer" for it in invitees)


def main():
    settings = os.environ | {
        "ADMIN_EMAIL": TEACHER["email"],
        "ADMIN_PASSWORD": TEACHER["password"],
        "SMTP": "log",
    }
    with open("server.log", "w") as log:
        server = subprocess.Popen([os.environ["PROGRAM"]], env=settings, stdout=log, stderr=log)
    try:
        sign_in_once_started()
        fill()
        check_board()
        check_order()
        check_moves()
        check_left_out()
        check_removing_a_teacher()
    finally:
        server.terminate()
        server.wait()


main()
