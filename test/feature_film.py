#!/usr/bin/env python3
"""Runs a feature film through the built server, which first has to start with no settings.

It has 20 actors, 100 scenes, 1,500 lines and 1,500 takes. Every actor is released, and then one lost
drive has to reopen them all. It prints how long each screen's query takes at that size, and so
do the largest paste, copy and page of corrections. Then every scene goes on each of 100 days, and
everyone is signed out and then held. A lead who speaks in every scene has them all on their phone.
"""
import contextlib
import datetime
import http.client
import json
import os
import re
import subprocess
import time
import uuid

PASSWORD = "a-long-password"
SETTINGS = {"ADMIN_EMAIL": "producer@example.com", "ADMIN_PASSWORD": PASSWORD, "SMTP": "log"}


class Client:
    def __init__(self):
        self.cookie = ""

    def call(self, name, /, **arguments):
        headers = {"content-type": "application/json", "idempotency-key": str(uuid.uuid4()), "cookie": self.cookie}
        with contextlib.closing(connect()) as connection:
            connection.request("POST", f"/_calls/{name}", json.dumps(arguments), headers)
            reply = connection.getresponse()
            body = reply.read()
        assert reply.status < 300, (name, reply.status, body)
        cookies = [value.split(";")[0] for value in reply.headers.get_all("set-cookie", [])]
        self.cookie = "; ".join(cookies) or self.cookie
        return json.loads(body) if body else None


def connect():
    return http.client.HTTPConnection("127.0.0.1", int(os.environ["PORT"]), timeout=60)


def wait_for(attempt):
    for _ in range(600):
        with contextlib.suppress(OSError):
            if result := attempt():
                return result
        time.sleep(0.1)
    raise TimeoutError(attempt)


def is_serving():
    with contextlib.closing(connect()) as connection:
        connection.request("GET", "/healthz")
        return connection.getresponse().status == 200


@contextlib.contextmanager
def server(settings):
    with open("server.log", "w") as log:
        process = subprocess.Popen([os.environ["PROGRAM"]], env={**os.environ, **settings}, stdout=log, stderr=log)
    try:
        wait_for(is_serving)
        yield
    finally:
        process.terminate()
        process.wait()


def signed_in(name):
    client = Client()
    client.call("account/sign_in", email=f"{name}@example.com", password=PASSWORD)
    return client


def invite(producer, name, role):
    producer.call("people/invite", name=name, email=f"{role}@example.com", role=role)
    link = wait_for(lambda: re.search(r"/reset#([\w-]+)", open("server.log").read()))
    Client().call("reset/set_password", code=link[1], password=PASSWORD)
    return signed_in(role)


def shoot_scene(producer, director, number, drives):
    scene = producer.call("scenes/add", details={"number": str(number), "heading": "EXT. THIRD MAINLAND BRIDGE"})
    rows = [f"Actor {(number + line % 3) % 20}: We'll never get there in this go-slow." for line in range(15)]
    producer.call("pasting/add", scene_id=scene, dialogue="\n".join(rows))
    line_ids = [line["id"] for line in producer.call("lines/of_scene", scene_id=scene)]
    for take in range(1, 16):
        details = {"shot": 1, "number": take, "recording": "both", "line_ids": line_ids, "note": ""}
        take_id = producer.call("takes/log", scene_id=scene, details=details, drive_ids=drives)
    for track in ["picture", "sound"]:
        subject = {"take_id": take_id, "track": track, "details": details}
        director.call("judging/judge", seen=subject, revision=0, verdict="accepted", reason="")
    return scene


def timed(client, name, **arguments):
    start = time.monotonic()
    result = client.call(name, **arguments)
    print(f"{name}: {(time.monotonic() - start) * 1000:.0f} ms")
    return result


def stages(producer, actors):
    return {producer.call("releases/one", actor_id=actor)["stage"] for actor in actors}


def day_stages(producer, actors):
    return {producer.call("sign_outs/one", actor_id=actor)["today"]["stage"] for actor in actors}


def sign_out_everyone(producer, actors):
    terms = [producer.call("sign_outs/one", actor_id=actor)["terms"] for actor in actors]
    for seen in terms[:-1]:
        producer.call("sign_outs/sign", seen=seen)
    timed(producer, "sign_outs/sign", seen=terms[-1])


with server({}):
    pass

with server(SETTINGS):
    producer = signed_in("producer")
    director = invite(producer, "Kemi", "director")
    actors = [producer.call("cast/add", details={"name": f"Actor {n}", "character": ""}) for n in range(20)]
    drives = [producer.call("drives/add", details={"label": label, "kept_by": ""}) for label in ["Red", "Blue"]]
    scenes = [shoot_scene(producer, director, number, drives) for number in range(1, 101)]
    for name in ["board/home", "scenes/list", "judging/queue", "judging/needed_count", "drives/holdings"]:
        timed(producer, name)
    timed(producer, "take_cards/of_scene", scene_id=scenes[0])
    timed(producer, "parts/evidence", actor_id=actors[0])
    assert timed(producer, "take_log/page", query={})["total"] == 1500
    for actor in actors:
        producer.call("releases/sign", seen=producer.call("releases/one", actor_id=actor)["terms"])

with server(SETTINGS):
    assert stages(producer, actors) == {"released"}
    timed(producer, "drives/add", details={"label": "Teal", "kept_by": ""})
    timed(producer, "drives/set_lost", seen=producer.call("drives/list")[0], revision=0, is_lost=True)
    assert stages(producer, actors) == {"needed"}

    # Every take is copied at once.
    green = producer.call("drives/add", details={"label": "Green", "kept_by": ""})
    cards = [card for scene in scenes for card in producer.call("take_cards/of_scene", scene_id=scene)]
    timed(producer, "copies/add", seen=[{"take_id": card["id"], "revision": 0} for card in cards], drive_id=green)
    assert stages(producer, actors) == {"ready"}

    # Each of this paste's colons could follow a second speaker.
    scene = producer.call("scenes/add", details={"number": "101", "heading": ""})
    timed(producer, "pasting/add", scene_id=scene, dialogue=("Actor 1" + ":" * 4_992 + "\n") * 40)

    # A whole page of the activity is corrections of the longest line.
    line = producer.call("lines/of_scene", scene_id=scene)[0]
    was = line["details"]
    for letter in "ọẹ" * 25:
        change = {"was": was, "now": {**was, "words": letter * 5_000}}
        was = producer.call("lines/update", id=line["id"], change=change, is_correction=True)
    newest = timed(director, "activity/newest")["entries"][0]
    assert newest["wordings"] == {"before": "ọ" * 5_000, "after": "ẹ" * 5_000}

    # Every line is uncovered again, and carried over to each of the later days.
    lost = next(drive for drive in producer.call("drives/list") if drive["id"] == green)
    producer.call("drives/set_lost", seen=lost, revision=0, is_lost=True)
    for offset in range(100):
        producer.call("schedule/add", date=str(datetime.date(2027, 1, 11) + datetime.timedelta(offset)))
    days = producer.call("schedule/calendar")["days"]
    for day in days[:-1]:
        producer.call("schedule/add_scenes", seen=day, scene_ids=[*scenes, scene])
    timed(producer, "schedule/add_scenes", seen=days[-1], scene_ids=[*scenes, scene])
    producer.call("schedule/make_current", seen={"day": days[0], "revision": 0})
    sign_out_everyone(producer, actors)
    for name in ["board/home", "board/called_back_count", "day_sheets/all"]:
        timed(producer, name)
    timed(producer, "sign_outs/one", actor_id=actors[0])
    timed(producer, "schedule/remove", seen=days[1])
    timed(producer, "schedule/make_current", seen={"day": days[-2], "revision": 1})
    sign_out_everyone(producer, actors)

with server(SETTINGS):
    assert day_stages(producer, actors) == {"signed_out"}
    timed(producer, "schedule/redate", id=days[-1]["id"], change={"was": days[-1]["date"], "now": "2027-01-01"})
    assert day_stages(producer, actors) == {"held"}
    assert producer.call("board/called_back_count") == 20
    assert len(timed(producer, "day_sheets/all")["days"]) == 99

    # Each new name is compared with all the others, which here are as long as a name can be.
    for number in range(300):
        producer.call("cast/add", details={"name": f"{number:ọ>100}", "character": ""})
    extra = {"name": "Extra", "character": ""}
    extra_id = timed(producer, "cast/add", details=extra)
    timed(producer, "cast/update", id=extra_id, change={"was": extra, "now": {**extra, "name": "ẹ" * 100}})

    # A lead with 15 more lines in each scene has all of those scenes on both of their lists.
    lead = producer.call("cast/add", details={"name": "Lead", "character": ""})
    for scene in scenes:
        producer.call("lines/add", scene_id=scene, actor_id=lead, numbers="16-30", words="")
    phone = invite(producer, "Ngozi", "actor")
    account = next(person for person in producer.call("people/list") if person["name"] == "Ngozi")
    producer.call("own_part/link", user_id=account["id"], actor_id=lead)
    producer.call("schedule/make_current", seen={"day": days[0], "revision": 2})
    home = timed(phone, "board/home")
    lists = home["own"]["scene_lists"]
    assert [it["date"] for it in lists] == ["2027-01-11", "2027-01-13"]
    for it in lists:
        assert [(s["number"], s["uncovered_count"]) for s in it["scenes"]] == [(str(n), 15) for n in range(1, 101)]
