#!/usr/bin/env python3
"""Fills a contest with a chain of 100 copies, each of 25 bars, and reads it back after a restart.
Then makes 50 drafts from the end of a chain of 1,000, and weighs their list.
Then changes one to 25 bars, and replaces the rest with its duplicates.
Then fills a contest with 100 long strokes of one machine of 25 bars, and restarts again."""
import contextlib
import http.client
import json
import math
import os
import socket
import subprocess
import sys
import tempfile
import time

EMAIL, PASSWORD = "admin@example.com", "a-long-test-password"


class Client:
    def __init__(self, port):
        self.connection = http.client.HTTPConnection("127.0.0.1", port, timeout=30)
        self.headers = {"content-type": "application/json"}

    def call(self, name, **arguments):
        self.connection.request("POST", f"/_calls/{name}", json.dumps(arguments), self.headers)
        reply = self.connection.getresponse()
        body = reply.read()
        assert reply.status == 200, (name, reply.status, body)
        if cookie := reply.getheader("set-cookie"):
            self.headers["cookie"] = cookie.split(";")[0]
        self.reply_size = len(body)
        return json.loads(body)


@contextlib.contextmanager
def signed_in_to_server(data):
    port = int(os.environ["PORT"])
    settings = {"DATA": data, "ADMIN_EMAIL": EMAIL, "ADMIN_PASSWORD": PASSWORD}
    server = subprocess.Popen([os.environ["PROGRAM"]], env=os.environ | settings, stderr=subprocess.DEVNULL)
    try:
        wait_for(port)
        client = Client(port)
        client.call("account/sign_in", email=EMAIL, password=PASSWORD)
        yield client
    finally:
        server.kill()
        server.wait()


def wait_for(port):
    for _ in range(300):
        with contextlib.suppress(OSError), socket.create_connection(("127.0.0.1", port)):
            return
        time.sleep(0.1)
    sys.exit("The server didn't start.")


def circle_of_60_points():
    angles = [math.tau * i / 60 for i in range(60)]
    corners = [{"x": round(200 + 50 * math.cos(a), 1), "y": round(150 + 50 * math.sin(a), 1)} for a in angles]
    return {"corners": corners, "is_loop": True}


def machine(radius):
    """Twelve plates turn with the crank, and the last has the pen, `radius` from the middle."""
    joints = [
        {
            "first": {"anchor": {"pivot": 0}, "length": radius if i == 11 else 60},
            "second": {"anchor": {"joint": i - 1} if i else "crank", "length": 55},
            "side": "left",
        }
        for i in range(12)
    ]
    return {"pivots": [{"x": 200, "y": 150}] * 6, "crank": 60, "joints": joints, "pen": {"joint": 11}}


def publish_chain(client):
    challenge = {"target": circle_of_60_points(), "bar_price": 10}
    contest = client.call("contests/post", challenge=challenge, notice={"title": "Circle"})
    draft = client.call("drafts/start", contest=contest, machine=machine(111))
    for radius in range(110, 10, -1):
        client.call("drafts/save", id=draft, change={"was": machine(radius + 1), "now": machine(radius)})
        entry = client.call("entries/publish", draft_id=draft, seen=machine(radius), title=str(radius))
        draft = client.call("drafts/copy_entry", entry=entry, contest=contest)
    return contest, entry


def lone_crank(number):
    return {"pivots": [{"x": 200, "y": 150}], "crank": (20 + number) / 10, "joints": [], "pen": "crank"}


def publish_long_chain(client):
    """A player has at most 100 entries in a contest, so this takes ten."""
    line = {"corners": [{"x": 140, "y": 180}, {"x": 260, "y": 180}], "is_loop": False}
    challenge, entry = {"target": line, "bar_price": 0}, None
    for i in range(1000):
        if i % 100 == 0:
            contest = client.call("contests/post", challenge=challenge, notice={"title": "Line"})
        if entry is None:
            draft = client.call("drafts/start", contest=contest, machine=lone_crank(i))
        else:
            draft = client.call("drafts/copy_entry", entry=entry, contest=contest)
            client.call("drafts/save", id=draft, change={"was": lone_crank(i - 1), "now": lone_crank(i)})
        entry = client.call("entries/publish", draft_id=draft, seen=lone_crank(i), title=f"Copy {i + 1}")
    return contest, entry


def publish_strokes(client):
    challenge = {"target": circle_of_60_points(), "bar_price": 10, "pen_may_lift": True}
    contest = client.call("contests/post", challenge=challenge, notice={"title": "Circle"})
    for lifted in range(1, 101):
        lifting = machine(50) | {"stroke": {"from": 200 + lifted, "to": 200}}
        draft = client.call("drafts/start", contest=contest, machine=lifting)
        client.call("entries/publish", draft_id=draft, seen=lifting, title=str(lifted))
    return contest


with tempfile.TemporaryDirectory() as folder:
    with signed_in_to_server(folder) as client:
        contest, last_entry = publish_chain(client)
    with signed_in_to_server(folder) as client:
        ranking = client.call("entries/ranking", contest=contest)
        credits = client.call("entries/one", number=last_entry)["credits"]

assert len(ranking) == 100 and ranking[0]["title"] == "50" and ranking[-1]["title"] == "110"
for entry in ranking:
    # Two circles about the same middle miss by the difference of their radii.
    assert abs(entry["miss"] - abs(int(entry["title"]) - 50)) <= 0.1, entry
    assert abs(entry["score"] - entry["miss"] - 250) < 1e-9, entry
assert [credit["title"] for credit in credits] == [str(radius) for radius in range(12, 111)]

with tempfile.TemporaryDirectory() as folder, signed_in_to_server(folder) as client:
    contest, last_entry = publish_long_chain(client)
    drafts = [client.call("drafts/copy_entry", entry=last_entry, contest=contest) for _ in range(50)]
    listed = client.call("drafts/mine")
    assert client.reply_size < 100_000, client.reply_size
    assert len(listed) == 50 and all('"Copy 1000"' in json.dumps(draft) for draft in listed)
    credits = client.call("drafts/one", id=drafts[0])["credits"]
    assert [credit["title"] for credit in credits] == [f"Copy {i}" for i in range(1000, 0, -1)]

    changed = machine(50) | {"stroke": {"from": 201, "to": 200}}
    client.call("drafts/save", id=drafts[-1], change={"was": lone_crank(999), "now": changed})
    for draft in drafts[:-1]:
        client.call("drafts/delete", id=draft, seen=lone_crank(999))
        duplicate = client.call("drafts/duplicate", id=drafts[-1], seen=changed, contest=1)
    original, shown = (client.call("drafts/one", id=draft) for draft in (drafts[-1], duplicate))
    assert shown["machine"] == original["machine"] and shown["credits"] == credits
    assert [other["number"] for other in client.call("contests/open_ones")] == list(range(10, 0, -1))
    assert len(client.call("drafts/mine")) == 50

with tempfile.TemporaryDirectory() as folder:
    with signed_in_to_server(folder) as client:
        contest = publish_strokes(client)
    with signed_in_to_server(folder) as client:
        ranking = client.call("entries/ranking", contest=contest)

assert len(ranking) == 100
for entry in ranking:
    lifted = int(entry["title"])
    assert entry["machine"]["stroke"] == {"from": 200 + lifted, "to": 200}, entry
    # The arc that isn't drawn is a chord away from the nearer end of the stroke.
    expected = 100 / math.pi * (1 - math.cos(math.radians(lifted) / 4))
    assert abs(entry["miss"] - expected) <= 0.1, (entry, expected)
