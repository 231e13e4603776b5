#!/usr/bin/env python3
# Runs the built command over a real socket on a large station: a week of hours, 500 announcements
# and years of aired log. A host edits the first hour just before the first save. Then half of the
# announcements are marked urgent, they all gain a recording, and last every recording is trimmed.
import collections
import datetime
import http.server
import itertools
import json
import os
import subprocess
import threading
import time
import urllib.parse

ids = itertools.count()


def stamp(hours):
    moment = datetime.datetime(2027, 3, 1) + datetime.timedelta(hours=hours)
    return moment.strftime("%Y-%m-%dT%H:%M:%S.000Z")


def item(kind, seconds):
    return {"id": str(next(ids)), "kind": kind, "seconds": seconds, "title": "ᐅᓪᓛᒃᑯᑦ"}


def usual_items():
    parts = [("news", 300)] + [("show", 300), ("filler", 170), ("filler", 190)] * 5
    return [item(kind, seconds) for kind, seconds in parts]


def with_ends(items):
    return list(zip(itertools.accumulate(each["seconds"] for each in items), items))


def programs(items):
    return [(end, each) for end, each in with_ends(items) if each["kind"] in ("news", "show")]


hours = {stamp(n): usual_items() for n in range(1, 169)}
edited_hour = usual_items()[::-1]
originals = {**hours, stamp(1): edited_hour}
aired = [
    {"item": str(next(ids)), "at": stamp(-1 - n / 4), "play": {"announcement": f"a{n}", "dialect": "north"}}
    for n in range(200_000)
]
assert len(json.dumps(aired)) > 16 << 20  # This is the HTTP client's usual limit on a reply.
dialects = ["north", "south"]
announcements = {
    f"a{n}": {
        "id": f"a{n}",
        "kind": ["weather", "travel", "family"][n % 3],
        "community": "Igloolik",
        "plays": 9,
        "expires": stamp(24 + n % 145),
        "recordings": [{"dialect": name, "seconds": 20 + n % 50} for name in ("west", "north", "south")],
    }
    for n in range(500)
}


class Broadcast(http.server.BaseHTTPRequestHandler):
    revision = 0

    def do_GET(self):
        if self.path == "/aired":
            self.reply(200, {"complete_until": stamp(0), "aired": aired})
        else:
            listed = [{"start": start, "items": items} for start, items in hours.items()]
            self.reply(200, {"revision": str(Broadcast.revision), "now": stamp(0), "hours": listed})

    def do_PUT(self):
        sent = json.loads(self.rfile.read(int(self.headers["Content-Length"])))
        if Broadcast.revision == 0:
            hours[stamp(1)] = edited_hour
            Broadcast.revision += 1
        if sent["revision"] != str(Broadcast.revision):
            return self.reply(409, {})

        start = urllib.parse.unquote(self.path.removeprefix("/hours/"))
        hours[start] = [{"id": str(next(ids)), **each} for each in sent["items"]]
        Broadcast.revision += 1
        self.reply(200, {"revision": str(Broadcast.revision)})

    def reply(self, status, value):
        body = json.dumps(value).encode()
        self.send_response(status)
        self.send_header("Content-Length", str(len(body)))
        self.end_headers()
        self.wfile.write(body)

    def log_message(self, *_):
        pass


def run():
    with open("week.json", "w") as file:
        communities = [{"name": "Igloolik", "dialects": dialects}]
        json.dump({"communities": communities, "announcements": list(announcements.values())}, file)

    began = time.monotonic()
    settings = {**os.environ, "BROADCAST_URL": f"http://127.0.0.1:{server.server_port}"}
    report = subprocess.check_output([os.environ["PROGRAM"], "week.json"], env=settings, timeout=120)
    print(f"ran in {time.monotonic() - began:.1f} s")
    return report.decode()


# Checks each hour, and counts the plays of each announcement.
def checked_plays():
    scheduled = collections.Counter()
    for n, (start, items) in enumerate(hours.items(), 1):
        assert sum(each["seconds"] for each in items) == 3600, start
        assert programs(items) == programs(originals[start]), start
        for end, each in with_ends(items):
            if each["kind"] == "announcement":
                request = announcements[each["play"]["announcement"]]
                assert stamp(n + end / 3600) <= request["expires"], each
                assert each["play"]["dialect"] in dialects, each
                scheduled[request["id"]] += 1
    return scheduled


def longest_music(until):
    longest = 0
    for n, items in enumerate(hours.values(), 1):
        if stamp(n) < until:
            for kind, stretch in itertools.groupby(items, lambda each: each["kind"]):
                if kind == "filler":
                    longest = max(longest, sum(each["seconds"] for each in stretch))
    return longest


server = http.server.HTTPServer(("127.0.0.1", int(os.environ["PORT"])), Broadcast)
threading.Thread(target=server.serve_forever, daemon=True).start()

report = run()
assert report.endswith("Couldn't fit before expiring\n  none\n"), report[-500:]

# Each announcement has aired once, so eight of its nine plays were left.
assert checked_plays() == dict.fromkeys(announcements, 8)

revision = Broadcast.revision
assert run() == report and Broadcast.revision == revision

for request in list(announcements.values())[::2]:
    request["urgent"] = True
report = run()
assert "it made room for" in report and "it's urgent and can air sooner" in report

# The urgent plays fill the first two days, so an ordinary announcement may run out of filler.
scheduled = checked_plays()
for name, request in announcements.items():
    if scheduled[name] != 8:
        assert scheduled[name] < 8 and "urgent" not in request, name
        assert longest_music(request["expires"]) < request["recordings"][0]["seconds"], name

revision = Broadcast.revision
assert "Taken out" not in run() and Broadcast.revision == revision

dialects.append("east")
for request in announcements.values():
    request["recordings"].append({**request["recordings"][0], "dialect": "east"})
report = run()
checked_plays()
assert report.count("it was swapped for east") > 400

# It's as long as the others, so it could take any repeat. Each announcement has aired in north.
heard_in = {name: ["north"] for name in announcements}
for each in itertools.chain(*hours.values()):
    if each["kind"] == "announcement":
        heard_in[each["play"]["announcement"]].append(each["play"]["dialect"])
for name, heard in heard_in.items():
    assert "east" in heard or len(heard) == len(set(heard)), name

revision = Broadcast.revision
assert "Taken out" not in run() and Broadcast.revision == revision

for request in announcements.values():
    for recording in request["recordings"]:
        recording["seconds"] -= 5
run()
checked_plays()

# Each corrected recording fits where it was, so no urgent dialect is lost.
still_heard = {(name, "north") for name in announcements}
for each in itertools.chain(*hours.values()):
    if each["kind"] == "announcement":
        assert each["seconds"] == announcements[each["play"]["announcement"]]["recordings"][0]["seconds"], each
        still_heard.add((each["play"]["announcement"], each["play"]["dialect"]))
for name, heard in heard_in.items():
    assert "urgent" not in announcements[name] or all((name, dialect) in still_heard for dialect in heard), name

revision = Broadcast.revision
assert "Taken out" not in run() and Broadcast.revision == revision
