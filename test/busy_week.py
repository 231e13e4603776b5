#!/usr/bin/env python3
# Runs the built command over a real socket on a large station: a week of hours, 500 announcements
# and years of aired log. A host edits the first hour just before the first save. Then half of the
# announcements are marked urgent, they all gain a recording, and last every recording is trimmed.
import collections
import itertools
import json
import time
from pathlib import Path

import harness
from harness import Broadcast, entry, file_text, ids, stamp


def usual_items():
    layout = [("news", 300)] + [("show", 300), ("filler", 170), ("filler", 190)] * 5
    return [{**each, "title": "ᐅᓪᓛᒃᑯᑦ"} for each in harness.items(*layout)]


def with_ends(items):
    return list(zip(itertools.accumulate(each["seconds"] for each in items), items))


def programs(items):
    return [(end, each) for end, each in with_ends(items) if each["kind"] in ("news", "show")]


hours = {stamp(n): usual_items() for n in range(1, 169)}
edited_hour = usual_items()[::-1]
originals = {**hours, stamp(1): edited_hour}
aired = [
    {"item": str(next(ids)), "at": stamp(-1 - n / 4), "play": {"announcement": f"a{n}", "dialect": "north"}}
    for n in range(200_000)
]
assert len(json.dumps(aired)) > 16 << 20  # This is the HTTP client's usual limit on a reply.
dialects = ["north", "south"]
announcements = {
    f"a{n}": entry(
        f"a{n}",
        plays=9,
        expires=stamp(24 + n % 145),
        lengths=dict.fromkeys(("west", "north", "south"), 20 + n % 50),
        kind=["weather", "travel", "family"][n % 3],
    )
    for n in range(500)
}


class Edited(Broadcast):
    def save(self, start, sent):
        if self.revision == 0:
            self.hours[stamp(1)] = edited_hour
            self.revision += 1
        return super().save(start, sent)


server = Edited(stamp(0), hours, aired)


def patch_week():
    Path("week.json").write_text(file_text(dialects, announcements.values()))
    began = time.monotonic()
    ended = harness.run(server, "week.json")
    print(f"ran in {time.monotonic() - began:.1f} s")
    assert ended.returncode == 0, ended.stderr
    return ended.stdout


# Checks each hour, and counts the plays of each announcement.
def checked_plays():
    scheduled = collections.Counter()
    for n, (start, items) in enumerate(hours.items(), 1):
        assert sum(each["seconds"] for each in items) == 3600, start
        assert programs(items) == programs(originals[start]), start
        for end, each in with_ends(items):
            if each["kind"] == "announcement":
                request = announcements[each["play"]["announcement"]]
                assert stamp(n + end / 3600) <= request["expires"], each
                assert each["play"]["dialect"] in dialects, each
                scheduled[request["id"]] += 1
    return scheduled


def longest_music(until):
    longest = 0
    for n, items in enumerate(hours.values(), 1):
        if stamp(n) < until:
            for kind, stretch in itertools.groupby(items, lambda each: each["kind"]):
                if kind == "filler":
                    longest = max(longest, sum(each["seconds"] for each in stretch))
    return longest


report = patch_week()
assert report.endswith("Couldn't fit before expiring\n  none\n"), report[-500:]

# Each announcement has aired once, so eight of its nine plays were left.
assert checked_plays() == dict.fromkeys(announcements, 8)

revision = server.revision
assert patch_week() == report and server.revision == revision

for request in list(announcements.values())[::2]:
    request["urgent"] = True
report = patch_week()
assert "it made room for" in report and "it's urgent and can air sooner" in report

# The urgent plays fill the first two days, so an ordinary announcement may run out of filler.
scheduled = checked_plays()
for name, request in announcements.items():
    if scheduled[name] != 8:
        assert scheduled[name] < 8 and "urgent" not in request, name
        assert longest_music(request["expires"]) < request["recordings"][0]["seconds"], name

revision = server.revision
assert "Taken out" not in patch_week() and server.revision == revision

dialects.append("east")
for request in announcements.values():
    request["recordings"].append({**request["recordings"][0], "dialect": "east"})
report = patch_week()
checked_plays()
assert report.count("it was swapped for east") > 400

# It's as long as the others, so it could take any repeat. Each announcement has aired in north.
heard_in = {name: ["north"] for name in announcements}
for each in server.plays():
    heard_in[each["play"]["announcement"]].append(each["play"]["dialect"])
for name, heard in heard_in.items():
    assert "east" in heard or len(heard) == len(set(heard)), name

revision = server.revision
assert "Taken out" not in patch_week() and server.revision == revision

for request in announcements.values():
    for recording in request["recordings"]:
        recording["seconds"] -= 5
patch_week()
checked_plays()

# Each corrected recording fits where it was, so no urgent dialect is lost.
still_heard = {(name, "north") for name in announcements}
for each in server.plays():
    assert each["seconds"] == announcements[each["play"]["announcement"]]["recordings"][0]["seconds"], each
    still_heard.add((each["play"]["announcement"], each["play"]["dialect"]))
for name, heard in heard_in.items():
    assert "urgent" not in announcements[name] or all((name, dialect) in still_heard for dialect in heard), name

revision = server.revision
assert "Taken out" not in patch_week() and server.revision == revision
