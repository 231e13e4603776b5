#!/usr/bin/env python3
# On a slow link, a long log or a week of hours takes longer than the 10 seconds that the HTTP client
# usually gives a call. Here each arrives steadily over 12.
import time
from pathlib import Path

from harness import Broadcast, entry, file_text, items, run, stamp


class Slow(Broadcast):
    def send(self, path, body, socket):
        seconds = 12 if path in ("/aired", "/hours") else 0
        for byte in body:
            time.sleep(seconds / len(body))
            socket.write(bytes([byte]))


airing = {"at": "2027-03-01T08:05:00Z", "play": {"announcement": "storm", "dialect": "north"}}
server = Slow(stamp(9), {stamp(9): items(("news", 300), ("filler", 45))}, [airing])
Path("storm.json").write_text(file_text(["north"], [entry("storm", 2, stamp(10), {"north": 45})]))

ended = run(server, "storm.json")
assert ended.returncode == 0, ended
assert ended.stdout.startswith("Aired\n  2027-03-01T08:05:00Z  storm"), ended
assert "Scheduled\n  2027-03-01T09:05:00Z  storm" in ended.stdout, ended
