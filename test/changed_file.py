#!/usr/bin/env python3
# On a real disk, the file is changed from four plays to one while the run waits for the log, in each way
# that an editor might. A piped-in file is read just once.
import os
import threading
from pathlib import Path

from harness import Broadcast, entry, file_text, items, run, stamp


def storm(plays):
    return file_text(["NB"], [entry("storm", plays, stamp(9), {"NB": 45})])


def write(name, plays):
    Path(name).write_text(storm(plays))


def replace(name):
    write("draft.json", 1)
    os.replace("draft.json", name)


class Interrupted(Broadcast):
    def __init__(self, meanwhile):
        super().__init__(stamp(8), {stamp(8): items(("filler", 3600))})
        self.meanwhile = meanwhile
        self.plays_sent = 0

    def read_log(self):
        self.meanwhile()
        return super().read_log()

    def save(self, start, sent):
        self.plays_sent += sum("play" in item for item in sent["items"])
        return super().save(start, sent)


# Returns the exit code, and the number of plays in all of the saves.
def outcome(name, meanwhile=lambda: None):
    write("storm.json", 4)
    server = Interrupted(meanwhile)
    return run(server, name, stdin=storm(4)).returncode, server.plays_sent


os.symlink("storm.json", "link.json")
for name in ("storm.json", "link.json"):
    assert outcome(name, lambda: write("storm.json", 1)) == (0, 1), name
    assert outcome(name, lambda: replace("storm.json")) == (0, 1), name
    assert outcome(name, lambda: os.remove("storm.json")) == (2, 0), name
assert outcome("link.json", lambda: replace("link.json")) == (0, 1)

assert outcome("/dev/stdin") == (0, 4)
os.mkfifo("pipe")
threading.Thread(target=write, args=("pipe", 4), daemon=True).start()
assert outcome("pipe") == (0, 4)
