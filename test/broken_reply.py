#!/usr/bin/env python3
# Over a real socket, a reply to GET /aired or GET /hours stops halfway, with or without a declared length.
import itertools
from pathlib import Path

from harness import Broadcast, entry, file_text, items, run, stamp

layout = [("news", 300), ("show", 1380), ("filler", 120), ("show", 1680), ("filler", 120)]


class Breaking(Broadcast):
    def __init__(self, broken_path, breaks, has_length):
        super().__init__(stamp(8), {stamp(n): items(*layout) for n in (8, 9)})
        self.broken_path, self.breaks, self.has_length = broken_path, breaks, has_length
        self.reads = 0

    def declares_length(self):
        return self.has_length

    def send(self, path, body, socket):
        self.reads += path == self.broken_path
        is_cut = path == self.broken_path and self.reads <= self.breaks
        socket.write(body[: len(body) // 2] if is_cut else body)


Path("ice.json").write_text(file_text(["NB"], [entry("ice", 1, stamp(10), {"NB": 40})]))

for path, has_length in itertools.product(("/aired", "/hours"), (True, False)):
    server = Breaking(path, 1, has_length)
    once = run(server, "ice.json")
    assert (once.returncode, server.reads, server.saves) == (0, 2, 1), once
    assert "Scheduled\n  2027-03-01T08:28:00Z  ice (weather, Igloolik) in NB\n" in once.stdout, once

    server = Breaking(path, float("inf"), has_length)
    always = run(server, "ice.json")
    assert (always.returncode, always.stdout, server.reads, server.saves) == (1, "", 3, 0), always
