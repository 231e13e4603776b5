#!/usr/bin/env python3
# Over a real socket, a reply to GET /aired or GET /hours stops halfway, with or without a declared length.
import http.server
import itertools
import json
import os
import subprocess
import threading

now = "2027-03-01T08:00:00Z"
layout = [("news", 300), ("show", 1380), ("filler", 120), ("show", 1680), ("filler", 120)]
hours = [
    {"start": start, "items": [{"kind": kind, "seconds": seconds} for kind, seconds in layout]}
    for start in (now, "2027-03-01T09:00:00Z")
]
ice = {
    "id": "ice",
    "kind": "weather",
    "community": "Pond",
    "plays": 1,
    "expires": "2027-03-01T10:00:00Z",
    "recordings": [{"dialect": "NB", "seconds": 40}],
}


class Broadcast(http.server.BaseHTTPRequestHandler):
    def do_GET(self):
        path = self.path.partition("?")[0]
        server.reads += path == server.broken_path
        is_cut = path == server.broken_path and server.reads <= server.breaks
        if path == "/aired":
            self.reply({"complete_until": now, "aired": []}, is_cut)
        else:
            self.reply({"revision": "1", "now": now, "hours": hours}, is_cut)

    def do_PUT(self):
        self.rfile.read(int(self.headers["Content-Length"]))
        server.saves += 1
        self.reply({"revision": "2"})

    def reply(self, value, is_cut=False):
        body = json.dumps(value).encode()
        self.send_response(200)
        if server.declares_length:
            self.send_header("Content-Length", str(len(body)))
        self.end_headers()
        self.wfile.write(body[: len(body) // 2] if is_cut else body)

    def log_message(self, *_):
        pass


def run(path, breaks, declares_length):
    server.broken_path, server.breaks, server.declares_length = path, breaks, declares_length
    server.reads = server.saves = 0
    settings = {**os.environ, "BROADCAST_URL": f"http://127.0.0.1:{server.server_port}"}
    return subprocess.run([os.environ["PROGRAM"], "ice.json"], env=settings, capture_output=True, timeout=120)


server = http.server.HTTPServer(("127.0.0.1", int(os.environ["PORT"])), Broadcast)
threading.Thread(target=server.serve_forever, daemon=True).start()
with open("ice.json", "w") as file:
    json.dump({"communities": [{"name": "Pond", "dialects": ["NB"]}], "announcements": [ice]}, file)

for path, declares_length in itertools.product(("/aired", "/hours"), (True, False)):
    once = run(path, 1, declares_length)
    assert (once.returncode, server.reads, server.saves) == (0, 2, 1), once
    assert b"Scheduled\n  2027-03-01T08:28:00Z  ice (weather, Pond) in NB\n" in once.stdout, once

    always = run(path, float("inf"), declares_length)
    assert (always.returncode, always.stdout, server.reads, server.saves) == (1, b"", 3, 0), always
