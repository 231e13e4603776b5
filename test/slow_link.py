#!/usr/bin/env python3
# On a slow link, a long log or a week of hours takes longer than the 10 seconds that the HTTP client
# usually gives a call. Here each arrives steadily over 12.
import http.server
import json
import os
import subprocess
import threading
import time

now = "2027-03-01T09:00:00Z"
airing = {"at": "2027-03-01T08:05:00Z", "play": {"announcement": "storm", "dialect": "north"}}
storm = {"id": "storm", "kind": "weather", "community": "Igloolik", "plays": 2, "expires": "2027-03-01T10:00:00Z"}
storm["recordings"] = [{"dialect": "north", "seconds": 45}]
hour = {"start": now, "items": [{"kind": "news", "seconds": 300}, {"kind": "filler", "seconds": 45}]}


class Broadcast(http.server.BaseHTTPRequestHandler):
    def do_GET(self):
        if self.path == "/aired":
            self.reply({"complete_until": now, "aired": [airing]}, seconds=12)
        else:
            self.reply({"revision": "1", "now": now, "hours": [hour]}, seconds=12)

    def do_PUT(self):
        self.rfile.read(int(self.headers["Content-Length"]))
        self.reply({"revision": "2"}, seconds=0)

    def reply(self, value, seconds):
        body = json.dumps(value).encode()
        self.send_response(200)
        self.send_header("Content-Length", str(len(body)))
        self.end_headers()
        for byte in body:
            time.sleep(seconds / len(body))
            self.wfile.write(bytes([byte]))

    def log_message(self, *_):
        pass


server = http.server.HTTPServer(("127.0.0.1", int(os.environ["PORT"])), Broadcast)
threading.Thread(target=server.serve_forever, daemon=True).start()
with open("storm.json", "w") as file:
    json.dump({"communities": [{"name": "Igloolik", "dialects": ["north"]}], "announcements": [storm]}, file)

settings = {**os.environ, "BROADCAST_URL": f"http://127.0.0.1:{server.server_port}"}
report = subprocess.check_output([os.environ["PROGRAM"], "storm.json"], env=settings, timeout=120)
assert report.startswith(b"Aired\n  2027-03-01T08:05:00Z  storm"), report
assert b"Scheduled\n  2027-03-01T09:05:00Z  storm" in report, report
