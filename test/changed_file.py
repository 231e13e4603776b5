#!/usr/bin/env python3
# On a real disk, the file is changed from four plays to one while the run waits for the log, in each way
# that an editor might. A piped-in file is read just once.
import http.server
import json
import os
import subprocess
import threading

now = "2027-03-01T08:00:00Z"


def storm(plays):
    entry = {"id": "storm", "kind": "weather", "community": "Pond", "plays": plays, "expires": "2027-03-01T09:00:00Z"}
    entry["recordings"] = [{"dialect": "NB", "seconds": 45}]
    return json.dumps({"communities": [{"name": "Pond", "dialects": ["NB"]}], "announcements": [entry]})


def write(name, plays):
    with open(name, "w") as file:
        file.write(storm(plays))


def replace(name):
    write("draft.json", 1)
    os.replace("draft.json", name)


class Broadcast(http.server.BaseHTTPRequestHandler):
    def do_GET(self):
        if self.path == "/aired":
            server.meanwhile()
            self.reply({"complete_until": now, "aired": []})
        else:
            hour = {"start": now, "items": [{"kind": "filler", "seconds": 3600}]}
            self.reply({"revision": "1", "now": now, "hours": [hour]})

    def do_PUT(self):
        sent = json.loads(self.rfile.read(int(self.headers["Content-Length"])))
        server.plays += sum("play" in item for item in sent["items"])
        self.reply({"revision": "2"})

    def reply(self, value):
        body = json.dumps(value).encode()
        self.send_response(200)
        self.send_header("Content-Length", str(len(body)))
        self.end_headers()
        self.wfile.write(body)

    def log_message(self, *_):
        pass


# Returns the exit code, and the number of plays that were saved.
def run(name, meanwhile=lambda: None):
    write("storm.json", 4)
    server.meanwhile, server.plays = meanwhile, 0
    settings = {**os.environ, "BROADCAST_URL": f"http://127.0.0.1:{server.server_port}"}
    command = [os.environ["PROGRAM"], name]
    ended = subprocess.run(command, env=settings, input=storm(4), text=True, stdout=subprocess.PIPE, timeout=120)
    return ended.returncode, server.plays


server = http.server.HTTPServer(("127.0.0.1", int(os.environ["PORT"])), Broadcast)
threading.Thread(target=server.serve_forever, daemon=True).start()

os.symlink("storm.json", "link.json")
for name in ("storm.json", "link.json"):
    assert run(name, lambda: write("storm.json", 1)) == (0, 1), name
    assert run(name, lambda: replace("storm.json")) == (0, 1), name
    assert run(name, lambda: os.remove("storm.json")) == (2, 0), name
assert run("link.json", lambda: replace("link.json")) == (0, 1)

assert run("/dev/stdin") == (0, 4)
os.mkfifo("pipe")
threading.Thread(target=write, args=("pipe", 4), daemon=True).start()
assert run("pipe") == (0, 4)
