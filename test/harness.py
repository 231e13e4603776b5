# What the scripts share: a broadcast server on a real socket, and a way to run the command against it.
import datetime
import http.server
import itertools
import json
import os
import subprocess
import threading
import urllib.parse

ids = map(str, itertools.count())


# The API that README.md describes, with a stopped clock. `hours` maps each start to its items. A script
# overrides a method to make the server misbehave.
class Broadcast:
    def __init__(self, now, hours, aired=()):
        self.now, self.hours, self.aired = now, hours, aired
        self.revision = 0
        self.saves = 0  # This counts the refused ones too.

    def read_log(self):
        return {"complete_until": self.now, "aired": self.aired}

    def read_hours(self):
        listed = [{"start": start, "items": items} for start, items in self.hours.items()]
        return {"revision": str(self.revision), "now": self.now, "hours": listed}

    # Returns the status and the reply.
    def save(self, start, sent):
        self.saves += 1
        if sent["revision"] != str(self.revision):
            return 409, {}

        self.hours[start] = [{"id": next(ids), **each} for each in sent["items"]]
        self.revision += 1
        return 200, {"revision": str(self.revision)}

    def declares_length(self):
        return True

    def send(self, path, body, socket):
        socket.write(body)

    def plays(self):
        return [each for items in self.hours.values() for each in items if each["kind"] == "announcement"]


class Handler(http.server.BaseHTTPRequestHandler):
    def do_GET(self):
        broadcast = self.server.broadcast
        self.reply(200, broadcast.read_log() if self.path == "/aired" else broadcast.read_hours())

    def do_PUT(self):
        sent = json.loads(self.rfile.read(int(self.headers["Content-Length"])))
        start = urllib.parse.unquote(self.path.removeprefix("/hours/"))
        self.reply(*self.server.broadcast.save(start, sent))

    def reply(self, status, value):
        body = json.dumps(value).encode()
        self.send_response(status)
        if self.server.broadcast.declares_length():
            self.send_header("Content-Length", str(len(body)))
        self.end_headers()
        self.server.broadcast.send(self.path.partition("?")[0], body, self.wfile)

    def log_message(self, *_):
        pass


# Runs the command on a file, and returns how it ended. The server listens only for that long.
def run(broadcast, file, stdin="", program=None):
    with http.server.HTTPServer(("127.0.0.1", int(os.environ.get("PORT", 0))), Handler) as server:
        server.broadcast = broadcast
        threading.Thread(target=server.serve_forever, kwargs={"poll_interval": 0.01}, daemon=True).start()
        settings = {**os.environ, "BROADCAST_URL": f"http://127.0.0.1:{server.server_port}"}
        command = [program or os.environ["PROGRAM"], file]
        try:
            return subprocess.run(command, env=settings, input=stdin, capture_output=True, text=True, timeout=120)
        finally:
            server.shutdown()


# A time that's this many hours into 2027-03-01, written as the command writes it in an address.
def stamp(hours):
    moment = datetime.datetime(2027, 3, 1) + datetime.timedelta(hours=hours)
    return moment.strftime("%Y-%m-%dT%H:%M:%S.000Z")


def items(*layout):
    return [{"id": next(ids), "kind": kind, "seconds": seconds} for kind, seconds in layout]


# An announcement for Igloolik. `lengths` has the seconds of each dialect's recording.
def entry(name, plays, expires, lengths, kind="weather"):
    return {
        "id": name,
        "kind": kind,
        "community": "Igloolik",
        "plays": plays,
        "expires": expires,
        "recordings": [{"dialect": dialect, "seconds": seconds} for dialect, seconds in lengths.items()],
    }


def file_text(dialects, entries):
    return json.dumps({"communities": [{"name": "Igloolik", "dialects": dialects}], "announcements": list(entries)})
