# Runs the command once against a practice server, which starts afresh each time and then stops.
import sys
from pathlib import Path

sys.path.insert(0, str(Path(__file__).resolve().parent.parent / "test"))
from harness import Broadcast, items, run, stamp

if len(sys.argv) != 3:
    sys.exit("usage: python3 example/practice.py PROGRAM FILE")

airing = {"at": "2027-03-01T08:05:00Z", "play": {"announcement": "blizzard-0301", "dialect": "North Baffin"}}
server = Broadcast(stamp(9), {stamp(10): items(("news", 300), ("filler", 80), ("show", 3220))}, [airing])

ended = run(server, sys.argv[2], program=sys.argv[1])
sys.stdout.write(ended.stdout)
sys.stderr.write(ended.stderr)
sys.exit(ended.returncode)
