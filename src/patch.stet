// Reads the station, plans its hours and saves them.
import ./broadcast { Server }
import ./planner
import ./requests { Announcement }
import ./rules
import ./stations { Change, Station }
import ./withdrawals { Withdrawal }

pub data Outcome { station: Station, withdrawn: List<Withdrawal> }

fn save_all(
  server: Server,
  announcements: [Announcement],
  edit station: Station,
  changes: [Change],
) {
  for change in changes {
    if not rules.allows(announcements, station, change) { panic("a planned hour breaks the rules") }
    station.revision = server.save(station, change)
    station.apply(change)
  }
}

pub fn run(server: Server, announcements: [Announcement]) -> Outcome {
  var station = server.read_station()
  withdrawn = withdrawals.needed(announcements, station)

  // Plays come out before their replacements go in, so that no count is exceeded between two saves.
  removals = withdrawals.changes(station, withdrawn)
  save_all(server, announcements, edit station, removals)
  additions = planner.changes(announcements, station)
  save_all(server, announcements, edit station, additions)

  Outcome { station, withdrawn }
}
