// Reads the station, plans its hours and saves them.
import tasks
import ./broadcast { Conflict, Server }
import ./openings
import ./planner
import ./promises
import ./requests { Announcement }
import ./room
import ./rules
import ./stations { Airing, Change, Station }
import ./swaps
import ./withdrawals { Withdrawal }

const max_attempts = 10

pub data Outcome { station: Station, withdrawn: List<Withdrawal> }

// A play gives way in the save that adds the new one, so it never comes out for nothing. It's
// added to `withdrawn` after that save, or left in `in_doubt` if the save fails.
fn save_all(
  server: Server,
  announcements: [Announcement],
  edit station: Station,
  changes: [Change],
  edit withdrawn: List<Withdrawal>,
  edit in_doubt: List<Withdrawal>,
) {
  for change in changes {
    if not rules.allows(announcements, station, change) { panic("a planned hour breaks the rules") }
    in_doubt = room.displaced(announcements, station, change)
    station.revision = server.save(station, change)
    station.apply(change)
    withdrawn.append(replace(edit in_doubt, []))
  }
}

// The log may go back years, and a slow plan gives a host more time to edit first.
fn airings_of(announcements: [Announcement], aired: [Airing]) -> List<Airing> {
  claim result == promises.entries_for(announcements, aired)

  ids = Set.of(announcements.map(announcement => announcement.id))
  prove every id: Text { ids.has(id) == announcements.any(wanted => wanted.id == id) }
  aired.filter(airing => ids.has(airing.play.announcement))
}

// Returns the patched station, or none if there may be more to do. It adds the plays that come out
// to `withdrawn`, even if it then fails.
fn attempt(
  server: Server,
  announcements: [Announcement],
  edit withdrawn: List<Withdrawal>,
  edit in_doubt: List<Withdrawal>,
) -> Station? {
  var station = server.read_station()
  station.log.aired = airings_of(announcements, station.log.aired)

  // A save whose reply is lost ends in a conflict too, though it went through.
  scheduled = station.scheduled()
  withdrawn.append(in_doubt.filter(withdrawal => room.was_taken(withdrawal, scheduled)))
  in_doubt.clear()

  // An earlier attempt may not have got as far as these.
  remaining = Set.of(station.hours.flat_map(hour => hour.items.map(item => item.id)))
  withdrawn.retain(withdrawal => not remaining.has(withdrawal.slot.item))
  unwanted = withdrawals.needed(announcements, station)
  for_openings =
    openings.withdrawals_needed(announcements, withdrawals.after(station, unwanted), withdrawn)
  needed = unwanted + for_openings
  withdrawn.extend(needed)

  // Plays come out before their replacements go in, so that no count is exceeded between two saves.
  // That takes time, so the replacements wait for a new reading of the clock.
  removals = withdrawals.changes(station, needed)
  if not removals.is_empty() {
    save_all(server, announcements, edit station, removals, edit withdrawn, edit in_doubt)
    return none
  }

  already_out = withdrawn.size

  // An ordinary announcement's swaps wait until booking can do no more.
  booked = planner.changes(announcements, station, withdrawn)
  additions = if booked.is_empty() { swaps.changes(announcements, station) } else { booked }
  save_all(server, announcements, edit station, additions, edit withdrawn, edit in_doubt)

  if additions.is_empty() { return station }
  if withdrawn.size > already_out or swaps.may_be_due(announcements, station) {
    none
  } else {
    station
  }
}

// After a conflict everything is read and counted again, because the edit may have added or removed
// a play. The hours that were saved already stay as they are.
pub fn run(server: Server, announcements: [Announcement]) -> Outcome {
  var withdrawn = List<Withdrawal>(), in_doubt = List<Withdrawal>()
  for _ in 0..max_attempts {
    patched = attempt(server, announcements, edit withdrawn, edit in_doubt) catch Conflict(_) {
      // The pause is random, so that two runs don't keep colliding.
      _ = tasks.sleep(1ms * (500 + Random.below(1000)))
      continue
    }

    if patched is some(station) { return Outcome { station, withdrawn } }
  }

  fail Conflict {}
}
