// Reads the station, plans its hours and saves them.
import tasks
import ./broadcast { Conflict, Server }
import ./history { History, displaced }
import ./promises
import ./request_file { RequestFile }
import ./requests { Announcement }
import ./rules
import ./stations { Airing, Station }
import ./steps { Step }
import ./swaps
import ./withdrawals { Withdrawal }

const max_attempts = 10

pub data Outcome {
  announcements: List<Announcement>,
  station: Station,
  withdrawn: List<Withdrawal>,
}

// Checks and saves each of the step's changes, and records in `history` the plays that come out.
fn save_all(
  server: Server,
  file: RequestFile,
  announcements: [Announcement],
  edit station: Station,
  step: Step,
  edit history: History,
) {
  for change in step.changes {
    // `station` is as the saves have left it. Without this, main's claim takes a long search.
    invariant if Server.save called {
      last Server.save(_, earlier, saved, _) returned revision
        and station.revision == revision
        and saved.index < earlier.hours.size
        and identical(station.hours, earlier.hours.with_item_at(saved.index, saved.hour))
    } else {
      identical(station, old station)
    }

    if not rules.allows(announcements, station, change) { panic("a planned hour breaks the rules") }
    if not rules.allows_losses(announcements, station, change, step.picked) {
      panic("a planned hour loses a play that may not give way")
    }

    // A save that's never sent mustn't be reported, even if another run takes the same plays out.
    if not file.is_unchanged() { fail request_file.Changed {} }
    history.withdrawn.append(step.picked.filter(withdrawal => withdrawal.slot.hour == change.index))
    history.in_doubt = displaced(station, change, step.picked)
    station.revision = server.save(station, change, file)
    station.apply(change)
    history.withdrawn.append(replace(edit history.in_doubt, []))
  }

  // Nor is a plan reported or carried on with, if the file has changed since.
  if not file.is_unchanged() { fail request_file.Changed {} }
}

// The log may go back years, and a slow plan gives a host more time to edit first.
fn airings_of(announcements: [Announcement], aired: [Airing]) -> List<Airing> {
  claim result == promises.entries_for(announcements, aired)

  ids = Set.of(announcements.map(announcement => announcement.id))
  prove every id: Text { ids.has(id) == announcements.any(wanted => wanted.id == id) }
  aired.filter(airing => ids.has(airing.play.announcement))
}

// Returns none if there may be more to do. It adds the plays that come out to `history`, even if it
// then fails.
fn attempt(server: Server, edit file: RequestFile, edit history: History) -> Outcome? {
  announcements = file.read()
  var station = server.read_station()
  station.log.aired = airings_of(announcements, station.log.aired)

  history.catch_up(station)
  step = steps.next(announcements, station, history.precedence)
  already_out = history.withdrawn.size

  // If a conflict or a change to the file cuts the saves short, only the reservations still hold.
  history.precedence = step.precedence.reservations_only()
  save_all(server, file, announcements, edit station, step, edit history)
  history.precedence = step.precedence

  // A play that came out may be owed again, or have left room for another.
  may_have_more = not step.picked.is_empty()
    or history.withdrawn.size > already_out
    or (not step.changes.is_empty() and swaps.may_be_due(announcements, station))
  if may_have_more { return none }
  Outcome { announcements, station, withdrawn: history.withdrawn }
}

// After a conflict everything is read and counted again, because the edit may have added or removed
// a play. So it is after a change to the file. The hours that were saved already stay as they are.
pub fn run(server: Server, take file: RequestFile) -> Outcome {
  var history = History {}
  for read in 1..=max_attempts {
    // So what's parsed is still what came through the pipe.
    invariant if file.is_piped { identical(file, old file) }

    patched = attempt(server, edit file, edit history) catch e {
      match e {
        // The pause is random, so that two runs don't keep colliding.
        Conflict(_) => _ = tasks.sleep(1ms * (500 + Random.below(1000)))
        request_file.Changed(_) if read < max_attempts => {}
        else => fail e
      }

      continue
    }

    if patched is some(outcome) { return outcome }
  }

  fail Conflict {}
}
