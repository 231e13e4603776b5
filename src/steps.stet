// Decides what a run saves after one read of the station.
import ./picks
import ./planner
import ./precedence { Precedence }
import ./replacements
import ./requests { Announcement }
import ./stations { Change, Station }
import ./swaps
import ./withdrawals { Withdrawal }

pub data Step {
  changes: List<Change>,
  picked: List<Withdrawal> = [],  // Any other play that the changes lose gives way to a new one.
  precedence: Precedence,  // The next step begins with this, if all of the changes are saved.
}

pub fn next(announcements: [Announcement], station: Station, precedence: Precedence) -> Step {
  // Plays come out before others go in, so that no count is exceeded between two saves. That takes
  // time, so all but the replacements within an hour wait for a new reading of the clock.
  chosen = picks.choose(announcements, station, precedence)
  if not chosen.plays.is_empty() { return replacements.step_for(announcements, station, chosen) }

  // An ordinary announcement's swaps wait until booking can do no more.
  booked = planner.changes(announcements, station, chosen.precedence)
  changes = if booked.is_empty() { swaps.changes(announcements, station) } else { booked }
  Step { changes, precedence: chosen.precedence.reservations_only() }
}
