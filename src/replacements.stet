// Takes plays out. If an urgent one's announcement is to open in the same hour, that's done in the
// same save, so that the server always has one or the other.
import ./openings
import ./picks { Picks }
import ./plans { Booking }
import ./precedence { Precedence }
import ./requests { Announcement }
import ./room
import ./stations { PlaysOwed, Station }
import ./steps { Step }
import ./withdrawals { Withdrawal }

// A play that's over the number has no replacement.
fn replaces(opening: Booking, withdrawal: Withdrawal) -> Bool {
  opening.hour == withdrawal.slot.hour
    and opening.play.announcement == withdrawal.slot.play.announcement
    and withdrawal.reason != :excess
}

// Whether the opening play is also in the very dialect that the play comes out for.
fn is_own_replacement(opening: Booking, withdrawal: Withdrawal) -> Bool {
  replaces(opening, withdrawal) and opening.play.version() == withdrawal.successor()
}

// An announcement that's over its number can't gain a play. So this returns just enough to bring it
// down before its replacements go in, and leaves a play for each of those.
fn surplus(picked: [Withdrawal], planned: [Booking], owed: PlaysOwed) -> List<Withdrawal> {
  blocked = planned.filter(opening => {
    owed[opening.play.announcement] < 0 and picked.any(taken => replaces(opening, taken))
  })

  var others = copy picked
  for opening in blocked {
    own = others.find_where(taken => is_own_replacement(opening, taken))
    if (own else others.find_where(taken => replaces(opening, taken))) is some(index) {
      _ = others.remove(index)
    }
  }

  ids = Set.of(blocked.map(opening => opening.play.announcement))
  ids.keys().flat_map(id => {
    copy others.filter(taken => taken.slot.play.announcement == id).first_items(-owed[id])
  })
}

// Returns the opening plays for the hours that have a replacement. The hours are saved in order,
// and no save may take an announcement past its number, so some may be left for the next read.
fn added_at_once(
  picked: [Withdrawal],
  planned: [Booking],
  take owed: PlaysOwed,
  hour_count: Size,
) -> List<Booking> {
  claim every opening in result { planned.has(opening) }

  var added = List<Booking>()
  for hour in 0..hour_count {
    leaving = picked.filter(taken => taken.slot.hour == hour)
    for taken in leaving { owed[taken.slot.play.announcement] += 1 }

    in_hour = planned.filter(opening => opening.hour == hour)
    if not in_hour.any(opening => leaving.any(taken => replaces(opening, taken))) { continue }

    own_first =
      in_hour.sorted_by(opening => not leaving.any(taken => is_own_replacement(opening, taken)))
    for opening in own_first {
      edit still_owed = owed[opening.play.announcement]
      if still_owed <= 0 { continue }
      still_owed -= 1
      added.push(opening)
    }
  }

  added
}

// Has one change for each hour that loses a play, earliest first. If they add some of the opening
// plays, all of those become due, so that the next step keeps to their order.
pub fn step_for(announcements: [Announcement], station: Station, picks: Picks) -> Step {
  // This doesn't rely on the check before a save.
  claim every change in result.changes {
    change.index < station.hours.size
      and plans.gains_only_requested(announcements, station.hours[change.index], change.hour)
  }

  Picks { plays: picked, precedence } = picks
  cleared = withdrawals.after(station, picked)
  movable = room.movable(announcements, cleared)
  planned = openings.plan(announcements, room.without(cleared, movable), precedence).bookings

  owed = station.plays_owed(announcements)
  first_out = surplus(picked, planned, owed)
  if not first_out.is_empty() {
    return Step { changes: withdrawals.changes(station, first_out), picked, precedence }
  }

  added = added_at_once(picked, planned, owed, station.hours.size)
  overlapped = movable.filter(play => added.any(opening => play.is_under(opening)))
  replaced = plans.changes_for(room.without(cleared, overlapped), added)
  changes = withdrawals.changes(station, picked)
    .map(removal => replaced.first_where(change => change.index == removal.index) else removal)

  due = if added.is_empty() {
    precedence.due
  } else {
    planned.map(opening => opening.play.version())
  }

  Step { changes, picked, precedence: Precedence { ..precedence, due } }
}
