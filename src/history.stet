// What a run remembers from one read of the station to the next.
import ./hours { Version }
import ./room
import ./stations { Station }
import ./withdrawals { Withdrawal }

pub data History {
  withdrawn: List<Withdrawal> = [],
  in_doubt: List<Withdrawal> = [],  // These were to give way in a save that failed.

  // The urgent dialects whose corrected recordings fit where a play was, each with its start there.
  corrected: Map<Version, Moment> = Map(),
  pinned: List<Version> = [],  // Those of them that go ahead of the turns.

  // The order of the opening plays, if some have been saved and the rest wait for the next read.
  due: List<Version> = [],
}

// The order of the opening plays holds until they've been planned for saving, or something changes.
pub fn History.end_plan(edit self) {
  @pinned.clear()
  @due.clear()
}

// Settles which plays really came out, by a new read of the station.
pub fn History.catch_up(edit self, station: Station) {
  // A save whose reply is lost ends in a conflict too, though it went through.
  scheduled = station.scheduled()
  @withdrawn.append(@in_doubt.filter(withdrawal => room.was_taken(withdrawal, scheduled)))
  @in_doubt.clear()

  // The save that was to take these out may have been refused.
  remaining = Set.of(station.hours.flat_map(hour => hour.items.map(item => item.id)))
  @withdrawn.retain(withdrawal => not remaining.has(withdrawal.slot.item))
}
