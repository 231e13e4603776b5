// What a run remembers from one read of the station to the next.
import ./precedence { Precedence }
import ./stations { Change, Slot, Station }
import ./withdrawals { Reason, Withdrawal }

pub data History {
  withdrawn: List<Withdrawal> = [],
  in_doubt: List<Withdrawal> = [],  // These were to give way in a save that failed.
  precedence: Precedence = Precedence {},
}

// Settles which plays really came out, by a new read of the station.
pub fn History.catch_up(edit self, station: Station) {
  // A save whose reply is lost ends in a conflict too, though it went through.
  scheduled = station.scheduled()
  @withdrawn.append(@in_doubt.filter(withdrawal => was_taken(withdrawal, scheduled)))
  @in_doubt.clear()

  // The save that was to take these out may have been refused.
  remaining = Set.of(station.hours.flat_map(hour => hour.items.map(item => item.id)))
  @withdrawn.retain(withdrawal => not remaining.has(withdrawal.slot.item))

  // Nothing is promised for a play that turns out to have stayed.
  @precedence.promised.clear()
  @precedence.promise(@withdrawn)
}

// Why `lost` came out, given that `winner` has some of its seconds.
fn reason_for(lost: Slot, winner: Slot) -> Reason {
  if winner.play.announcement == lost.play.announcement { return :swapped(winner.play.dialect) }
  :made_room(winner.play.announcement)
}

// Returns the plays whose place a change gives to a new one, other than the `picked` ones. The
// reason names the earliest new play there.
pub fn displaced(station: Station, change: Change, picked: [Withdrawal]) -> List<Withdrawal> {
  new_plays = stations.slots_in(change.index, change.hour)
  lost_plays = stations.slots_in(change.index, station.hours[change.index])
    .filter(slot => not new_plays.has(slot) and not picked.any(other => other.slot == slot))
  lost_plays.filter_map(lost => {
    winner = try new_plays.first_where(slot => slot.overlaps(lost))
    Withdrawal { slot: lost, reason: reason_for(lost, winner) }
  })
}

// Whether the play's place has gone to the announcement or the dialect that it came out for.
fn was_taken(withdrawal: Withdrawal, scheduled: [Slot]) -> Bool {
  scheduled.any(slot => {
    slot.overlaps(withdrawal.slot) and reason_for(withdrawal.slot, slot) == withdrawal.reason
  })
}
