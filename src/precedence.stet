// Which urgent dialects come before others, when the opening plays are planned. Without this they'd
// just take turns, and a dialect that plays came out for could end up with none.
import ./hours { Version }
import ./withdrawals { Withdrawal }

pub data Precedence {
  // Each of these has one of its announcement's `plays` reserved, and comes with the start of the
  // earliest place that was left for it.
  corrected: Map<Version, Moment> = Map(),  // Its corrected recording fits where a play was.
  promised: Map<Version, Moment> = Map(),   // It's to air sooner, or to be swapped in.

  // These are booked before the turns begin.
  ahead: List<Version> = [],  // Reserved ones that the turns would leave with no place.
  due: List<Version> = [],    // Then the opening plays of a plan that's partly saved, in its order.
}

// If `plays` can't cover every dialect, the higher ranks have it. A sound play came out for a
// promised one, while a corrected one's would have had to go anyway.
pub table Reservation | rank: Int {
  unreserved          | 0
  corrected           | 1
  promised            | 2
}

pub fn Precedence.reservation(self, version: Version) -> Reservation {
  if @promised.has(version) { return :promised }
  if @corrected.has(version) { :corrected } else { :unreserved }
}

// Reserves a play for each version that these sound plays came out for, and passes over the rest.
pub fn Precedence.promise(edit self, withdrawn: [Withdrawal]) {
  for withdrawal in withdrawn {
    if withdrawal.reason is not :can_air_sooner | :swapped(_) { continue }

    edit earliest = @promised.get_or_insert(withdrawal.successor(), withdrawal.slot.start)
    earliest = min(earliest, withdrawal.slot.start)
  }
}

// Those that go ahead are booked in order of this, so that none takes the place that a later one
// left.
pub fn Precedence.place_left_for(self, version: Version) -> Moment {
  promised = @promised.get(version) else return @corrected[version]
  min(promised, @corrected.get(version) else promised)
}

// A reservation lasts for the whole run, but `ahead` and `due` belong to one plan.
pub fn Precedence.reservations_only(self) -> Precedence {
  Precedence { corrected: @corrected, promised: @promised }
}
