// Which plays give way to an urgent one, and the check on what a save that adds plays takes out.
import ./gaps { Gap }
import ./plans { Booking }
import ./promises
import ./requests { Announcement }
import ./stations { Change, Slot, Station }
import ./withdrawals { Withdrawal }

// A play that may give way. It runs from `from` up to `to`, in seconds into the hour at that index,
// and its announcement lasts until `expires`.
pub data Movable { item: Text?, hour: Size, from: Int, to: Int, expires: Moment }

pub fn Movable.is_under(self, booking: Booking) -> Bool { booking.overlaps(@hour, @from, @to) }

fn Movable.gives_way_to_repeat(self, expires: Moment) -> Bool { @expires > expires }

// Returns the plays of the file's ordinary announcements that can still be changed, earliest first.
pub fn movable(announcements: [Announcement], station: Station) -> List<Movable> {
  ordinary = announcements.filter(announcement => not announcement.urgent)
  expiries = Map.of(ordinary, announcement => (announcement.id, announcement.expires))
  station.changeable().filter_map(slot => Movable {
    item: slot.item,
    hour: slot.hour,
    from: (slot.start - station.hours[slot.hour].start).seconds(),
    to: (slot.end - station.hours[slot.hour].start).seconds(),
    expires: try expiries.get(slot.play.announcement),
  })
}

// Returns the station with filler in place of these saved plays.
pub fn without(station: Station, plays: [Movable]) -> Station {
  claim result.hours.size == station.hours.size
  claim every index, hour in result.hours { plans.gains_no_play(station.hours[index], hour) }

  ids = Set.of(plays.filter_map(play => play.item))
  Station { ..station, hours: station.hours.map(hour => hour.without_plays(ids)) }
}

// Returns what counts as filler to a repeat with this expiry. `free` has all of the `in_place`
// plays as filler, so this cuts out the ones that don't give way. Both lists are earliest first.
pub fn for_repeat(expires: Moment, free: [Gap], in_place: [Movable]) -> List<Gap> {
  claim every station: Station {
    if gaps.are_in(free, station) { gaps.are_in(result, station) }
  }

  if in_place.is_empty() { return free }  // This is quicker, for the ordinary announcements.

  var open = List<Gap>(), next = 0
  for gap in free {
    var from = gap.from
    while in_place.get(next) is some(play) and (play.hour, play.from) < (gap.hour, gap.to) {
      next += 1
      if play.hour < gap.hour or play.gives_way_to_repeat(expires) { continue }
      if from < play.from { open.push(Gap { ..gap, from, to: play.from }) }
      from = max(from, play.to)
    }

    if from < gap.to { open.push(Gap { ..gap, from }) }
  }

  open
}

// Takes out the plays under a repeat. Returns false, and leaves them, if one doesn't give way to
// it.
pub fn clear_for(repeat: Booking, edit in_place: List<Movable>) -> Bool {
  is_blocked =
    in_place.any(play => play.is_under(repeat) and not play.gives_way_to_repeat(repeat.expires))
  if not is_blocked { in_place.retain(play => not play.is_under(repeat)) }
  not is_blocked
}

fn is_urgent(announcements: [Announcement], slot: Slot) -> Bool {
  announcements.any(wanted => wanted.urgent and wanted.id == slot.play.announcement)
}

fn is_swap(station: Station, removed: [Slot], lost: Slot, winner: Slot) -> Bool {
  claim result == promises.is_swap(station, removed, lost, winner)
  claim if result { promises.can_be_heard(station, removed, lost.play) }

  if winner.start != lost.start or winner.play.announcement != lost.play.announcement {
    return false
  }

  (given_up, gained) = (lost.play.version(), winner.play.version())
  scheduled = station.scheduled()
  had_play = station.log.aired.any(airing => airing.play.version() == gained)
    or scheduled.any(slot => slot.play.version() == gained)
  keeps_play = station.log.aired.any(airing => airing.play.version() == given_up)
    or scheduled.any(
      slot => slot.play.version() == given_up
        and station.now <= slot.start < lost.start
        and not removed.has(slot)
    )
  keeps_play and not had_play
}

// Returns the plays that a change takes out for the ones that it adds. It goes by the hour that's
// about to be saved, and not by the planner's bookings, so that it's a check on the planner too.
// If the change replaces an urgent play, it may also take out the `picked` ones, which aren't
// returned.
pub fn displaced(
  announcements: [Announcement],
  station: Station,
  change: Change,
  picked: [Withdrawal] = [],
) -> List<Withdrawal> {
  claim promises.only_makes_room_or_swaps(announcements, station, change, picked)

  old_plays = stations.slots_in(change.index, station.hours[change.index])
  new_plays = stations.slots_in(change.index, change.hour)
  added = new_plays.filter(slot => not old_plays.has(slot))
  removed = old_plays.filter(slot => not new_plays.has(slot))

  // This ties the two lists to the terms that the claim uses.
  prove added == promises.added(station, change) and removed == promises.removed(station, change)
  if added.is_empty() { return [] }

  replaces_urgent = removed.any(lost => {
    is_urgent(announcements, lost)
      and added.any(winner => winner.play.announcement == lost.play.announcement)
  })

  var taken = List<Withdrawal>()
  for slot in removed {
    if replaces_urgent and picked.any(withdrawal => withdrawal.slot == slot) { continue }
    if is_urgent(announcements, slot) { panic("an urgent play was planned to give way") }
    if added.first_where(play => is_swap(station, removed, slot, play)) is some(winner) {
      taken.push(Withdrawal { slot, reason: :swapped(winner.play.dialect) })
      continue
    }

    earliest = added.first_where(play => play.overlaps(slot) and is_urgent(announcements, play))
      else panic("a play was planned to give way for nothing")
    taken.push(Withdrawal { slot, reason: :made_room(earliest.play.announcement) })
  }

  taken
}

// Whether the play's place has gone to the announcement or the dialect that it came out for.
pub fn was_taken(withdrawal: Withdrawal, scheduled: [Slot]) -> Bool {
  scheduled.filter(slot => slot.overlaps(withdrawal.slot)).any(slot => {
    if slot.play.announcement == withdrawal.slot.play.announcement {
      withdrawal.reason == :swapped(slot.play.dialect)
    } else {
      withdrawal.reason == :made_room(slot.play.announcement)
    }
  })
}
