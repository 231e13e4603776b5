// Which plays give way to an urgent one.
import ./gaps { Gap }
import ./plans { Booking }
import ./requests { Announcement }
import ./stations { Station }

// A play that may give way. It runs from `from` up to `to`, in seconds into the hour at that index,
// and its announcement lasts until `expires`.
pub data Movable { item: Text?, hour: Size, from: Int, to: Int, expires: Moment }

pub fn Movable.is_under(self, booking: Booking) -> Bool { booking.overlaps(@hour, @from, @to) }

fn Movable.gives_way_to_repeat(self, expires: Moment) -> Bool { @expires > expires }

// Returns the plays of the file's ordinary announcements that can still be changed, earliest first.
pub fn movable(announcements: [Announcement], station: Station) -> List<Movable> {
  ordinary = announcements.filter(announcement => not announcement.urgent)
  expiries = Map.of(ordinary, announcement => (announcement.id, announcement.expires))
  station.changeable().filter_map(slot => Movable {
    item: slot.item,
    hour: slot.hour,
    from: (slot.start - station.hours[slot.hour].start).seconds(),
    to: (slot.end - station.hours[slot.hour].start).seconds(),
    expires: try expiries.get(slot.play.announcement),
  })
}

// Returns the station with filler in place of these saved plays.
pub fn without(station: Station, plays: [Movable]) -> Station {
  claim result.hours.size == station.hours.size
  claim every index, hour in result.hours { plans.gains_no_play(station.hours[index], hour) }

  ids = Set.of(plays.filter_map(play => play.item))
  Station { ..station, hours: station.hours.map(hour => hour.without_plays(ids)) }
}

// Returns what counts as filler to a repeat with this expiry. `free` has all of the `in_place`
// plays as filler, so this cuts out the ones that don't give way. Both lists are earliest first.
pub fn for_repeat(expires: Moment, free: [Gap], in_place: [Movable]) -> List<Gap> {
  claim every station: Station {
    if gaps.are_in(free, station) { gaps.are_in(result, station) }
  }

  if in_place.is_empty() { return free }  // This is quicker, for the ordinary announcements.

  var open = List<Gap>(), next = 0
  for gap in free {
    var from = gap.from
    while in_place.get(next) is some(play) and (play.hour, play.from) < (gap.hour, gap.to) {
      next += 1
      if play.hour < gap.hour or play.gives_way_to_repeat(expires) { continue }
      if from < play.from { open.push(Gap { ..gap, from, to: play.from }) }
      from = max(from, play.to)
    }

    if from < gap.to { open.push(Gap { ..gap, from }) }
  }

  open
}

// Takes out the plays under a repeat. Returns false, and leaves them, if one doesn't give way to
// it.
pub fn clear_for(repeat: Booking, edit in_place: List<Movable>) -> Bool {
  is_blocked =
    in_place.any(play => play.is_under(repeat) and not play.gives_way_to_repeat(repeat.expires))
  if not is_blocked { in_place.retain(play => not play.is_under(repeat)) }
  not is_blocked
}
