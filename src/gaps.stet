// The stretches of filler music that announcements may replace.
import ./stations { Slot, Station }

// Filler from `from` up to `to`, in seconds after `hour_start`. `hour` is an index into the
// station's hours.
pub data Gap { hour: Size, hour_start: Moment, from: Int, to: Int }

pub fn Gap.time_at(self, offset: Int) -> Moment { @hour_start + 1s * offset }

pub fn Gap.overlaps(self, slot: Slot) -> Bool {
  @hour == slot.hour and @time_at(@from) < slot.end and slot.start < @time_at(@to)
}

// Whether a play that starts at this offset would end within the gap, and by its expiry.
pub fn Gap.can_take(self, offset: Int, seconds: Int, expires: Moment) -> Bool {
  offset + seconds <= @to and @time_at(offset + seconds) <= expires
}

pub spec fn are_in(gaps: [Gap], station: Station) -> Bool {
  every gap in gaps {
    gap.from >= 0
      and gap.hour < station.hours.size
      and gap.hour_start == station.hours[gap.hour].start
  }
}

// Returns the seconds of this hour between which a play may be added.
fn window(station: Station, index: Size) -> (Int, Int) {
  start = station.hours[index].start
  opens = (station.open_from() - start).round_up(1s).seconds()
  (opens, (station.next_hour_due(index) - start).seconds())
}

// Returns the gaps, earliest first. Filler items that follow one another make one gap.
pub fn find(station: Station) -> List<Gap> {
  claim are_in(result, station)

  var gaps = List<Gap>()
  for index, hour in station.hours {
    (opens, closes) = window(station, index)

    var start = 0, is_in_gap = false
    for item in hour.items {
      end = start + item.seconds
      from = max(start, opens)
      to = min(end, closes)
      start = end

      if not item.is_filler() {
        is_in_gap = false
      } else if is_in_gap {
        gaps[gaps.size - 1].to = to
      } else if from < to {
        gaps.push(Gap { hour: index, hour_start: hour.start, from, to })
        is_in_gap = true
      }
    }
  }

  gaps
}

// Returns the first gap whose start can take a play of this length.
pub fn earliest(gaps: [Gap], seconds: Int, expires: Moment) -> Size? {
  gaps.find_where(gap => gap.can_take(gap.from, seconds, expires))
}

// Returns the gap that this play would leave, with the filler on each side of it.
pub fn around(station: Station, slot: Slot) -> Gap {
  hour = station.hours[slot.hour]
  (opens, closes) = window(station, slot.hour)

  var from = 0, to = 0
  for item in hour.items {
    if not item.is_filler() and hour.time_at(to) >= slot.end { break }
    to += item.seconds
    if not item.is_filler() and hour.time_at(to) <= slot.start { from = to }
  }

  Gap { hour: slot.hour, hour_start: hour.start, from: max(from, opens), to: min(to, closes) }
}

// Takes a play's seconds out of the gap at `index`, and keeps what's left on each side.
pub fn use_up(edit gaps: List<Gap>, index: Size, offset: Int, seconds: Int) {
  claim every station: Station {
    if are_in(old gaps, station) and offset + seconds >= 0 { are_in(gaps, station) }
  }

  gap = gaps.remove(index)
  if offset + seconds < gap.to { gaps.insert(index, Gap { ..gap, from: offset + seconds }) }
  if gap.from < offset { gaps.insert(index, Gap { ..gap, to: offset }) }
}
