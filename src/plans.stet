// The plays that have been chosen, and the hours that they make.
import ./hours { Hour, Play, seconds_after }
import ./promises
import ./requests { Announcement, Recording }
import ./stations { Change, Station }

// `expires` is its announcement's expiry.
pub data Booking { hour: Size, offset: Int, play: Play, seconds: Int, expires: Moment }

pub fn Booking.new(wanted: Announcement, recording: Recording, hour: Size, offset: Int) -> Booking {
  play = Play { announcement: wanted.id, dialect: recording.dialect }
  Booking { hour, offset, play, seconds: recording.seconds, expires: wanted.expires }
}

pub fn Booking.end(self) -> Int { @offset + @seconds }

pub fn Booking.overlaps(self, hour: Size, from: Int, to: Int) -> Bool {
  @hour == hour and @offset < to and from < @end()
}

spec fn is_requested(
  announcements: [Announcement],
  hour_start: Moment,
  offset: Int,
  play: Play,
  seconds: Int,
) -> Bool {
  any wanted in announcements {
    promises.suits(wanted, play, seconds, seconds_after(hour_start, offset + seconds))
  }
}

pub spec fn are_requested(
  announcements: [Announcement],
  station: Station,
  bookings: [Booking],
) -> Bool {
  every booking in bookings {
    booking.hour < station.hours.size
      and is_requested(
        announcements,
        station.hours[booking.hour].start,
        booking.offset,
        booking.play,
        booking.seconds,
      )
  }
}

pub spec fn gains_no_play(original: Hour, hour: Hour) -> Bool {
  hour.start == original.start and every placed in hours.plays(hour.items) {
    any other in hours.plays(original.items) { identical(other, placed) }
  }
}

// Each play in `hour` either was in `original` at the same second, or is one that was requested.
pub spec fn gains_only_requested(
  announcements: [Announcement],
  original: Hour,
  hour: Hour,
) -> Bool {
  hour.start == original.start and every placed in hours.plays(hour.items) {
    (any other in hours.plays(original.items) { identical(other, placed) })
      or (placed.1.play is some(play)
        and is_requested(announcements, hour.start, placed.0, play, placed.1.seconds))
  }
}

pub fn changes_for(station: Station, bookings: [Booking]) -> List<Change> {
  claim every change in result {
    change.index < station.hours.size and change.hour.start == station.hours[change.index].start
  }

  claim every announcements: [Announcement] {
    if are_requested(announcements, station, bookings) {
      every change in result {
        gains_only_requested(announcements, station.hours[change.index], change.hour)
      }
    }
  }

  var changed = List<Change>()
  for index, original in station.hours {
    in_hour = bookings.filter(booking => booking.hour == index)
    if in_hour.is_empty() { continue }

    var hour = original
    for booking in in_hour {
      invariant every announcements: [Announcement] {
        if are_requested(announcements, station, bookings) {
          gains_only_requested(announcements, original, hour)
        }
      }

      hour = hour.with_play(booking.play, Size(booking.offset), u32(booking.seconds))
        else panic("a play was booked outside the filler")
    }

    changed.push(Change { index, hour })
  }

  changed
}

pub fn with_bookings(station: Station, bookings: [Booking]) -> Station {
  claim result.hours.size == station.hours.size
  claim every index, hour in result.hours { hour.start == station.hours[index].start }

  var booked = copy station
  for change in changes_for(station, bookings) { booked.apply(change) }
  booked
}
