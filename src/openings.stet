// An urgent announcement's first play in each dialect, which goes out as soon as it can.
import ./gaps { Gap }
import ./plans { Booking }
import ./requests { Announcement, Recording }
import ./stations { Station }

// An announcement that's waiting for its turn, with the recordings that it has yet to try.
type Turn { announcement: Announcement, owed: Int, untried: List<Recording> }

fn first_turns(urgent: [Announcement], station: Station) -> List<Turn> {
  times = station.play_times()
  var seen = Set.of(station.counted_plays().map(play => (play.announcement, play.dialect)))
  var turns = List<Turn>()
  for announcement in urgent {
    var untried = List<Recording>()
    for dialect in announcement.dialects {
      recording = announcement.recording_in(dialect) else continue
      if seen.add((announcement.id, dialect)) { untried.push(recording) }
    }

    owed = announcement.plays - (times.get(announcement.id)?.size else 0)
    turns.push(Turn { announcement, owed, untried })
  }

  turns.sort_by(turn => (turn.announcement.kind.rank, turn.announcement.expires))
  turns
}

// Returns the first gap whose start can take a play of this length.
fn earliest_gap(free: [Gap], seconds: Int, expires: Moment) -> Size? {
  free.find_where(
    gap => gap.from + seconds <= gap.to and gap.time_at(gap.from + seconds) <= expires
  )
}

// Books the opening plays in the station's filler.
pub fn book(urgent: [Announcement], station: Station) -> List<Booking> {
  var free = gaps.find(station), turns = first_turns(urgent, station), bookings = List<Booking>()
  while not turns.is_empty() {
    var turn = turns.remove(0)
    while turn.owed > 0 and not turn.untried.is_empty() {
      recording = turn.untried.remove(0)
      index = earliest_gap(free, recording.seconds, turn.announcement.expires) else continue
      gap = free[index]
      bookings.push(Booking(turn.announcement, recording, gap.hour, gap.from))
      gaps.use_up(edit free, index, gap.from, recording.seconds)

      turn.owed -= 1
      turns.push(turn)
      break
    }
  }

  bookings
}
