// An urgent announcement's first play in each dialect, which goes out as soon as it can.
import ./gaps { Gap }
import ./hours { Play }
import ./plans { Booking, are_requested }
import ./requests { Announcement, Recording }
import ./room
import ./stations { Station }
import ./withdrawals { Withdrawal }

// A dialect's plays are booked afresh if it could open this much sooner.
const worth_moving = 10m

// A dialect that hasn't aired, with the start of its first scheduled play.
type Unheard { recording: Recording, first: Moment? }

// An announcement that's waiting for its turn, with the dialects that it has yet to try.
type Turn { announcement: Announcement, owed: Int, untried: List<Unheard> }

spec fn is_from(turn: Turn, announcements: [Announcement]) -> Bool {
  announcements.has(turn.announcement) and every unheard in turn.untried {
    turn.announcement.recordings.has(unheard.recording)
      and turn.announcement.dialects.has(unheard.recording.dialect)
  }
}

fn first_turns(announcements: [Announcement], station: Station) -> List<Turn> {
  claim every turn in result { is_from(turn, announcements) }

  times = station.play_times()
  var firsts = Map<(Text, Text), Moment>()
  for slot in station.scheduled() {
    edit first = firsts.get_or_insert((slot.play.announcement, slot.play.dialect), slot.start)
    first = min(first, slot.start)
  }

  var seen =
    Set.of(station.log.aired.map(airing => (airing.play.announcement, airing.play.dialect)))
  var turns = List<Turn>()
  for announcement in announcements {
    if not announcement.urgent { continue }

    var untried = List<Unheard>()
    for dialect in announcement.dialects {
      recording = announcement.recording_in(dialect) else continue
      key = (announcement.id, dialect)
      if seen.add(key) { untried.push(Unheard { recording, first: firsts.get(key) }) }
    }

    owed = announcement.plays - (times.get(announcement.id)?.size else 0)
    turns.push(Turn { announcement, owed, untried })
  }

  turns.sort_by(turn => (turn.announcement.kind.rank, turn.announcement.expires))
  turns
}

// Returns the first gap whose start can take a play of this length.
fn earliest_gap(free: [Gap], seconds: Int, expires: Moment) -> Size? {
  free.find_where(
    gap => gap.from + seconds <= gap.to and gap.time_at(gap.from + seconds) <= expires
  )
}

// `too_late` is the first scheduled dialect that could have opened much sooner in its turn.
type Openings { bookings: List<Booking>, too_late: Play? }

fn take_turns(announcements: [Announcement], station: Station) -> Openings {
  claim are_requested(announcements, station, result.bookings)

  var free = gaps.find(station), turns = first_turns(announcements, station)
  var bookings = List<Booking>(), too_late: Play? = none
  while not turns.is_empty() {
    invariant gaps.are_in(free, station)
    invariant every other in turns { is_from(other, announcements) }
    invariant are_requested(announcements, station, bookings)

    var turn = turns.remove(0)
    while not turn.untried.is_empty() {
      invariant is_from(turn, announcements)

      Unheard { recording, first } = turn.untried.remove(0)
      index = earliest_gap(free, recording.seconds, turn.announcement.expires) else continue
      gap = free[index]
      booking = Booking(turn.announcement, recording, gap.hour, gap.from)

      if first is some(start) {
        is_late = start - gap.time_at(gap.from) >= worth_moving
        if is_late and too_late is none { too_late = booking.play }
      } else if turn.owed > 0 {
        bookings.push(booking)
        gaps.use_up(edit free, index, gap.from, recording.seconds)
        turn.owed -= 1
        turns.push(turn)
        break
      }
    }
  }

  Openings { bookings, too_late }
}

// Books the opening plays. `station` has filler in place of every play that may give way.
pub fn book(announcements: [Announcement], station: Station) -> List<Booking> {
  claim are_requested(announcements, station, result)

  take_turns(announcements, station).bookings
}

// Returns the plays that come out so that their dialect can open sooner. The turns start again
// after each such dialect, since the places and the plays that it frees may be of use in an earlier
// turn.
pub fn too_late(announcements: [Announcement], station: Station) -> List<Withdrawal> {
  var bare = room.without(station, room.movable(announcements, station)), taken = List<Withdrawal>()
  while take_turns(announcements, bare).too_late is some(late) {
    in_dialect = bare.scheduled()
      .filter(
        slot => slot.play.announcement == late.announcement and slot.play.dialect == late.dialect
      )
      .map(slot => Withdrawal { slot, reason: :can_air_sooner })
    bare = withdrawals.after(bare, in_dialect)
    taken.append(in_dialect)
  }

  taken
}
