// An urgent announcement's first play in each dialect, which goes out as soon as it can.
import ./gaps { Gap }
import ./hours { Version }
import ./plans { Booking, are_requested }
import ./precedence { Precedence, Reservation }
import ./requests { Announcement, Recording }
import ./stations { Station }

// A dialect's plays are booked afresh if it could open this much sooner.
const worth_moving = 10m

// A dialect that hasn't aired, with the start of its first scheduled play.
type Unheard { recording: Recording, first: Moment?, reservation: Reservation }

// An announcement that's waiting for its turn, with the dialects that it has yet to try.
type Turn { announcement: Announcement, owed: Int, untried: List<Unheard> }

spec fn is_from(turn: Turn, announcements: [Announcement]) -> Bool {
  announcements.has(turn.announcement) and every unheard in turn.untried {
    turn.announcement.recordings.has(unheard.recording)
      and turn.announcement.dialects.has(unheard.recording.dialect)
  }
}

// Announcements take their turns in this order.
pub fn priority(announcement: Announcement) -> (Int, Moment) {
  (announcement.kind.rank, announcement.expires)
}

fn first_turns(
  announcements: [Announcement],
  station: Station,
  precedence: Precedence,
) -> List<Turn> {
  claim every turn in result { is_from(turn, announcements) }

  owed = station.plays_owed(announcements)
  firsts = stations.first_starts(station.scheduled())

  var seen = station.log.versions()
  var turns = List<Turn>()
  for announcement in announcements {
    if not announcement.urgent { continue }

    var untried = List<Unheard>()
    for dialect in announcement.dialects {
      recording = announcement.recording_in(dialect) else continue
      version = announcement.version(dialect)
      if not seen.add(version) { continue }

      first = firsts.get(version)
      reservation = if first is none { precedence.reservation(version) } else { :unreserved }
      untried.push(Unheard { recording, first, reservation })
    }

    turns.push(Turn { announcement, owed: owed[announcement.id], untried })
  }

  turns.sort_by(turn => priority(turn.announcement))
  turns
}

// A dialect waits while all that's owed is reserved for others of a higher rank.
fn Turn.has_play_for(self, unheard: Unheard) -> Bool {
  @owed > @untried.count(other => other.reservation.rank > unheard.reservation.rank)
}

// Returns the position of the dialect to try next.
fn Turn.next(self) -> Size {
  @untried.find_where(unheard => unheard.first is not none or @has_play_for(unheard)) else 0
}

pub type Openings {
  free: List<Gap>,
  pub readonly bookings: List<Booking> = [],

  // The first scheduled dialect that could have opened much sooner.
  pub readonly too_late: Version? = none,

  // Those that went ahead of the turns, and any other reserved ones that found no place.
  pub readonly ahead: List<Version>,
}

pub fn Openings.booked(self) -> Set<Version> {
  Set.of(@bookings.map(booking => booking.play.version()))
}

// Tries the turn's dialect at this position, and returns whether it was booked.
fn Openings.offer(edit self, edit turn: Turn, position: Size) -> Bool {
  Unheard { recording, first, reservation } = turn.untried.remove(position)
  index = gaps.earliest(@free, recording.seconds, turn.announcement.expires) else {
    if reservation != :unreserved and turn.owed > 0 {
      @ahead.push_unique(turn.announcement.version(recording.dialect))
    }

    return false
  }

  gap = @free[index]
  booking = Booking(turn.announcement, recording, gap.hour, gap.from)
  if first is some(start) {
    is_late = start - gap.time_at(gap.from) >= worth_moving
    if is_late and @too_late is none { @too_late = booking.play.version() }
    return false
  }

  if turn.owed <= 0 { return false }
  @bookings.push(booking)
  gaps.use_up(edit @free, index, gap.from, recording.seconds)
  turn.owed -= 1
  true
}

// Those that are `ahead` or due are booked before the turns begin, if they still want a play.
fn take_turns(
  announcements: [Announcement],
  station: Station,
  precedence: Precedence,
  ahead: [Version],
) -> Openings {
  claim are_requested(announcements, station, result.bookings)

  var openings = Openings { free: gaps.find(station), ahead }
  var turns = first_turns(announcements, station, precedence)
  for Version { announcement: id, dialect } in ahead + precedence.due {
    edit turn = turns.first_where(other => other.announcement.id == id) else continue
    position = turn.untried.find_where(
      unheard => unheard.recording.dialect == dialect and unheard.first is none
    ) else continue
    if turn.has_play_for(turn.untried[position]) { _ = openings.offer(edit turn, position) }
  }

  while not turns.is_empty() {
    invariant gaps.are_in(openings.free, station)
    invariant every other in turns { is_from(other, announcements) }
    invariant are_requested(announcements, station, openings.bookings)

    var turn = turns.remove(0)
    while not turn.untried.is_empty() {
      invariant is_from(turn, announcements)

      if openings.offer(edit turn, turn.next()) {
        turns.push(turn)
        break
      }
    }
  }

  openings
}

// Plans the opening plays. `station` has filler in place of every play that may give way. If the
// turns leave a reserved dialect with no place, they start again with that one ahead of them.
pub fn plan(announcements: [Announcement], station: Station, precedence: Precedence) -> Openings {
  claim are_requested(announcements, station, result.bookings)

  var ahead = copy precedence.ahead
  loop {
    ahead.sort_by(version => precedence.place_left_for(version))
    openings = take_turns(announcements, station, precedence, ahead)
    if openings.ahead.size == ahead.size { return openings }
    ahead = openings.ahead
  }
}
