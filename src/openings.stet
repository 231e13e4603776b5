// An urgent announcement's first play in each dialect, which goes out as soon as it can.
import ./gaps { Gap }
import ./hours { Version }
import ./plans { Booking, are_requested }
import ./precedence { Precedence, Reservation }
import ./requests { Announcement, Recording }
import ./room
import ./stations { Slot, Station }
import ./swaps
import ./withdrawals { Withdrawal }

// A dialect's plays are booked afresh if it could open this much sooner.
const worth_moving = 10m

// Returns the recording that's to replace an urgent play of the wrong length, and when it's due.
fn correction(announcements: [Announcement], withdrawal: Withdrawal) -> (Recording, Moment)? {
  if withdrawal.reason != :wrong_length { return none }
  wanted = try announcements.first_where(other => other.id == withdrawal.slot.play.announcement)
  if not wanted.urgent or wanted.plays == 0 { return none }
  (try wanted.recording_in(withdrawal.slot.play.dialect), wanted.expires)
}

// Returns a place for each dialect that's left with no play, and whose corrected recording fits
// where one of its `unwanted` plays was. No two of the places overlap. They start at the same
// second if they can, and the latest go first, so that a longer one can't take its neighbor's.
fn corrected_places(
  announcements: [Announcement],
  bare: Station,
  unwanted: [Withdrawal],
) -> Map<Version, Moment> {
  with_play = bare.versions_with_play()
  in_order = unwanted.sorted_by(withdrawal => withdrawal.slot.start)

  var free = gaps.find(bare), places = Map<Version, Moment>()
  for may_start_earlier in [false, true] {
    for withdrawal in reverse in_order {
      slot = withdrawal.slot
      if with_play.has(slot.play.version()) or places.has(slot.play.version()) { continue }

      (recording, expires) = correction(announcements, withdrawal) else continue
      index = free.find_where(gap => gap.overlaps(slot)) else continue
      gap = free[index]
      from = if may_start_earlier { gap.from } else { (slot.start - gap.hour_start).seconds() }
      if not gap.can_take(from, recording.seconds, expires) { continue }

      places[slot.play.version()] = gap.time_at(from)
      gaps.use_up(edit free, index, from, recording.seconds)
    }
  }

  places
}

// A dialect that hasn't aired, with the start of its first scheduled play.
type Unheard { recording: Recording, first: Moment?, reservation: Reservation }

// An announcement that's waiting for its turn, with the dialects that it has yet to try.
type Turn { announcement: Announcement, owed: Int, untried: List<Unheard> }

spec fn is_from(turn: Turn, announcements: [Announcement]) -> Bool {
  announcements.has(turn.announcement) and every unheard in turn.untried {
    turn.announcement.recordings.has(unheard.recording)
      and turn.announcement.dialects.has(unheard.recording.dialect)
  }
}

fn priority(announcement: Announcement) -> (Int, Moment) {
  (announcement.kind.rank, announcement.expires)
}

fn first_turns(
  announcements: [Announcement],
  station: Station,
  precedence: Precedence,
) -> List<Turn> {
  claim every turn in result { is_from(turn, announcements) }

  owed = station.plays_owed(announcements)
  firsts = stations.first_starts(station.scheduled())

  var seen = station.log.versions()
  var turns = List<Turn>()
  for announcement in announcements {
    if not announcement.urgent { continue }

    var untried = List<Unheard>()
    for dialect in announcement.dialects {
      recording = announcement.recording_in(dialect) else continue
      version = announcement.version(dialect)
      if not seen.add(version) { continue }

      first = firsts.get(version)
      reservation = if first is none { precedence.reservation(version) } else { :unreserved }
      untried.push(Unheard { recording, first, reservation })
    }

    turns.push(Turn { announcement, owed: owed[announcement.id], untried })
  }

  turns.sort_by(turn => priority(turn.announcement))
  turns
}

// Returns the first gap whose start can take a play of this length.
fn earliest_gap(free: [Gap], seconds: Int, expires: Moment) -> Size? {
  free.find_where(gap => gap.can_take(gap.from, seconds, expires))
}

// A dialect waits while all that's owed is reserved for others of a higher rank.
fn Turn.has_play_for(self, unheard: Unheard) -> Bool {
  @owed > @untried.count(other => other.reservation.rank > unheard.reservation.rank)
}

// Returns the position of the dialect to try next.
fn Turn.next(self) -> Size {
  @untried.find_where(unheard => unheard.first is not none or @has_play_for(unheard)) else 0
}

pub type Openings {
  free: List<Gap>,
  pub readonly bookings: List<Booking> = [],

  // The first scheduled dialect that could have opened much sooner.
  pub readonly too_late: Version? = none,

  // Those that went ahead of the turns, and any other reserved ones that found no place.
  pub readonly ahead: List<Version>,
}

fn Openings.booked(self) -> Set<Version> {
  Set.of(@bookings.map(booking => booking.play.version()))
}

// Tries the turn's dialect at this position, and returns whether it was booked.
fn Openings.offer(edit self, edit turn: Turn, position: Size) -> Bool {
  Unheard { recording, first, reservation } = turn.untried.remove(position)
  index = earliest_gap(@free, recording.seconds, turn.announcement.expires) else {
    if reservation != :unreserved and turn.owed > 0 {
      @ahead.push_unique(turn.announcement.version(recording.dialect))
    }

    return false
  }

  gap = @free[index]
  booking = Booking(turn.announcement, recording, gap.hour, gap.from)
  if first is some(start) {
    is_late = start - gap.time_at(gap.from) >= worth_moving
    if is_late and @too_late is none { @too_late = booking.play.version() }
    return false
  }

  if turn.owed <= 0 { return false }
  @bookings.push(booking)
  gaps.use_up(edit @free, index, gap.from, recording.seconds)
  turn.owed -= 1
  true
}

// Those that are `ahead` or due are booked before the turns begin, if they still want a play.
fn take_turns(
  announcements: [Announcement],
  station: Station,
  precedence: Precedence,
  ahead: [Version],
) -> Openings {
  claim are_requested(announcements, station, result.bookings)

  var openings = Openings { free: gaps.find(station), ahead }
  var turns = first_turns(announcements, station, precedence)
  for Version { announcement: id, dialect } in ahead + precedence.due {
    edit turn = turns.first_where(other => other.announcement.id == id) else continue
    position = turn.untried.find_where(
      unheard => unheard.recording.dialect == dialect and unheard.first is none
    ) else continue
    if turn.has_play_for(turn.untried[position]) { _ = openings.offer(edit turn, position) }
  }

  while not turns.is_empty() {
    invariant gaps.are_in(openings.free, station)
    invariant every other in turns { is_from(other, announcements) }
    invariant are_requested(announcements, station, openings.bookings)

    var turn = turns.remove(0)
    while not turn.untried.is_empty() {
      invariant is_from(turn, announcements)

      if openings.offer(edit turn, turn.next()) {
        turns.push(turn)
        break
      }
    }
  }

  openings
}

// Plans the opening plays. `station` has filler in place of every play that may give way. If the
// turns leave a reserved dialect with no place, they start again with that one ahead of them.
pub fn plan(announcements: [Announcement], station: Station, precedence: Precedence) -> Openings {
  claim are_requested(announcements, station, result.bookings)

  var ahead = copy precedence.ahead
  loop {
    ahead.sort_by(version => precedence.place_left_for(version))
    openings = take_turns(announcements, station, precedence, ahead)
    if openings.ahead.size == ahead.size { return openings }
    ahead = openings.ahead
  }
}

// `bare` has filler in place of the `taken` plays, and of every play that may give way.
type Draft { bare: Station, precedence: Precedence, taken: List<Withdrawal> = [] }

fn Draft.take_out(edit self, plays: [Withdrawal]) {
  for change in withdrawals.changes(@bare, plays) { @bare.apply(change) }
  @precedence.promise(plays)
  @taken.extend(plays)
}

// Takes out the plays whose dialect can open sooner, and returns the opening plays that are then
// due. The turns start again after each such dialect, since the places and the plays that it frees
// may be of use in an earlier turn.
fn Draft.bring_forward(edit self, announcements: [Announcement]) -> Openings {
  loop {
    openings = plan(announcements, @bare, @precedence)
    late = openings.too_late else return openings
    in_dialect = @bare.scheduled().filter(slot => slot.play.version() == late)
    @take_out(in_dialect.map(slot => Withdrawal { slot, reason: :can_air_sooner }))
  }
}

// Returns the spare repeats that are worth trying: the earliest, if there's a place already, and
// the earliest that leaves one.
fn worth_trying(spares: [Slot], bare: Station, seconds: Int, expires: Moment) -> List<Slot> {
  var chosen = List<Slot>()
  if earliest_gap(gaps.find(bare), seconds, expires) is not none { chosen.push(spares[0]) }

  left = spares.map(spare => gaps.around(bare, spare))
  if earliest_gap(left, seconds, expires) is some(index) { chosen.push_unique(spares[index]) }
  chosen
}

// Takes out a spare repeat for the first of this announcement's left-out dialects that then opens,
// at no other's expense. Returns the dialects that are to open, which were `booked` before.
fn Draft.swap(
  edit self,
  announcements: [Announcement],
  wanted: Announcement,
  booked: Set<Version>,
) -> Set<Version>? {
  [imbalance] = swaps.imbalances([wanted], @bare) else return none
  for recording in imbalance.left_out {
    version = wanted.version(recording.dialect)
    if booked.has(version) { continue }

    spares = worth_trying(imbalance.spares, @bare, recording.seconds, wanted.expires)
    for slot in spares {
      var trial = copy self
      trial.take_out([Withdrawal { slot, reason: :swapped(recording.dialect) }])
      then_booked = trial.bring_forward(announcements).booked()
      if then_booked.has(version) and then_booked.has_all(booked) {
        self = trial
        return then_booked
      }
    }

    // It tries again once the other opening plays are saved, and the later dialects wait behind it.
    if not spares.is_empty() { return none }
  }

  none
}

// Takes out the urgent plays that come out for opening plays: first those whose dialect can air
// sooner, and then spare repeats, for which the announcements take turns too.
fn Draft.complete(edit self, announcements: [Announcement]) {
  var booked = @bring_forward(announcements).booked()

  // A swap could move the opening plays that are due, so it waits until they're saved.
  if @precedence.due.any(version => booked.has(version)) { return }

  urgent = announcements.filter(announcement => announcement.urgent).sorted_by(priority)
  loop {
    already_out = @taken.size
    for imbalance in swaps.imbalances(urgent, @bare) {
      booked = @swap(announcements, imbalance.announcement, booked) else continue
    }

    if @taken.size == already_out { return }
  }
}

// Returns the corrected dialects that the turns would leave with no place, if any play is to air
// sooner.
fn Draft.corrected_to_go_ahead(self, announcements: [Announcement]) -> List<Version> {
  if not @taken.any(withdrawal => withdrawal.reason is :can_air_sooner) { return [] }
  plan(announcements, @bare, @precedence).ahead
    .filter(version => @precedence.corrected.has(version) and not @precedence.ahead.has(version))
}

// Returns the urgent plays that come out for opening plays, besides the `unwanted` ones. If those
// that air sooner would crowd out a corrected recording, it goes ahead, and they're chosen afresh.
pub fn withdrawals_needed(
  announcements: [Announcement],
  station: Station,
  unwanted: [Withdrawal],
  edit precedence: Precedence,
) -> List<Withdrawal> {
  cleared = withdrawals.after(station, unwanted)
  bare = room.without(cleared, room.movable(announcements, cleared))
  for version, start in corrected_places(announcements, bare, unwanted) {
    precedence.corrected[version] = start
  }

  loop {
    var draft = Draft { bare, precedence }
    draft.complete(announcements)
    more_ahead = draft.corrected_to_go_ahead(announcements)
    if more_ahead.is_empty() {
      precedence = draft.precedence
      return draft.taken
    }

    precedence.ahead.append(more_ahead)
  }
}
