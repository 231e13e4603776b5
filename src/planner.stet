// Chooses a time and a dialect for each play that's still owed.
import ./gaps { Gap }
import ./openings
import ./plans { Booking, are_requested }
import ./precedence { Precedence }
import ./promises
import ./requests { Announcement, Recording }
import ./room { Movable }
import ./stations { Change, Station }

// Repeats are spread over this long, unless the announcement expires sooner.
const day = 24h

// A play goes at the start of a gap, which wastes none of it. So that repeats can be spread through
// a long gap, it may also be broken into on the hour's ten-minute marks, after five minutes of
// music.
fn next_break(offset: Int) -> Int { (offset + 300).round_up(600) }

// Breaking into a gap spreads repeats better, but may leave pieces that are too short to use.
type Places = starts_and_breaks | starts_only

// An announcement, with the starts of its plays so far, in order, and their count in each dialect.
type Progress {
  announcement: Announcement,
  shortest_seconds: Int,  // It needs a gap at least this long.
  can_wait: Bool,         // It outlasts the published hours.
  opens: Moment,          // The first gap that it could use began then.
  starts: List<Moment>,
  by_dialect: Map<Text, Int>,
}
  claim @starts.is_sorted()

type Place { gap: Size, offset: Int, distance: Duration }

// Leaves out the announcements that are complete, or have no usable recording or no gap.
fn progress_so_far(
  announcements: [Announcement],
  station: Station,
  free: [Gap],
  movable: [Movable],
) -> List<Progress> {
  claim every progress in result { announcements.has(progress.announcement) }

  times = station.play_times()
  var counts = Map<Text, Map<Text, Int>>()
  for play in station.counted_plays() {
    counts.get_or_insert(play.announcement, Map()).increment(play.dialect)
  }

  recorded = announcements.filter_map(announcement => Progress {
    announcement,
    shortest_seconds: try announcement.usable_recordings()
      .map(recording => recording.seconds)
      .min(),
    can_wait: station.ends_before(announcement.expires),
    opens: try room.for_repeat(announcement.expires, free, movable)
      .first()
      .map(gap => gap.time_at(gap.from)),
    starts: times.get(announcement.id) else [],
    by_dialect: counts.get(announcement.id) else Map(),
  })

  recorded.filter(progress => not progress.is_complete())
}

fn Progress.is_complete(self) -> Bool { @starts.size >= @announcement.plays }

// A repeat goes no closer than this to another play, and waits for later hours instead.
fn Progress.interval(self) -> Duration {
  if not @can_wait { return 0s }
  earliest = @starts.first() else return 0s
  min(@announcement.expires - earliest, day) / @announcement.plays
}

// Returns the time between plays that would spread them evenly.
fn Progress.spacing(self, closes: Moment) -> Duration {
  if @can_wait { return @interval() }
  first = min(@starts.first() else @opens, @opens)
  min(min(@announcement.expires, closes) - first, day) / @announcement.plays
}

fn Progress.distance_to_nearest(self, start: Moment) -> Duration {
  next = @starts.partition_point(other => other < start)
  var distance: Duration = forever
  if next > 0 { distance = start - @starts[next - 1] }
  if next < @starts.size { distance = min(distance, @starts[next] - start) }
  distance
}

// Returns the earliest place that's `spacing` away from the other plays. Failing that, it returns
// the farthest, unless the play can wait.
fn Progress.best_place(
  self,
  free: [Gap],
  seconds: Int,
  spacing: Duration,
  places: Places,
) -> Place? {
  claim if result is some(place) {
    place.gap < free.size
      and place.offset >= free[place.gap].from
      and free[place.gap].time_at(place.offset + seconds) <= @announcement.expires
  }

  claim if @can_wait and result is some(place) {
    every other in @starts {
      (free[place.gap].time_at(place.offset) - other).abs() >= spacing
    }
  }

  var best: Place? = none
  for index, gap in free {
    var offset = gap.from
    while offset + seconds <= gap.to {
      if gap.time_at(offset + seconds) > @announcement.expires { return best }

      place = Place { gap: index, offset, distance: @distance_to_nearest(gap.time_at(offset)) }
      if place.distance >= spacing { return place }
      is_farthest = not (best is some(farthest) and farthest.distance >= place.distance)
      if is_farthest and not @can_wait { best = place }
      if places is :starts_only { break }
      offset = next_break(offset)
    }
  }

  best
}

// Prefers the dialect that has been heard least, among those that fit somewhere.
fn Progress.next_play(self, free: [Gap], closes: Moment, places: Places) -> (Recording, Place)? {
  // Nobody is to hear a message that's out of date, or in a dialect that they didn't ask for.
  claim if result is some((recording, place)) {
    free[place.gap].time_at(place.offset + recording.seconds) <= @announcement.expires
  }

  claim if result is some((recording, _)) { @announcement.dialects.has(recording.dialect) }
  claim if result is some((recording, place)) {
    @announcement.recordings.has(recording)
      and place.gap < free.size
      and place.offset >= free[place.gap].from
  }

  // A repeat that could wait for later hours isn't crammed into these.
  claim if @can_wait and @announcement.plays > 0 and result is some((_, place)) {
    promises.keeps_interval(@announcement, free[place.gap].time_at(place.offset), @starts)
  }

  spacing = @spacing(closes)
  var recordings = @announcement.usable_recordings()
  recordings.sort_by(recording => @by_dialect.get(recording.dialect) else 0)
  for recording in recordings {
    if @best_place(free, recording.seconds, spacing, places) is some(place) {
      return (recording, place)
    }
  }

  none
}

// In rounds, every announcement gets one play before any gets a second, and so on.
type Order = in_rounds | by_expiry

// The announcement with the least key books its next play.
fn Progress.turn(self, order: Order) -> (Int, Int, Int) {
  expires = @announcement.expires.micros()
  match order {
    :in_rounds => (@starts.size, @announcement.kind.rank, expires)
    :by_expiry => (expires, -@shortest_seconds, @starts.size)
  }
}

// For urgent repeats, `station` has filler in place of the `movable` plays. Ordinary announcements
// get the station as it is, and no such plays.
fn book(
  announcements: [Announcement],
  station: Station,
  movable: [Movable],
  order: Order,
  places: Places,
) -> List<Booking> {
  claim are_requested(announcements, station, result)

  closes = station.hours.last().map(hour => hour.end()) else return []
  all_free = gaps.find(station)

  var free = copy all_free, in_place = copy movable
  var waiting = progress_so_far(announcements, station, all_free, movable)
  var bookings = List<Booking>()
  while waiting.find_min_by(progress => progress.turn(order)) is some(next) {
    invariant gaps.are_in(free, station)
    invariant every other in waiting { announcements.has(other.announcement) }

    // Those two turn next_play's claims about a gap into one about the station's hour.
    invariant are_requested(announcements, station, bookings)

    edit progress = waiting[next]
    open = room.for_repeat(progress.announcement.expires, free, in_place)
    (recording, place) = progress.next_play(open, closes, places) else {
      _ = waiting.remove(next)
      continue
    }

    gap = open[place.gap]
    booking = Booking(progress.announcement, recording, gap.hour, place.offset)
    bookings.push(booking)
    around = free.partition_point(other => (other.hour, other.to) < (gap.hour, gap.to))
    gaps.use_up(edit free, around, place.offset, recording.seconds)
    in_place.retain(play => not play.is_under(booking))

    start = gap.time_at(place.offset)
    old_interval = progress.interval()
    progress.starts.insert(progress.starts.partition_point(other => other < start), start)
    progress.by_dialect.increment(recording.dialect)

    // A shorter recording may go ahead of the plays just booked, and so lengthen the interval that
    // they have to keep. They're then booked afresh.
    if progress.interval() > old_interval and plays_booked(bookings, progress.announcement) > 1 {
      bookings.retain(
        other => other == booking or other.play.announcement != booking.play.announcement
      )

      // What they'd displaced then stays, so a repeat in its spare seconds may have to go too.
      in_place = copy movable
      bookings.retain(other => room.clear_for(other, edit in_place))
      booked = plans.with_bookings(station, bookings)
      free = gaps.find(booked)
      waiting = progress_so_far(announcements, booked, all_free, movable)
    } else if progress.is_complete() {
      _ = waiting.remove(next)
    }
  }

  bookings
}

fn plays_booked(bookings: [Booking], announcement: Announcement) -> Int {
  bookings.count(booking => booking.play.announcement == announcement.id)
}

// Rounds are fair when time is short, but an announcement that could have gone elsewhere may take
// another's only place, and so may a break. So these are tried in turn as well.
const other_ways: List<(Order, Places)> = [
  (:by_expiry, :starts_and_breaks),
  (:in_rounds, :starts_only),
  (:by_expiry, :starts_only),
]

// Another way wins if it fits more plays, at nobody's expense.
fn best_bookings(
  announcements: [Announcement],
  station: Station,
  movable: [Movable],
) -> List<Booking> {
  claim are_requested(announcements, station, result)

  var best = book(announcements, station, movable, :in_rounds, :starts_and_breaks)
  for (order, places) in other_ways {
    other = book(announcements, station, movable, order, places)
    is_better = other.size > best.size
      and announcements.all(wanted => plays_booked(other, wanted) >= plays_booked(best, wanted))
    if is_better { best = other }
  }

  best
}

// Returns one change for each hour that gains a play, earliest first. If any saved play gives way,
// they add only the urgent plays, and the ordinary ones are left for the next plan.
pub fn changes(
  announcements: [Announcement],
  station: Station,
  precedence: Precedence = Precedence {},
) -> List<Change> {
  // This doesn't rely on the check before a save.
  claim every change in result {
    change.index < station.hours.size
      and plans.gains_only_requested(announcements, station.hours[change.index], change.hour)
  }

  urgent = announcements.filter(announcement => announcement.urgent)
  ordinary = announcements.filter(announcement => not announcement.urgent)
  movable = room.movable(announcements, station)
  bare = room.without(station, movable)

  // Each play opens a new place at its end, which may suit a repeat that had to wait.
  var urgent_plays = openings.plan(announcements, bare, precedence).bookings
  var ordinary_plays = List<Booking>()
  loop {
    invariant are_requested(announcements, station, urgent_plays)
    invariant are_requested(announcements, station, ordinary_plays)

    overlapped = movable.filter(play => urgent_plays.any(booking => play.is_under(booking)))
    cleared = room.without(station, overlapped)
    booked = plans.with_bookings(cleared, copy urgent_plays + copy ordinary_plays)

    in_place = room.movable(announcements, booked)
    repeats = best_bookings(urgent, plans.with_bookings(bare, urgent_plays), in_place)
    if not repeats.is_empty() {
      ordinary_plays.retain(
        play => not repeats.any(repeat => repeat.overlaps(play.hour, play.offset, play.end()))
      )
      urgent_plays.append(repeats)
      continue
    }

    more = best_bookings(ordinary, booked, [])
    if more.is_empty() {
      // A play that gives way can't be booked again until it's out of its saved hour.
      if not overlapped.is_empty() { ordinary_plays.clear() }
      return plans.changes_for(cleared, urgent_plays + ordinary_plays)
    }

    ordinary_plays.append(more)
  }
}
