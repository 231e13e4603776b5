// What the server says about the station, and which plays count against a request.
import json { Json }
import ./counting {
  aired_count, all_pending, all_slots, has_aired, pending, slot_count, total_plays,
}
import ./hours { Hour, Play, Version }
import ./requests { Announcement }

// Nothing this close to air is changed, since the host is already cueing it.
const lead_time = 2m

// A live hour may run this late and still air its last plays.
const overrun = 10m

// A live hour may run this early. An item that aired sooner than that may air again in its place.
const head_start = 2m

// `item` is the schedule's id for the play, or none if a host played it by hand.
pub data Airing { item: Text?, play: Play, at: Moment }

// Every play that began before `complete_until` is in `aired`. Later ones may be too.
pub data AiredLog is Json { complete_until: Moment, aired: List<Airing> }

// `now` is by the server's clock, which is the one that the broadcast follows. `revision` names
// this version of the whole schedule.
pub data Station { revision: Text, now: Moment, log: AiredLog, hours: List<Hour> }

// A play at its place in the schedule. `hour` is an index into the station's hours.
pub data Slot { hour: Size, item: Text?, play: Play, start: Moment, end: Moment }

// A new version of the hour at this index.
pub data Change { index: Size, hour: Hour }

pub table Contradiction | message: LogLine {
  log_ahead_of_clock    | "the aired log claims to be complete beyond the present"
  hours_out_of_order    | "the hours are out of order, or one is repeated"
  play_without_id       | "a scheduled play has no id"
  repeated_id           | "two scheduled plays have the same id"
}

// In an hour that ended by this time, a play that isn't in the log was missed.
pub fn AiredLog.settled_until(self) -> Moment { @complete_until - overrun }

pub fn Station.open_from(self) -> Moment { @now + lead_time }

// When the hour after this one begins. If a host has overfilled this one, the rest may never air.
pub fn Station.next_hour_due(self, index: Size) -> Moment {
  on_the_hour = @hours[index].start + 1h
  next = @hours.get(index + 1) else return on_the_hour
  min(next.start, on_the_hour)
}

// Whether this time is after the first unpublished hour is due.
pub fn Station.ends_before(self, time: Moment) -> Bool {
  last = Size.of(@hours.size - 1) else return true
  @next_hour_due(last) < time
}

pub fn Station.apply(edit self, change: Change) { @hours[change.index] = change.hour }

pub fn Slot.overlaps(self, other: Slot) -> Bool { @start < other.end and other.start < @end }

// Returns every play in the hour at this index, whether or not it has aired.
pub fn slots_in(index: Size, hour: Hour) -> List<Slot> {
  claim result == all_slots(index, hour.start, hour.items)

  var slots = List<Slot>(), start = hour.start
  for position, item in hour.items {
    invariant start == hours.seconds_after(hour.start, hours.length(hour.items[..position]))
    invariant slots == all_slots(index, hour.start, hour.items[..position])

    end = start + 1s * item.seconds
    if item.play is some(play) {
      slots.push(Slot { hour: index, item: item.id, play, start, end })
    }

    start = end
  }

  slots
}

// Returns the earliest start in each dialect of each announcement.
pub fn first_starts(slots: [Slot]) -> Map<Version, Moment> {
  claim every slot in slots {
    result.get(slot.play.version()) is some(first) and first <= slot.start
  }

  claim every version, first in result {
    any slot in slots { slot.play.version() == version and slot.start == first }
  }

  var firsts = Map<Version, Moment>()
  for slot in slots {
    edit first = firsts.get_or_insert(slot.play.version(), slot.start)
    first = min(first, slot.start)
  }

  firsts
}

// When each item last aired, by its id and its announcement.
type LatestAirings = Map<(Text, Text), Moment>

spec fn is_latest(latest: LatestAirings, aired: [Airing]) -> Bool {
  (every airing in aired {
    if airing.item is some(id) {
      latest.get((id, airing.play.announcement)) is some(at) and at >= airing.at
    }
  })
    and every key: (Text, Text) {
      if latest.get(key) is some(at) {
        any airing in aired {
          airing.item == key.0 and airing.play.announcement == key.1 and airing.at == at
        }
      }
    }
}

fn AiredLog.latest_airings(self) -> LatestAirings {
  claim is_latest(result, @aired)

  var latest = LatestAirings()
  for airing in @aired {
    id = airing.item else continue
    key = (id, airing.play.announcement)
    latest[key] = max(latest.get(key) else airing.at, airing.at)
  }

  latest
}

// An entry that's dated in the future can't use up a place that's still far off.
fn Slot.is_used(self, latest: LatestAirings, now: Moment) -> Bool {
  id = @item else return false
  latest.get((id, @play.announcement)) is some(at) and min(at, now) >= @start - head_start
}

// Returns the plays that may yet be added to the log. That includes unlogged ones whose time has
// passed but whose hour isn't settled, since making one of them up could repeat a play that aired.
pub fn Station.scheduled(self) -> List<Slot> {
  claim result == all_pending(@hours, @now, @log)

  latest = @log.latest_airings()
  var slots = List<Slot>()
  for index, hour in @hours {
    invariant slots == all_pending(@hours[..index], @now, @log)

    if hour.end() <= @log.settled_until() { continue }
    in_hour = slots_in(index, hour)
    prove every slot in in_hour { slot.is_used(latest, @now) == has_aired(slot, @now, @log) }

    unlogged = in_hour.filter(slot => not slot.is_used(latest, @now))
    prove unlogged == pending(index, hour, @now, @log)
    slots.append(unlogged)
  }

  slots
}

// Returns the scheduled plays that are far enough from air to be taken out.
pub fn Station.changeable(self) -> List<Slot> {
  @scheduled().filter(slot => slot.start >= @open_from())
}

// All that has aired or is scheduled.
pub fn Station.counted_plays(self) -> List<Play> {
  @log.aired.map(airing => airing.play) + @scheduled().map(slot => slot.play)
}

pub fn AiredLog.versions(self) -> Set<Version> {
  Set.of(@aired.map(airing => airing.play.version()))
}

// The versions that have aired or are scheduled.
pub fn Station.versions_with_play(self) -> Set<Version> {
  var versions = @log.versions()
  for slot in @scheduled() { versions.add(slot.play.version()) }
  versions
}

spec fn size_at(times: Map<Text, List<Moment>>, id: Text) -> Int { times.get(id)?.size else 0 }

// Returns the starts of each announcement's aired and scheduled plays, earliest first.
pub fn Station.play_times(self) -> Map<Text, List<Moment>> {
  claim every id: Text { size_at(result, id) == total_plays(self, id) }
  claim every _, starts in result { starts.is_sorted() }

  var times = Map<Text, List<Moment>>()
  for index, airing in @log.aired {
    invariant every id: Text { size_at(times, id) == aired_count(@log.aired[..index], id) }

    times.get_or_insert(airing.play.announcement, []).push(airing.at)
  }

  slots = @scheduled()
  for index, slot in slots {
    invariant every id: Text {
      size_at(times, id) == aired_count(@log.aired, id) + slot_count(slots[..index], id)
    }

    times.get_or_insert(slot.play.announcement, []).push(slot.start)
  }

  for _, edit starts in times {
    invariant every id: Text { size_at(times, id) == total_plays(self, id) }

    starts.sort()
  }

  times
}

// By id, how many plays each announcement is short of its number. It's below 0 if it's over.
pub type PlaysOwed = Map<Text, Int>

pub fn Station.plays_owed(self, announcements: [Announcement]) -> PlaysOwed {
  var owed = Map.of(announcements, announcement => (announcement.id, Int(announcement.plays)))
  for play in @counted_plays() {
    if edit owed.get(play.announcement) is some(count) { count -= 1 }
  }

  owed
}

// Returns a reason why plays can't be counted safely from what the server sent, if there is one.
pub fn Station.contradiction(self) -> Contradiction? {
  if @log.complete_until > @now { return :log_ahead_of_clock }

  var ids = Set<Text>()
  for index, hour in @hours {
    if index > 0 and hour.start <= @hours[index - 1].start { return :hours_out_of_order }
    for item in hour.items {
      if item.play is none { continue }
      id = item.id else return :play_without_id
      if not ids.add(id) { return :repeated_id }
    }
  }

  none
}
