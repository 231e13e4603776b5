// The rules of NOTES.md, as claims state them of a change to a station. None of this runs.
import ./counting { all_pending, all_slots, slot_count, total_plays }
import ./hours { Play, length, programs }
import ./requests { Announcement }
import ./stations { Airing, Change, Slot, Station }
import ./withdrawals { Withdrawal }

pub spec fn old_slots(station: Station, change: Change) -> [Slot] {
  hour = station.hours.get(change.index) else return []
  all_slots(change.index, hour.start, hour.items)
}

pub spec fn new_slots(change: Change) -> [Slot] {
  all_slots(change.index, change.hour.start, change.hour.items)
}

// A play that's moved, or given another length or dialect, is both removed and added.
pub spec fn added(station: Station, change: Change) -> [Slot] {
  new_slots(change).filter(slot => not old_slots(station, change).has(slot))
}

pub spec fn removed(station: Station, change: Change) -> [Slot] {
  old_slots(station, change).filter(slot => not new_slots(change).has(slot))
}

pub spec fn total_after(station: Station, change: Change, id: Text) -> Int {
  if change.index >= station.hours.size { return total_plays(station, id) }
  schedule = station.hours.with_item_at(change.index, change.hour)
  counting.aired_count(station.log.aired, id)
    + slot_count(all_pending(schedule, station.now, station.log), id)
}

// The hour keeps its start and its length, with the news and the other fixed items unmoved.
pub spec fn keeps_frame(station: Station, change: Change) -> Bool {
  station.hours.get(change.index) is some(hour)
    and change.hour.start == hour.start
    and length(change.hour.items) == length(hour.items)
    and programs(change.hour.items) == programs(hour.items)
}

// An announcement that has a play added ends up within its number.
pub spec fn adds_within_number(
  announcements: [Announcement],
  station: Station,
  change: Change,
) -> Bool {
  every wanted in announcements {
    if slot_count(added(station, change), wanted.id) > 0 {
      total_after(station, change, wanted.id) <= wanted.plays
    }
  }
}

// Whatever the change is, it puts no announcement over its number, or further over.
pub spec fn causes_no_excess(
  announcements: [Announcement],
  station: Station,
  change: Change,
) -> Bool {
  every wanted in announcements {
    total_after(station, change, wanted.id) <= max(wanted.plays, total_plays(station, wanted.id))
  }
}

// Each added play ends by its expiry, and is in a dialect that its community requested.
pub spec fn adds_as_requested(
  announcements: [Announcement],
  station: Station,
  change: Change,
) -> Bool {
  every wanted in announcements {
    every slot in added(station, change) {
      if slot.play.announcement == wanted.id {
        slot.end <= wanted.expires and wanted.dialects.has(slot.play.dialect)
      }
    }
  }
}

// Each added play ends before the next hour is due, whether or not that one is published yet.
pub spec fn adds_within_hour(station: Station, change: Change) -> Bool {
  every slot in added(station, change) {
    slot.end <= change.hour.start + 1h
      and if station.hours.get(change.index + 1) is some(next) { slot.end <= next.start }
  }
}

// Each play that comes or goes is one of these announcements, and is two minutes or more from air.
pub spec fn changes_only_ours(
  announcements: [Announcement],
  station: Station,
  change: Change,
) -> Bool {
  every slot in added(station, change) + removed(station, change) {
    slot.start >= station.now + 2m
      and any wanted in announcements { wanted.id == slot.play.announcement }
  }
}

pub spec fn are_kept(announcements: [Announcement], station: Station, change: Change) -> Bool {
  keeps_frame(station, change)
    and adds_within_number(announcements, station, change)
    and causes_no_excess(announcements, station, change)
    and adds_as_requested(announcements, station, change)
    and adds_within_hour(station, change)
    and changes_only_ours(announcements, station, change)
}

pub spec fn is_urgent(announcements: [Announcement], slot: Slot) -> Bool {
  any wanted in announcements { wanted.urgent and wanted.id == slot.play.announcement }
}

// `lost` is an ordinary play, and `winner` is an urgent one that takes some of its seconds.
pub spec fn gives_way(announcements: [Announcement], lost: Slot, winner: Slot) -> Bool {
  not is_urgent(announcements, lost)
    and is_urgent(announcements, winner)
    and winner.start < lost.end
    and lost.start < winner.end
}

pub spec fn same_dialect(a: Play, b: Play) -> Bool {
  a.announcement == b.announcement and a.dialect == b.dialect
}

// The play's announcement has aired or is scheduled in its dialect.
pub spec fn has_play(station: Station, play: Play) -> Bool {
  (any airing in station.log.aired { same_dialect(airing.play, play) })
    or any slot in all_pending(station.hours, station.now, station.log) {
      same_dialect(slot.play, play)
    }
}

// Once the `leaving` plays are gone, listeners have still heard this dialect, or still can.
pub spec fn can_be_heard(station: Station, leaving: [Slot], play: Play) -> Bool {
  (any airing in station.log.aired { same_dialect(airing.play, play) })
    or any slot in all_pending(station.hours, station.now, station.log) {
      same_dialect(slot.play, play) and slot.start >= station.now and not leaving.has(slot)
    }
}

// Its announcement has aired in this dialect, or has an earlier play in it that's still to come and
// isn't `leaving`.
pub spec fn is_repeat(station: Station, leaving: [Slot], slot: Slot) -> Bool {
  (any airing in station.log.aired { same_dialect(airing.play, slot.play) })
    or any other in all_pending(station.hours, station.now, station.log) {
      same_dialect(other.play, slot.play)
        and station.now <= other.start < slot.start
        and not leaving.has(other)
    }
}

// `lost` is a repeat, and at its second `winner` gives the announcement a dialect that had no play.
pub spec fn is_swap(station: Station, leaving: [Slot], lost: Slot, winner: Slot) -> Bool {
  winner.play.announcement == lost.play.announcement
    and winner.start == lost.start
    and is_repeat(station, leaving, lost)
    and not has_play(station, winner.play)
}

// An urgent announcement both loses a play and gains one.
pub spec fn replaces_urgent(
  announcements: [Announcement],
  station: Station,
  change: Change,
) -> Bool {
  any lost in removed(station, change) {
    is_urgent(announcements, lost) and any winner in added(station, change) {
      winner.play.announcement == lost.play.announcement
    }
  }
}

// A change that adds plays takes out only ordinary ones, which an added urgent play overlaps or
// which are swapped. One that replaces an urgent play may take out the `picked` ones too.
pub spec fn only_makes_room_or_swaps(
  announcements: [Announcement],
  station: Station,
  change: Change,
  picked: [Withdrawal],
) -> Bool {
  leaving = removed(station, change)
  added(station, change).is_empty() or every lost in leaving {
    (replaces_urgent(announcements, station, change)
        and any withdrawal in picked { withdrawal.slot == lost })
      or any winner in added(station, change) {
        gives_way(announcements, lost, winner)
          or (not is_urgent(announcements, lost) and is_swap(station, leaving, lost, winner))
      }
  }
}

// The part of a log that's about these announcements.
pub spec fn entries_for(announcements: [Announcement], aired: [Airing]) -> [Airing] {
  aired.filter(airing => announcements.any(wanted => wanted.id == airing.play.announcement))
}

// The play is the whole of one of this announcement's recordings, in a dialect that its community
// requested, and ends by the expiry.
pub spec fn suits(wanted: Announcement, play: Play, seconds: Int, end: Moment) -> Bool {
  play.announcement == wanted.id
    and end <= wanted.expires
    and wanted.dialects.has(play.dialect)
    and any recording in wanted.recordings {
      recording.dialect == play.dialect and recording.seconds == seconds
    }
}

// A play at `start` is at least one interval from each of the others. The earliest of them gives
// the longest interval.
pub spec fn keeps_interval(wanted: Announcement, start: Moment, others: [Moment]) -> Bool {
  wanted.plays > 0 and every from in others {
    every other in others {
      (start - other).abs() >= min(wanted.expires - from, 24h) / wanted.plays
    }
  }
}
