// What the claims mean by aired and scheduled plays. None of this runs. It has its own copy of the
// times in README.md, so that a slip in stations.stet can't change both.
import ./hours { Hour, Item, seconds_after }
import ./stations { AiredLog, Airing, Slot, Station }

pub spec fn slot_at(index: Size, hour_start: Moment, offset: Int, item: Item) -> Slot? {
  start = seconds_after(hour_start, offset)
  end = seconds_after(hour_start, offset + item.seconds)
  Slot { hour: index, item: item.id, play: try item.play, start, end }
}

// Every play in an hour.
pub spec fn all_slots(index: Size, hour_start: Moment, items: [Item]) -> [Slot] {
  hours.plays(items).filter_map(((offset, item)) => slot_at(index, hour_start, offset, item))
}

// The log shows that it has used its place, which it can from two minutes before.
pub spec fn has_aired(slot: Slot, now: Moment, log: AiredLog) -> Bool {
  now >= slot.start - 2m and slot.item is not none and any airing in log.aired {
    airing.item == slot.item
      and airing.play.announcement == slot.play.announcement
      and airing.at >= slot.start - 2m
  }
}

// The plays of an hour that have neither aired nor been missed.
pub spec fn pending(index: Size, hour: Hour, now: Moment, log: AiredLog) -> [Slot] {
  if seconds_after(hour.start, hours.length(hour.items)) <= log.complete_until - 10m { return [] }

  all_slots(index, hour.start, hour.items).filter(slot => not has_aired(slot, now, log))
}

pub spec fn all_pending(schedule: [Hour], now: Moment, log: AiredLog) -> [Slot] {
  claim every slot in result { slot.hour < schedule.size }

  index = Size.of(schedule.size - 1) else return []
  all_pending(schedule[..index], now, log) + pending(index, schedule[index], now, log)
}

pub spec fn aired_count(aired: [Airing], id: Text) -> Int {
  aired.count(airing => airing.play.announcement == id)
}

pub spec fn slot_count(slots: [Slot], id: Text) -> Int {
  slots.count(slot => slot.play.announcement == id)
}

// An announcement's aired and scheduled plays, which is what its number limits.
pub spec fn total_plays(station: Station, id: Text) -> Int {
  aired_count(station.log.aired, id)
    + slot_count(all_pending(station.hours, station.now, station.log), id)
}
