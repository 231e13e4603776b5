// Finds the scheduled plays that have to come out, as after a host's edit or a change to a request.
import ./requests { Announcement }
import ./stations { Change, Slot, Station }

pub table Reason | text: Str {
  expired        | "it would end after the announcement expires"
  wrong_dialect  | "the community didn't request this dialect"
  excess         | "it's over the number requested"
}

pub data Withdrawal { slot: Slot, reason: Reason }

fn objection(announcement: Announcement, slot: Slot) -> Reason? {
  if slot.end > announcement.expires { return :expired }
  if not announcement.dialects.has(slot.play.dialect) { return :wrong_dialect }
  none
}

pub fn needed(announcements: [Announcement], station: Station) -> List<Withdrawal> {
  times = station.play_times()
  removable = station.scheduled().filter(slot => slot.start >= station.open_from())

  var withdrawals = List<Withdrawal>()
  for announcement in announcements {
    starts = times.get(announcement.id) else continue
    var excess = starts.size - announcement.plays, suitable = List<Slot>()
    for slot in removable {
      if slot.play.announcement != announcement.id { continue }
      if objection(announcement, slot) is some(reason) {
        withdrawals.push(Withdrawal { slot, reason })
        excess -= 1
      } else {
        suitable.push(slot)
      }
    }

    if excess <= 0 { continue }
    for slot in suitable.last_items(excess) {
      withdrawals.push(Withdrawal { slot, reason: :excess })
    }
  }

  withdrawals
}

// Returns one change for each hour that loses a play.
pub fn changes(station: Station, withdrawals: [Withdrawal]) -> List<Change> {
  var changed = List<Change>()
  for index, hour in station.hours {
    ids = withdrawals.filter(taken => taken.slot.hour == index).filter_map(taken => taken.slot.item)
    if not ids.is_empty() {
      changed.push(Change { index, hour: hour.without_plays(Set.of(ids)) })
    }
  }

  changed
}
