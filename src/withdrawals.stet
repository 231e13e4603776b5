// Finds the scheduled plays that have to come out, as after a host's edit or a change to a request.
import ./counting
import ./hours { Version }
import ./plans
import ./promises
import ./requests { Announcement }
import ./stations { Change, Slot, Station }

pub type Reason =
  | expired
  | wrong_dialect
  | no_recording
  | wrong_length
  | excess
  | can_air_sooner
  | made_room(Text)
  | swapped(Text)

pub fn Reason.text(self) -> Text {
  match self {
    :expired => "it would end after the announcement expires"
    :wrong_dialect => "the community didn't request this dialect"
    :no_recording => "it has no recording in this dialect"
    :wrong_length => "it isn't the length of its recording"
    :excess => "it's over the number requested"
    :can_air_sooner => "it's urgent and can air sooner"
    :made_room(id) => "it made room for {id}"
    :swapped(dialect) => "it was swapped for {dialect}"
  }
}

pub data Withdrawal { slot: Slot, reason: Reason }

// What the play came out for: the late dialect in a swap, and otherwise its own.
pub fn Withdrawal.successor(self) -> Version {
  dialect = if @reason is :swapped(late) { late } else { @slot.play.dialect }
  Version { announcement: @slot.play.announcement, dialect }
}

fn objection(announcement: Announcement, slot: Slot) -> Reason? {
  if slot.end > announcement.expires { return :expired }
  if not announcement.dialects.has(slot.play.dialect) { return :wrong_dialect }
  recording = announcement.recording_in(slot.play.dialect) else return :no_recording
  if slot.end - slot.start != 1s * recording.seconds { return :wrong_length }
  none
}

// The scheduled plays that are two minutes or more from air.
spec fn changeable_slots(station: Station) -> [Slot] {
  counting.all_pending(station.hours, station.now, station.log)
    .filter(slot => slot.start >= station.now + 2m)
}

// A saved play is held to the same rule as a new one.
spec fn is_unsuitable(wanted: Announcement, slot: Slot) -> Bool {
  slot.play.announcement == wanted.id
    and not promises.suits(wanted, slot.play, (slot.end - slot.start).seconds(), slot.end)
}

// This is about saved plays, which have ids.
pub spec fn are_all_suitable(announcements: [Announcement], station: Station) -> Bool {
  every wanted in announcements {
    every slot in changeable_slots(station) { slot.item is none or not is_unsuitable(wanted, slot) }
  }
}

spec fn takes_unsuitable(taken: [Withdrawal], wanted: Announcement, slots: [Slot]) -> Bool {
  every slot in slots {
    if is_unsuitable(wanted, slot) {
      any withdrawal in taken { withdrawal.slot == slot }
    }
  }
}

spec fn taken_count(taken: [Withdrawal], id: Text) -> Int {
  taken.count(withdrawal => withdrawal.slot.play.announcement == id)
}

// It's brought down to its number, or else loses all of its changeable plays.
spec fn takes_excess(taken: [Withdrawal], wanted: Announcement, station: Station) -> Bool {
  excess = counting.total_plays(station, wanted.id) - wanted.plays
  taken_count(taken, wanted.id)
    >= min(excess, counting.slot_count(changeable_slots(station), wanted.id))
}

// `total` is the announcement's aired and scheduled plays.
fn unwanted_of(announcement: Announcement, total: Size, changeable: [Slot]) -> List<Withdrawal> {
  claim takes_unsuitable(result, announcement, changeable)
  claim taken_count(result, announcement.id)
    >= min(total - announcement.plays, counting.slot_count(changeable, announcement.id))

  var withdrawals = List<Withdrawal>(), suitable = List<Slot>()
  for index, slot in changeable {
    invariant withdrawals.size + suitable.size
      == counting.slot_count(changeable[..index], announcement.id)

    if slot.play.announcement != announcement.id { continue }
    if objection(announcement, slot) is some(reason) {
      withdrawals.push(Withdrawal { slot, reason })
    } else {
      suitable.push(slot)
    }
  }

  excess = total - withdrawals.size - announcement.plays
  if excess <= 0 { return withdrawals }

  latest = suitable.last_items(excess).map(slot => Withdrawal { slot, reason: :excess })
  withdrawals + latest
}

pub fn unwanted(announcements: [Announcement], station: Station) -> List<Withdrawal> {
  claim every wanted in announcements {
    takes_unsuitable(result, wanted, changeable_slots(station))
  }

  claim every wanted in announcements { takes_excess(result, wanted, station) }

  times = station.play_times()
  changeable = station.changeable()

  var withdrawals = List<Withdrawal>()
  prove changeable == changeable_slots(station)
  for index, announcement in announcements {
    invariant every wanted in announcements[..index] {
      takes_unsuitable(withdrawals, wanted, changeable)
    }

    invariant every wanted in announcements[..index] { takes_excess(withdrawals, wanted, station) }

    starts = times.get(announcement.id) else continue
    withdrawals.append(unwanted_of(announcement, starts.size, changeable))
  }

  withdrawals
}

spec fn is_carried_out(withdrawal: Withdrawal, change: Change) -> Bool {
  change.index == withdrawal.slot.hour
    and every placed in hours.plays(change.hour.items) { placed.1.id != withdrawal.slot.item }
}

spec fn are_carried_out(taken: [Withdrawal], changed: [Change], hour_count: Int) -> Bool {
  every withdrawal in taken {
    if withdrawal.slot.hour < hour_count and withdrawal.slot.item is not none {
      any change in changed { is_carried_out(withdrawal, change) }
    }
  }
}

// Returns one change for each hour that loses a play.
pub fn changes(station: Station, withdrawals: [Withdrawal]) -> List<Change> {
  // Each of these plays is gone from its hour, provided that it has an id.
  claim are_carried_out(withdrawals, result, station.hours.size)
  claim every change in result {
    change.index < station.hours.size
      and plans.gains_no_play(station.hours[change.index], change.hour)
  }

  var changed = List<Change>()
  for index, hour in station.hours {
    invariant are_carried_out(withdrawals, changed, index)

    ids = withdrawals.filter(taken => taken.slot.hour == index).filter_map(taken => taken.slot.item)
    if not ids.is_empty() {
      changed.push(Change { index, hour: hour.without_plays(Set.of(ids)) })
    }
  }

  changed
}

// Returns the station as it will be once these plays are out.
pub fn after(take station: Station, withdrawals: [Withdrawal]) -> Station {
  claim result.hours.size == (old station).hours.size
  claim every index, hour in result.hours { plans.gains_no_play((old station).hours[index], hour) }

  for change in changes(station, withdrawals) { station.apply(change) }
  station
}
