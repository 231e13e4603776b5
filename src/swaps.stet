// Gives a dialect that would be left out one of its announcement's spare repeats. An urgent
// announcement's swaps end in opening plays, so openings.stet chooses those.
import ./counting { all_pending }
import ./gaps
import ./plans { Booking, are_requested }
import ./promises
import ./requests { Announcement, Recording }
import ./stations { Change, Slot, Station }
import ./withdrawals { Withdrawal }

// Returns the changeable plays whose dialects have aired or are to come earlier, earliest first.
fn spare_repeats(station: Station) -> List<Slot> {
  // With all of them gone, each one's dialect would still have a play.
  claim every spare in result { promises.is_repeat(station, result, spare) }
  claim every spare in result { promises.can_be_heard(station, result, spare.play) }

  claim every slot in all_pending(station.hours, station.now, station.log) {
    result.has(slot) == (slot.start >= station.now + 2m and promises.is_repeat(station, [], slot))
  }

  aired = station.log.versions()

  // A play that's overdue in the log may have been missed.
  still_to_come =
    station.scheduled().filter(slot => slot.start >= station.now).sorted_by(slot => slot.start)
  firsts = stations.first_starts(still_to_come)

  spec pending = all_pending(station.hours, station.now, station.log)
  prove every slot in still_to_come { pending.has(slot) and slot.start >= station.now }
  prove every slot in pending {
    if slot.start >= station.now { still_to_come.has(slot) }
  }

  // These tie the two lookups to the terms that the claims use.
  prove every slot in still_to_come {
    aired.has(slot.play.version())
      == any airing in station.log.aired { promises.same_dialect(airing.play, slot.play) }
  }

  prove every slot in still_to_come {
    any first in still_to_come {
      promises.same_dialect(first.play, slot.play)
        and firsts.get(slot.play.version()) == first.start
    }
  }

  spares = still_to_come.filter(slot => {
    slot.start >= station.open_from()
      and (aired.has(slot.play.version()) or firsts[slot.play.version()] < slot.start)
  })

  prove every spare in spares { promises.is_repeat(station, spares, spare) }
  prove every slot in still_to_come {
    spares.has(slot) == (slot.start >= station.now + 2m and promises.is_repeat(station, [], slot))
  }

  spares
}

// An announcement's recordings that have no play, in the community's order, and its spare repeats.
pub data Imbalance { announcement: Announcement, left_out: List<Recording>, spares: List<Slot> }

spec fn is_from(imbalance: Imbalance, announcements: [Announcement]) -> Bool {
  announcements.has(imbalance.announcement) and every recording in imbalance.left_out {
    imbalance.announcement.recordings.has(recording)
      and imbalance.announcement.dialects.has(recording.dialect)
  }
}

// Leaves out the announcements that lack either.
pub fn imbalances(announcements: [Announcement], station: Station) -> List<Imbalance> {
  claim every imbalance in result { is_from(imbalance, announcements) }

  var seen = station.versions_with_play()
  spares_by_id = spare_repeats(station).group_by(slot => slot.play.announcement)
  var found = List<Imbalance>()
  for announcement in announcements {
    spares = spares_by_id.get(announcement.id) else continue

    var left_out = List<Recording>()
    for dialect in announcement.dialects {
      recording = announcement.recording_in(dialect) else continue
      if seen.add(announcement.version(dialect)) { left_out.push(recording) }
    }

    if not left_out.is_empty() { found.push(Imbalance { announcement, left_out, spares }) }
  }

  found
}

// Returns a play that starts at the same second as the spare repeat, if the recording fits there.
fn in_place_of(
  spare: Slot,
  wanted: Announcement,
  recording: Recording,
  station: Station,
) -> Booking? {
  claim if result is some(booking)
      and wanted.recordings.has(recording)
      and wanted.dialects.has(recording.dialect) {
    are_requested([wanted], station, [booking])
  }

  gap = gaps.around(station, spare)
  offset = Size((spare.start - gap.hour_start).seconds())
  booking = Booking(wanted, recording, spare.hour, offset)
  if booking.end() > gap.to or gap.time_at(booking.end()) > wanted.expires { return none }
  booking
}

type Swaps { taken: List<Withdrawal> = [], bookings: List<Booking> = [] }

// No two of these can want the same filler, since each only uses what follows its own spare repeat.
fn ordinary_swaps(announcements: [Announcement], station: Station) -> Swaps {
  claim are_requested(announcements, station, result.bookings)

  var swaps = Swaps {}
  for Imbalance { announcement, left_out, spares } in imbalances(announcements, station) {
    invariant are_requested(announcements, station, swaps.bookings)

    if announcement.urgent { continue }

    var unused = copy spares
    for recording in left_out {
      for index in 0..unused.size {
        booking = in_place_of(unused[index], announcement, recording, station) else continue
        swaps.bookings.push(booking)
        swaps.taken.push(Withdrawal {
          slot: unused.remove(index),
          reason: :swapped(recording.dialect),
        })

        break
      }
    }
  }

  swaps
}

// Returns one change for each hour in which an ordinary announcement has a swap.
pub fn changes(announcements: [Announcement], station: Station) -> List<Change> {
  // This doesn't rely on the check before a save.
  claim every change in result {
    change.index < station.hours.size
      and plans.gains_only_requested(announcements, station.hours[change.index], change.hour)
  }

  swaps = ordinary_swaps(announcements, station)
  plans.changes_for(withdrawals.after(station, swaps.taken), swaps.bookings)
}

// Whether it's worth reading the station again, now that what's owed has been booked.
pub fn may_be_due(announcements: [Announcement], station: Station) -> Bool {
  imbalances(announcements, station).any(imbalance => imbalance.announcement.urgent)
    or not ordinary_swaps(announcements, station).taken.is_empty()
}
