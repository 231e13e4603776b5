// Judges a run by the rules for urgent plays and swaps. These checks are slow and plain, and use
// none of the code that chooses opening plays or swaps.
import ../requests { Announcement }
import ../stations { Slot, Station }
import ../withdrawals { Withdrawal }
import ./traces { Trace, trace_settled_run }

// Goes through the hours ten seconds at a time, taking each ordinary play as music.
fn soonest_start(announcements: [Announcement], station: Station, seconds: Int) -> Moment? {
  for hour in station.hours {
    var time = hour.start, since = hour.start
    for item in hour.items {
      is_ordinary =
        announcements.any(entry => not entry.urgent and entry.id == item.play?.announcement)
      is_music = item.kind == "filler" or (is_ordinary and time >= station.now + 2m)
      for _ in 0..item.seconds / 10 {
        if not is_music or time < station.now + 2m { since = time + 10s }
        time += 10s
        if time - since == 1s * seconds { return since }
      }
    }
  }

  none
}

fn first_start(station: Station, id: Str, dialect: Str) -> Moment? {
  aired = station.log.aired.map(entry => (entry.play, entry.at))
  (aired + station.scheduled().map(slot => (slot.play, slot.start)))
    .filter(((play, _)) => play.announcement == id and play.dialect == dialect)
    .map(((_, start)) => start)
    .min()
}

fn check_urgent_are_heard(announcements: [Announcement], station: Station) {
  for entry in announcements.filter(announcement => announcement.urgent) {
    for recording in entry.recordings {
      soonest = soonest_start(announcements, station, recording.seconds) else continue
      if first_start(station, entry.id, recording.dialect) is some(first) {
        expect first - soonest < 10m
      } else {
        expect soonest + 1s * recording.seconds > entry.expires
          or station.counted_plays().count(play => play.announcement == entry.id) >= entry.plays
      }
    }
  }
}

fn entry_for(announcements: [Announcement], slot: Slot) -> Announcement {
  announcements.first_where(entry => entry.id == slot.play.announcement)
    else panic("not in the file")
}

// Takes out each spare repeat in turn, and tries every dialect that's left out.
fn check_no_swap_is_left(announcements: [Announcement], station: Station) {
  for spare in station.scheduled().filter(slot => slot.start >= station.now + 2m) {
    entry = announcements.first_where(other => other.id == spare.play.announcement) else continue
    if first_start(station, entry.id, spare.play.dialect) == spare.start { continue }

    cleared = withdrawals.after(station, [Withdrawal { slot: spare, reason: :excess }])
    hour = cleared.hours[spare.hour]
    offset = Size((spare.start - hour.start).seconds())
    for recording in entry.recordings {
      if first_start(station, entry.id, recording.dialect) is not none { continue }

      place = if entry.urgent {
        soonest_start(announcements, cleared, recording.seconds)
      } else {
        hour.with_play(spare.play, offset, u32(recording.seconds)).map(_ => spare.start)
      }

      if place is some(start) { expect start + 1s * recording.seconds > entry.expires }
    }
  }
}

fn check_none_lost_for_nothing(
  announcements: [Announcement],
  before: Station,
  after_each_read: [Station],
  taken: [Withdrawal],
) {
  after = after_each_read[after_each_read.size - 1]
  has_urgent_swap = taken.any(withdrawal => {
    withdrawal.reason is :swapped(_) and entry_for(announcements, withdrawal.slot).urgent
  })

  kept = withdrawals.after(before, withdrawals.unwanted(announcements, before)).scheduled()
  final = after.scheduled()
  ever_saved = final + taken.map(withdrawal => withdrawal.slot)
  for lost in kept.filter(slot => not final.has(slot)) {
    loser = entry_for(announcements, lost)
    reasons =
      taken.filter(withdrawal => withdrawal.slot == lost).map(withdrawal => withdrawal.reason)
    if reasons is [:swapped(dialect)] {
      expect first_start(after, loser.id, lost.play.dialect) is not none
      expect first_start(after, loser.id, dialect) is not none
      expect loser.urgent or ever_saved.any(slot => {
        slot.start == lost.start
          and slot.play.announcement == loser.id
          and slot.play.dialect == dialect
      })

      continue
    }

    if loser.urgent {
      expect reasons == [:can_air_sooner]
      expect first_start(after, loser.id, lost.play.dialect) is not none
      continue
    }

    // The place that a later swap frees may bring the urgent play forward again.
    once_out = after_each_read.first_where(station => not station.scheduled().has(lost))
      else panic("it never came out")

    // An opening play that has to wait for another hour's save may go in ahead of a replacement.
    with_replacement = taken.any(other => {
      other.slot.hour == lost.hour
        and entry_for(announcements, other.slot).urgent
        and once_out.hours[lost.hour].items.all(item => item.id != other.slot.item)
    })

    judged = if has_urgent_swap or with_replacement { once_out } else { after }
    winners = judged.scheduled().filter(slot => {
      slot.start < lost.end and slot.end > lost.start and entry_for(announcements, slot).urgent
    })

    expect reasons == [:made_room(winners[0].play.announcement)]
    expect winners.any(slot => {
      is_opening = first_start(judged, slot.play.announcement, slot.play.dialect) == slot.start
      is_opening or entry_for(announcements, slot).expires < loser.expires
    })
  }
}

// Whether the recording could start when the play did, with just that play gone.
fn fits_in_place(station: Station, slot: Slot, seconds: Int) -> Bool {
  hour = withdrawals.after(station, [Withdrawal { slot, reason: :excess }]).hours[slot.hour]
  hour.with_play(slot.play, Size((slot.start - hour.start).seconds()), u32(seconds)) is not none
}

fn check_corrected_are_kept(
  announcements: [Announcement],
  before: Station,
  after: Station,
  taken: [Withdrawal],
) {
  for Withdrawal { slot, reason } in taken {
    entry = entry_for(announcements, slot)
    if reason != :wrong_length or not entry.urgent { continue }
    if first_start(after, entry.id, slot.play.dialect) is not none { continue }

    recording = entry.recording_in(slot.play.dialect) else panic("it has a length")
    if slot.start + 1s * recording.seconds > entry.expires { continue }
    if not fits_in_place(before, slot, recording.seconds) { continue }

    // Then `plays` doesn't allow it one, and hasn't gone on a dialect that had none.
    plays = after.counted_plays().filter(play => play.announcement == entry.id)
    expect plays.size >= entry.plays
    expect plays.all(play => {
      first_start(before, entry.id, play.dialect) is not none
        or taken.any(withdrawal => withdrawal.reason == :swapped(play.dialect))
    })
  }
}

// Returns the urgent plays that `station` has and `other` doesn't.
fn urgent_only_in(announcements: [Announcement], station: Station, other: Station) -> List<Slot> {
  others = other.scheduled()
  station.scheduled().filter(slot => not others.has(slot) and entry_for(announcements, slot).urgent)
}

fn is_beside(slot: Slot, other: Slot) -> Bool {
  slot.hour == other.hour and slot.play.announcement == other.play.announcement
}

// A run may stop after any save, and saves an hour at most once for each read. So a play that's
// gone after one read mustn't have been waiting for the next to bring its replacement.
fn check_replaced_at_once(announcements: [Announcement], stations: [Station], taken: [Withdrawal]) {
  for index in 2..stations.size {
    [before, between, after] = stations[index - 2..index + 1] else panic("that's three")

    // A swap that had to wait makes new opening plays possible, which nothing had come out for.
    next_out = urgent_only_in(announcements, between, after)
    if taken.any(other => other.reason is :swapped(_) and next_out.has(other.slot)) { continue }

    for lost in urgent_only_in(announcements, before, between) {
      entry = entry_for(announcements, lost)
      if urgent_only_in(announcements, between, before).any(slot => is_beside(slot, lost)) {
        continue
      }

      opens_later = urgent_only_in(announcements, after, between).any(slot => {
        is_beside(slot, lost)
          and first_start(between, entry.id, slot.play.dialect) is none
          and first_start(after, entry.id, slot.play.dialect) == slot.start
      })

      // One that's over its number can't gain a play, so it loses all but those that are replaced.
      was_over = before.counted_plays().count(play => play.announcement == entry.id) > entry.plays
      kept_one = next_out.any(slot => is_beside(slot, lost))
      was_excess = taken.has(Withdrawal { slot: lost, reason: :excess })
      expect not opens_later or (was_over and kept_one) or was_excess
    }
  }
}

// Patches this station, and holds the run to all of the checks above.
pub fn check_station(announcements: [Announcement], before: Station) {
  run = trace_settled_run(announcements, before)
  Trace { after_each_read, withdrawn: taken, .. } = run
  expect after_each_read.size <= 5 or taken.any(withdrawal => withdrawal.reason is :swapped(_))

  after = run.finished()
  check_urgent_are_heard(announcements, after)
  check_no_swap_is_left(announcements, after)
  check_none_lost_for_nothing(announcements, before, after_each_read, taken)
  check_corrected_are_kept(announcements, before, after, taken)
  check_replaced_at_once(announcements, [before] + after_each_read, taken)
}
