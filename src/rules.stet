// The two checks that each change has to pass before it's saved. They share only proved code with
// the planner, so that a mistake there can't reach the air.
import ./counting
import ./hours { Hour, Item }
import ./promises
import ./requests { Announcement }
import ./stations { Change, Slot, Station }
import ./withdrawals { Withdrawal }

// The first check: the hour keeps its frame, and each play that it gains was requested.
pub fn allows(announcements: [Announcement], before: Station, change: Change) -> Bool {
  claim if result { promises.keeps_frame(before, change) }
  claim if result { promises.adds_within_number(announcements, before, change) }
  claim if result { promises.causes_no_excess(announcements, before, change) }
  claim if result { promises.adds_as_requested(announcements, before, change) }
  claim if result { promises.adds_within_hour(before, change) }
  claim if result { promises.changes_only_ours(announcements, before, change) }

  // It refuses nothing else.
  claim if promises.are_kept(announcements, before, change) { result }

  var after = copy before
  after.apply(change)

  old_times = before.play_times()
  new_times = after.play_times()
  old_plays = stations.slots_in(change.index, before.hours[change.index])
  new_plays = stations.slots_in(change.index, change.hour)
  added = new_plays.filter(slot => not old_plays.has(slot))
  removed = old_plays.filter(slot => not new_plays.has(slot))

  // These tie the values above to the terms that the claims use.
  prove added == promises.added(before, change) and removed == promises.removed(before, change)
  prove every id: Text { plays_in(old_times, id) == counting.total_plays(before, id) }
  prove every id: Text {
    plays_in(new_times, id) == promises.total_after(before, change, id)
  }

  has_same_frame(before.hours[change.index], change.hour)
    and (added + removed).all(slot => is_ours_to_change(announcements, before, slot))
    and added.all(slot => slot.end <= before.next_hour_due(change.index))
    and announcements.all(announcement => added.all(slot => is_as_requested(announcement, slot)))
    and announcements.all(announcement => {
      id = announcement.id
      is_within_number(announcement, added, plays_in(old_times, id), plays_in(new_times, id))
    })
}

fn has_same_frame(before: Hour, after: Hour) -> Bool {
  after.start == before.start
    and after.seconds() == before.seconds()
    and fixed_items(after) == fixed_items(before)
}

// Returns the news, the shows and the like, each with the second at which it starts.
fn fixed_items(hour: Hour) -> List<(Int, Item)> {
  claim identical(result, hours.programs(hour.items))

  var fixed = List<(Int, Item)>(), offset = 0
  for index, item in hour.items {
    invariant offset == hours.length(hour.items[..index])

    if not item.is_filler() and item.play is none { fixed.push((offset, item)) }
    offset += item.seconds
  }

  fixed
}

fn is_ours_to_change(announcements: [Announcement], station: Station, slot: Slot) -> Bool {
  slot.start >= station.open_from()
    and announcements.any(announcement => announcement.id == slot.play.announcement)
}

fn is_as_requested(announcement: Announcement, slot: Slot) -> Bool {
  if slot.play.announcement != announcement.id { return true }
  slot.end <= announcement.expires and announcement.dialects.has(slot.play.dialect)
}

fn plays_in(times: Map<Text, List<Moment>>, id: Text) -> Size { times.get(id)?.size else 0 }

// One that gains nothing passes even when a host has put it over its number, or one hour's excess
// would stop every other hour from being saved.
fn is_within_number(announcement: Announcement, added: [Slot], was: Size, total: Size) -> Bool {
  claim result
    == (total <= announcement.plays
      or (total <= was and counting.slot_count(added, announcement.id) == 0))

  total <= announcement.plays
    or (total <= was and added.all(slot => slot.play.announcement != announcement.id))
}

// The second check: a change that adds plays loses only those that give way to them or are swapped.
// If it replaces an urgent play, it may also lose the `picked` ones.
pub fn allows_losses(
  announcements: [Announcement],
  station: Station,
  change: Change,
  picked: [Withdrawal],
) -> Bool {
  claim result == promises.only_makes_room_or_swaps(announcements, station, change, picked)

  old_plays = stations.slots_in(change.index, station.hours[change.index])
  new_plays = stations.slots_in(change.index, change.hour)
  added = new_plays.filter(slot => not old_plays.has(slot))
  removed = old_plays.filter(slot => not new_plays.has(slot))

  // This ties the two lists to the terms that the claim uses.
  prove added == promises.added(station, change) and removed == promises.removed(station, change)
  if added.is_empty() { return true }

  replaces_urgent = removed.any(lost => {
    is_urgent(announcements, lost)
      and added.any(winner => winner.play.announcement == lost.play.announcement)
  })

  for lost in removed {
    if replaces_urgent and picked.any(withdrawal => withdrawal.slot == lost) { continue }
    if is_urgent(announcements, lost) { return false }

    is_swapped = added.any(winner => is_swap(station, removed, lost, winner))
    gives_way = added.any(winner => winner.overlaps(lost) and is_urgent(announcements, winner))
    if not is_swapped and not gives_way { return false }
  }

  true
}

fn is_urgent(announcements: [Announcement], slot: Slot) -> Bool {
  announcements.any(wanted => wanted.urgent and wanted.id == slot.play.announcement)
}

fn is_swap(station: Station, removed: [Slot], lost: Slot, winner: Slot) -> Bool {
  claim result == promises.is_swap(station, removed, lost, winner)
  claim if result { promises.can_be_heard(station, removed, lost.play) }

  if winner.start != lost.start or winner.play.announcement != lost.play.announcement {
    return false
  }

  id = lost.play.announcement
  aired = station.log.aired.filter(airing => airing.play.announcement == id)
  scheduled = station.scheduled().filter(slot => slot.play.announcement == id)
  had_play = aired.any(airing => airing.play.dialect == winner.play.dialect)
    or scheduled.any(slot => slot.play.dialect == winner.play.dialect)
  keeps_play = aired.any(airing => airing.play.dialect == lost.play.dialect)
    or scheduled.any(
      slot => slot.play.dialect == lost.play.dialect
        and station.now <= slot.start < lost.start
        and not removed.has(slot)
    )
  keeps_play and not had_play
}
