// The check that each change has to pass before it's saved. It shares no code with the planner, so
// that a mistake there can't reach the air.
import ./hours { Hour, Item }
import ./requests { Announcement }
import ./stations { Change, Slot, Station }

pub fn allows(announcements: [Announcement], before: Station, change: Change) -> Bool {
  var after = copy before
  after.apply(change)

  scheduled = after.scheduled()
  old_plays = before.scheduled().filter(slot => slot.hour == change.index)
  new_plays = scheduled.filter(slot => slot.hour == change.index)
  added = new_plays.filter(slot => not old_plays.has(slot))
  removed = old_plays.filter(slot => not new_plays.has(slot))

  has_same_frame(before.hours[change.index], change.hour)
    and (added + removed).all(slot => is_ours_to_change(announcements, before, slot))
    and announcements.all(announcement => was_requested(announcement, added, after, scheduled))
}

fn has_same_frame(before: Hour, after: Hour) -> Bool {
  after.start == before.start
    and after.seconds() == before.seconds()
    and fixed_items(after) == fixed_items(before)
}

// Returns the news, the shows and the like, each with the second at which it starts.
fn fixed_items(hour: Hour) -> List<(Int, Item)> {
  var fixed = List<(Int, Item)>(), offset = 0
  for item in hour.items {
    if not item.is_filler() and item.play is none { fixed.push((offset, item)) }
    offset += item.seconds
  }

  fixed
}

fn is_ours_to_change(announcements: [Announcement], station: Station, slot: Slot) -> Bool {
  slot.start >= station.open_from()
    and announcements.any(announcement => announcement.id == slot.play.announcement)
}

// Tests the added plays of one announcement. If there are none, it passes even when a host has
// put it over its number, or one hour's excess would stop every other hour from being saved.
fn was_requested(
  announcement: Announcement,
  added: [Slot],
  after: Station,
  scheduled: [Slot],
) -> Bool {
  own = added.filter(slot => slot.play.announcement == announcement.id)
  if own.is_empty() { return true }

  aired_count = after.log.aired.count(airing => airing.play.announcement == announcement.id)
  scheduled_count = scheduled.count(slot => slot.play.announcement == announcement.id)

  aired_count + scheduled_count <= announcement.plays
    and own.all(slot => slot.end <= announcement.expires)
    and own.all(slot => announcement.dialects.has(slot.play.dialect))
}
