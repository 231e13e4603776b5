// The check that each change has to pass before it's saved. It shares no code with the planner, so
// that a mistake there can't reach the air.
import ./hours { Hour, Item }
import ./requests { Announcement }
import ./stations { Change, Slot, Station }

pub fn allows(announcements: [Announcement], before: Station, change: Change) -> Bool {
  var after = copy before
  after.apply(change)

  scheduled = after.scheduled()
  old_plays = stations.slots_in(change.index, before.hours[change.index])
  new_plays = stations.slots_in(change.index, change.hour)
  added = new_plays.filter(slot => not old_plays.has(slot))
  removed = old_plays.filter(slot => not new_plays.has(slot))

  has_same_frame(before.hours[change.index], change.hour)
    and (added + removed).all(slot => is_ours_to_change(announcements, before, slot))
    and announcements.all(announcement => added.all(slot => is_as_requested(announcement, slot)))
    and announcements.all(announcement => {
      // With nothing gained, it passes even when a host has put it over its number, or one hour's
      // excess would stop every other hour from being saved.
      id = announcement.id
      has_gained = plays_of(id, added) > 0 or plays_of(id, new_plays) > plays_of(id, old_plays)
      not has_gained or is_within_number(announcement, after, scheduled)
    })
}

fn has_same_frame(before: Hour, after: Hour) -> Bool {
  after.start == before.start
    and after.seconds() == before.seconds()
    and fixed_items(after) == fixed_items(before)
}

// Returns the news, the shows and the like, each with the second at which it starts.
fn fixed_items(hour: Hour) -> List<(Int, Item)> {
  var fixed = List<(Int, Item)>(), offset = 0
  for item in hour.items {
    if not item.is_filler() and item.play is none { fixed.push((offset, item)) }
    offset += item.seconds
  }

  fixed
}

fn is_ours_to_change(announcements: [Announcement], station: Station, slot: Slot) -> Bool {
  slot.start >= station.open_from()
    and announcements.any(announcement => announcement.id == slot.play.announcement)
}

fn is_as_requested(announcement: Announcement, slot: Slot) -> Bool {
  if slot.play.announcement != announcement.id { return true }
  slot.end <= announcement.expires and announcement.dialects.has(slot.play.dialect)
}

fn plays_of(id: Text, slots: [Slot]) -> Size { slots.count(slot => slot.play.announcement == id) }

fn is_within_number(announcement: Announcement, station: Station, scheduled: [Slot]) -> Bool {
  aired = station.log.aired.count(airing => airing.play.announcement == announcement.id)
  aired + plays_of(announcement.id, scheduled) <= announcement.plays
}
