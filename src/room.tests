import ./planner
import ./rules
import ./samples { hour_of, layout, station_at, urgent, wanted }

// Returns the 10:00 hour as it's planned, and then what gave way.
fn planned(announcements: [Announcement], items: Str) -> List<Text> {
  station = station_at("09:00", [hour_of("10:00", items)])
  [change] = planner.changes(announcements, station) else return [items]
  expect rules.allows(announcements, station, change)

  var lines: List<Text> = [layout(change.hour)]
  for taken in displaced(announcements, station, change) {
    lines.push("{taken.slot.play.announcement}: {taken.reason.text()}")
  }

  lines
}

test "an overlapped play comes out whole, and one that's only touched stays" {
  announcements = [urgent("ice", 1, "11:00"), wanted("a", 1, "10:30"), wanted("b", 1, "12:00")]
  expect planned(announcements, "filler 39, a/north 40, b/north 40")
    == ["ice/north 40, filler 39, b/north 40", "a: it made room for ice"]
  expect planned(announcements, "filler 40, a/north 40, b/north 40")
    == ["ice/north 40, a/north 40, b/north 40"]
}

test "nothing gives way where the urgent play still wouldn't fit" {
  var announcements = [urgent("ice", 1, "11:00"), wanted("a", 1, "11:00")]
  announcements[0].recordings[0].seconds = 41
  expect planned(announcements, "a/north 40, bingo/north 40, filler 41")
    == ["a/north 40, bingo/north 40, ice/north 41"]
}

test "the reason names the earliest urgent play over it" {
  var announcements = [
    urgent("fog", 1, "11:00"),
    urgent("ice", 1, "10:30"),
    wanted("a", 1, "11:00"),
  ]
  announcements[2].recordings[0].seconds = 100
  expect planned(announcements, "a/north 100")
    == ["ice/north 40, fog/north 40, filler 20", "a: it made room for ice"]
}

test "a play in an overfilled hour doesn't give way to one in the next hour" {
  station =
    station_at("09:00", [hour_of("10:00", "show 3600, a/north 40"), hour_of("11:00", "filler 40")])
  plan = planner.changes([urgent("ice", 1, "12:00"), wanted("a", 1, "12:00")], station)
  expect plan.map(change => change.index) == [1]
}
