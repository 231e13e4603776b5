import ./history
import ./planner
import ./rules
import ./samples { hour_of, layout, station_at, urgent, wanted }

// Returns the 10:00 hour as it's planned, and then what gave way.
fn planned(announcements: [Announcement], items: Str) -> List<Text> {
  station = station_at("09:00", [hour_of("10:00", items)])
  [change] = planner.changes(announcements, station) else return [items]
  expect rules.allows(announcements, station, change)
  expect rules.allows_losses(announcements, station, change, [])

  var lines: List<Text> = [layout(change.hour)]
  for taken in history.displaced(station, change, []) {
    lines.push("{taken.slot.play.announcement}: {taken.reason.text()}")
  }

  lines
}

test "an overlapped play comes out whole, and one that's only touched stays" {
  announcements = [urgent("ice", 1, "11:00"), wanted("a", 1, "10:30"), wanted("b", 1, "12:00")]
  expect planned(announcements, "filler 39, a/north 40, b/north 40")
    == ["ice/north 40, filler 39, b/north 40", "a: it made room for ice"]
  expect planned(announcements, "filler 40, a/north 40, b/north 40")
    == ["ice/north 40, a/north 40, b/north 40"]
}

test "nothing gives way where the urgent play still wouldn't fit" {
  var announcements = [urgent("ice", 1, "11:00"), wanted("a", 1, "11:00")]
  announcements[0].recordings[0].seconds = 41
  expect planned(announcements, "a/north 40, bingo/north 40, filler 41")
    == ["a/north 40, bingo/north 40, ice/north 41"]
}

test "the reason names the earliest urgent play over it" {
  var announcements = [
    urgent("fog", 1, "11:00"),
    urgent("ice", 1, "10:30"),
    wanted("a", 1, "11:00"),
  ]
  announcements[2].recordings[0].seconds = 100
  expect planned(announcements, "a/north 100")
    == ["ice/north 40, fog/north 40, filler 20", "a: it made room for ice"]
}

test "a play in an overfilled hour doesn't give way to one in the next hour" {
  station =
    station_at("09:00", [hour_of("10:00", "show 3600, a/north 40"), hour_of("11:00", "filler 40")])
  plan = planner.changes([urgent("ice", 1, "12:00"), wanted("a", 1, "12:00")], station)
  expect plan.map(change => change.index) == [1]
}

test "a repeat only displaces a play whose announcement expires later than its own" {
  items = "ice/north 40, show 1760, a/north 40, filler 40"
  ice = urgent("ice", 2, "10:50")
  expect planned([ice, wanted("a", 1, "10:50:01")], items)
    == ["ice/north 40, show 1760, ice/north 40, filler 40", "a: it made room for ice"]
  expect planned([ice, wanted("a", 1, each("10:50", "10:49:59"))], items)
    == ["ice/north 40, show 1760, a/north 40, ice/north 40"]
}

test "a repeat may use the spare seconds of a play that it couldn't have displaced" {
  var announcements = [
    urgent("ice", 2, "10:40"),
    urgent("fog", 2, "11:00"),
    wanted("a", 1, "10:50"),
  ]
  announcements[2].recordings[0].seconds = 80
  announcements[0].kind = each(requests.Kind.all)
  opened = "ice/north 40, fog/north 40, show 1720"
  expect planned(announcements, "{opened}, a/north 80")
    == ["{opened}, ice/north 40, fog/north 40", "a: it made room for ice"]
}

test "a waiting repeat takes the place that opens after a new ordinary play" {
  // Ice's interval is 1,830 seconds, so the start of the filler is too soon.
  announcements = [urgent("ice", 2, "11:01"), wanted("a", 1, "11:00"), wanted("b", 1, "12:00")]
  opened = "ice/north 40, show 1760"
  expect planned(announcements, "{opened}, filler 120")
    == ["{opened}, a/north 40, ice/north 40, b/north 40"]
  expect planned(announcements, "{opened}, filler 40, b/north 40")
    == ["{opened}, filler 40, ice/north 40", "b: it made room for ice"]
}

test "a play stays if the repeat that was to displace it is booked afresh elsewhere" {
  // Ice's interval is 270 seconds at first, and 330 once south has gone ahead to 10:00.
  // Meanwhile, fog has been booked in the spare seconds of a, which it has no right to displace.
  var ice = urgent("ice", 5, "10:27:30")
  ice.recordings.push(requests.Recording { dialect: "south", seconds: 20 })
  var announcements = [ice, urgent("fog", 15, "11:00"), wanted("a", 1, "10:50")]
  announcements[2].recordings[0].seconds = 80

  saved = "show 280, ice/north 40, ice/south 20, fog/north 40, fog/north 40, show 180, a/north 80"
  var station = station_at("09:00", [hour_of("09:20", "show 2400, filler 20, {saved}")])
  [change] = planner.changes(announcements, station) else panic("there's one hour")
  expect layout(change.hour) == "show 2400, ice/south 20, {saved}"
}
