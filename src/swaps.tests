import ./history
import ./rules
import ./samples { airing, hour_of, layout, station_at, wanted }

// It's 40 seconds in north, and its recording in south has just arrived.
fn storm(south_seconds: requests.RecordingSeconds = 40, expires: Str = "12:00") -> Announcement {
  var announcement = wanted("storm", 9, expires)
  announcement.recordings.push(Recording { dialect: "south", seconds: south_seconds })
  announcement
}

fn station_with(items: Str) -> Station { station_at("09:00", [hour_of("10:00", items)]) }

// Returns the first hour, once the swaps are saved.
fn swapped(announcement: Announcement, take station: Station) -> Text {
  for change in changes([announcement], station) {
    expect rules.allows([announcement], station, change)
    expect rules.allows_losses([announcement], station, change, [])
    expect history.displaced(station, change, []).all(taken => taken.reason is :swapped(_))
    station.apply(change)
  }

  expect not may_be_due([announcement], station)
  layout(station.hours[0])
}

const north = "storm/north 40"

test "a swapped-in play starts at the same second, and a shorter one leaves filler" {
  expect swapped(storm(30), station_with("{north}, filler 60, {north}, {north}"))
    == "{north}, filler 60, storm/south 30, filler 10, {north}"
}

test "a longer recording takes the earliest spare repeat with enough filler straight after it" {
  too_tight = "{north}, filler 60, {north}, {each("filler 9, show 9", "news 0, filler 10")}"
  expect swapped(storm(50), station_with("{too_tight}, {north}, filler 5, filler 5"))
    == "{too_tight}, storm/south 50"
}

test "a swapped-in play ends by the expiry, and before the next hour is due" {
  (show, expires) = each((30, "10:02"), (3510, "12:00"))
  first = "{north}, show {show}"
  station = station_with("{first}, {north}, filler 60")
  expect swapped(storm(50, expires), station) == "{first}, storm/south 50, filler 50"
  expect swapped(storm(51, expires), station) == "{first}, {north}, filler 60"
}

test "a dialect's first play is only spare once this announcement has aired in it" {
  (heard, expected) = each(("storm", "storm/south 40"), ("ice", north))
  var station = station_with("ice/north 40, ice/north 40, {north}")
  station.log.aired = [airing(heard, "north", "08:00")]
  expect swapped(storm(), station) == "ice/north 40, ice/north 40, {expected}"
}

test "a dialect that has aired, or isn't requested, takes nothing" {
  var station = station_with("{north}, {north}")
  expect swapped(Announcement { ..storm(), dialects: ["north"] }, station) == "{north}, {north}"

  station.log.aired = [airing("storm", "south", "08:00")]
  expect swapped(storm(), station) == "{north}, {north}"
}

test "a dialect that fits nowhere is passed over, and one that's listed twice takes one play" {
  var announcement = Announcement { ..storm(), dialects: ["west", "south", "south", "north"] }
  announcement.recordings.push(Recording { dialect: "west", seconds: 41 })
  expect swapped(announcement, station_with("{north}, {north}, {north}"))
    == "{north}, storm/south 40, {north}"
}

test "a play makes a later one spare up to the moment that it's due" {
  (now, expected) = each(("10:00:00", "storm/south 40"), ("10:00:01", north))
  station = station_at(now, [hour_of("10:00", "{north}, show 600, {north}")])
  expect swapped(storm(), station) == "{north}, show 600, {expected}"
}
