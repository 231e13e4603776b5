import ./samples { airing, hour_of, layout, station_at, urgent }

// It's 40 seconds in north, which its community lists first.
pub fn in_both(
  id: Str,
  plays: Size,
  south_seconds: requests.RecordingSeconds = 40,
) -> Announcement {
  var announcement = urgent(id, plays, "11:00")
  announcement.recordings.insert(0, Recording { dialect: "south", seconds: south_seconds })
  announcement
}

pub fn station_with(items: Str) -> Station { station_at("09:00", [hour_of("10:00", items)]) }

pub fn opened(
  announcements: [Announcement],
  station: Station,
  precedence: Precedence = Precedence {},
) -> Text {
  layout(plans.with_bookings(station, plan(announcements, station, precedence).bookings).hours[0])
}

test "each requested dialect opens once, in the community's order, as far as the plays allow" {
  (plays, expected) = each(
    (0, "filler 200"),
    (1, "storm/north 40, filler 160"),
    (2, "storm/north 40, storm/south 40, filler 120"),
    (9, "storm/north 40, storm/south 40, filler 120"),
  )
  var storm = in_both("storm", plays)
  storm.dialects = ["east", "north", "north", "south"]
  storm.recordings.push(Recording { dialect: "west", seconds: 40 })
  expect opened([storm], station_with("filler 200")) == expected
}

test "a dialect that has aired or is scheduled gets no opening play" {
  var station = station_with("filler 80")
  station.log.aired = [airing("storm", "north", "08:00")]
  expect opened([in_both("storm", 9)], station) == "storm/south 40, filler 40"
  expect opened([in_both("storm", 1)], station) == "filler 80"
  expect opened([in_both("storm", 9)], station_with("filler 80, storm/north 40"))
    == "storm/south 40, filler 40, storm/north 40"
}

test "a dialect that fits nowhere is skipped, and costs neither a play nor a turn" {
  var storm = in_both("storm", 1)
  storm.recordings[1].seconds = 81
  expect opened([storm, urgent("ice", 1, "11:00")], station_with("filler 80"))
    == "storm/south 40, ice/north 40"
}

test "a shorter recording may open ahead of the first dialect" {
  expect opened([in_both("storm", 2, 30)], station_with("filler 30, show 10, filler 40"))
    == "storm/south 30, show 10, storm/north 40"
}

test "an opening play may end at the moment of expiry, and no later" {
  (expires, expected) = each(("10:00:40", "ice/north 40"), ("10:00:39", "filler 40"))
  expect opened([urgent("ice", 1, expires)], station_with("filler 40")) == expected
}

test "turns go by kind, then expiry, then the file's order, for one play each" {
  announcements = [
    Announcement { ..urgent("funeral", 1, "10:10"), kind: :family },
    Announcement { ..urgent("medevac", 1, "10:20"), kind: :travel },
    in_both("storm", 2),
    urgent("fog", 1, "11:00"),
    urgent("ice", 1, "10:30"),
  ]
  expect plan(announcements, station_with("filler 900"), Precedence {}).bookings
      .map(booking => booking.play.announcement)
    == ["ice", "storm", "fog", "medevac", "funeral", "storm"]
}
