import ./rules
import ./samples { airing, at, clock_of, hour_of, hours_from_ten, station_at, wanted }

const usual_hour = "news 300, filler 100, show 3200"

// Returns all that's scheduled once the plan is applied.
fn planned(announcements: [Announcement], take station: Station) -> Text {
  plan = changes(announcements, station)
  for change in plan {
    expect rules.allows(announcements, station, change)
    station.apply(change)
  }

  expect changes(announcements, station).is_empty()
  station.scheduled()
    .map(slot => "{clock_of(slot.start)} {slot.play.announcement}/{slot.play.dialect}")
    .join(", ")
}

fn in_three_dialects(plays: Size, south_seconds: requests.RecordingSeconds) -> Announcement {
  var storm = wanted("storm", plays, "23:00")
  storm.recordings.push(Recording { dialect: "west", seconds: 30 })
  storm.recordings.push(Recording { dialect: "south", seconds: south_seconds })
  storm
}

test "repeats are spread up to the expiry or the schedule's end" {
  station = station_at("09:00", hours_from_ten(12, usual_hour))
  expect planned([wanted("storm", 3, "23:00")], station)
    == "10:05 storm/north, 14:05 storm/north, 18:05 storm/north"
  expect planned([wanted("storm", 3, "16:00")], station)
    == "10:05 storm/north, 12:05 storm/north, 14:05 storm/north"
}

test "repeats are spread over 24 hours, when the schedule and the announcement last longer" {
  var station = station_at("09:00", [])
  for index in 0..72 {
    station.hours.push(hours.Hour {
      ..hour_of("10:00", "filler 3600"),
      start: at("10:00") + 1h * index,
    })
  }

  storm = Announcement { ..wanted("storm", 1, "10:00"), expires: at("10:00") + 72h }
  (plays, expected) = each((2, "[0, 12]"), (3, "[0, 8, 16]"), (4, "[0, 6, 12, 18]"))
  plan = changes([Announcement { ..storm, plays }], station)
  expect "{plan.map(change => change.index)}" == expected
}

test "repeats are spread through one long stretch of music" {
  expect planned(
    [wanted("storm", 3, "23:00")],
    station_at("09:00", hours_from_ten(1, "filler 3600")),
  ) == "10:00 storm/north, 10:20 storm/north, 10:40 storm/north"
}

test "a repeat keeps its distance from a play that just aired, and changes dialect" {
  var station = station_at("09:55", hours_from_ten(6, usual_hour))
  station.log.aired = [airing("storm", "north", "09:50")]
  expect planned([in_three_dialects(2, 45)], station) == "13:05 storm/south"
}

test "the requested dialects take turns, unless one fits nowhere" {
  station = station_at("09:00", hours_from_ten(3, usual_hour))
  expect planned([in_three_dialects(3, 100)], station)
    == "10:05 storm/north, 11:05 storm/south, 12:05 storm/north"
  expect planned([in_three_dialects(3, 101)], station)
    == "10:05 storm/north, 11:05 storm/north, 12:05 storm/north"
}

test "a play may end at the moment of expiry, and no later" {
  station = station_at("09:00", hours_from_ten(2, usual_hour))
  expect planned([wanted("storm", 2, "10:05:40")], station) == "10:05 storm/north"
  expect planned([wanted("storm", 2, each("10:05:39", "08:00"))], station) == ""
}

test "when time is short, each is heard once before any repeats, and weather goes first" {
  birthday = Announcement { ..wanted("birthday", 2, "22:00"), kind: :family }
  station = station_at("09:00", hours_from_ten(3, "filler 40, show 3560"))
  expect planned([birthday, wanted("storm", 3, "23:00")], station)
    == "10:00 storm/north, 11:00 birthday/north, 12:00 storm/north"
}

test "nothing is planned with no hours, no filler or no plays" {
  storm = wanted("storm", 1, "23:00")
  expect planned([storm], station_at("09:00", [])) == ""
  expect planned([storm], station_at("09:00", [hour_of("10:00", "show 3600")])) == ""
  expect planned([wanted("storm", 0, "23:00")], station_at("09:00", hours_from_ten(1, usual_hour)))
    == ""
}

test "the largest number of plays and a distant expiry just use up the filler" {
  storm = Announcement { ..wanted("storm", 1 << 56, "23:00"), expires: at("23:00") + forever * 250 }
  expect planned([storm], station_at("09:00", hours_from_ten(1, usual_hour)))
    == "10:05 storm/north, 10:05 storm/north"
}

test "a message that expires soon gets its only place, unless that costs the weather a play" {
  birthday = Announcement { ..wanted("birthday", 1, "10:30"), kind: :family }
  station = station_at("09:00", hours_from_ten(2, "filler 40, show 3560"))
  expect planned([wanted("storm", 1, "23:00"), birthday], station)
    == "10:00 birthday/north, 11:00 storm/north"
  expect planned([wanted("storm", 2, "23:00"), birthday], station)
    == "10:00 storm/north, 11:00 storm/north"
}

test "a short message leaves the only long gap to a long one" {
  var flight = wanted("flight", 1, "23:00")
  flight.recordings[0].seconds = 60
  station = station_at("09:00", hours_from_ten(1, "filler 60, show 540, filler 40"))
  expect planned([wanted("storm", 1, "23:00"), flight], station)
    == "10:00 flight/north, 10:10 storm/north"
}

test "a long warning isn't traded for two short greetings" {
  var storm = wanted("storm", 1, "23:00")
  storm.recordings[0].seconds = 80
  birthday = Announcement { ..wanted("birthday", 2, "10:30"), kind: :family }
  station = station_at("09:00", hours_from_ten(1, "filler 80"))
  expect planned([birthday, storm], station) == "10:00 storm/north"
}

test "weather goes before travel and travel before family, whichever expires first" {
  birthday = Announcement { ..wanted("birthday", 1, "21:00"), kind: :family }
  flight = Announcement { ..wanted("flight", 1, "22:00"), kind: :travel }
  station = station_at("09:00", hours_from_ten(3, "filler 40, show 3560"))
  expect planned([birthday, flight, wanted("storm", 1, "23:00")], station)
    == "10:00 storm/north, 11:00 flight/north, 12:00 birthday/north"
}

test "of two of a kind, the one that expires first gets the only place" {
  station = station_at("09:00", hours_from_ten(1, "filler 40, show 3560"))
  expect planned([wanted("storm", 1, "23:00"), wanted("ice", 1, "22:00")], station)
    == "10:00 ice/north"
}

test "repeats keep their distance from a later play, and from each other" {
  var station = station_at("09:00", hours_from_ten(8, usual_hour))
  station.hours[1] = hour_of("11:00", "news 300, storm/north 40, show 3260")
  expect planned([wanted("storm", 2, "23:00")], station) == "11:05 storm/north, 15:05 storm/north"

  station.hours[7] = hour_of("17:00", "news 300, storm/north 40, show 3260")
  expect planned([wanted("storm", 4, "23:00")], station)
    == "11:05 storm/north, 13:05 storm/north, 15:05 storm/north, 17:05 storm/north"
}

test "a repeat goes closer, if spreading it would leave no room for another" {
  var storm = wanted("storm", 5, "11:00")
  storm.recordings[0].seconds = 160
  station = station_at("09:00", hours_from_ten(1, "filler 800, show 2800"))
  expect planned([storm], station).count("storm") == 5
}

type Stretch = Int where 0 <= it <= 1700
type Length = Int where 30 <= it <= 400
type Spare = Int where -2 <= it <= 2

test "an announcement on its own gets every play that the filler can hold" (
  stretches: [Stretch; 3],
  seconds: Length,
  spare: Spare,
) {
  schedule = [
    hour_of("10:00", "filler {stretches[0]}, news 200, filler {stretches[1]}"),
    hour_of("11:00", "news 300, filler {stretches[2]}"),
  ]
  room = stretches.sum(stretch => stretch / seconds)
  var storm = wanted("storm", Size(max(room - spare, 0)), "23:00")
  storm.recordings[0].seconds = seconds
  expect planned([storm], station_at("09:00", schedule)).count("storm") == min(storm.plays, room)
}

test next_break {
  0   => 600
  300 => 600
  301 => 1200
}
