import ./rules
import ./samples { airing, at, clock_of, hour_of, hours_from_ten, station_at, urgent, wanted }
import ./hours

const usual_hour = "news 300, filler 100, show 3200"

// Returns all that's scheduled once the plan is applied.
fn planned(announcements: [Announcement], take station: Station) -> Text {
  plan = changes(announcements, station)
  for change in plan {
    expect rules.allows(announcements, station, change)
    station.apply(change)
  }

  expect changes(announcements, station).is_empty()
  station.scheduled()
    .map(slot => "{clock_of(slot.start)} {slot.play.announcement}/{slot.play.dialect}")
    .join(", ")
}

fn in_three_dialects(
  plays: Size,
  expires: Str,
  south_seconds: requests.RecordingSeconds,
) -> Announcement {
  var storm = wanted("storm", plays, expires)
  storm.recordings.push(Recording { dialect: "west", seconds: 30 })
  storm.recordings.push(Recording { dialect: "south", seconds: south_seconds })
  storm
}

test "repeats are spread up to the expiry, whether or not the published hours reach it" {
  station = station_at("09:00", hours_from_ten(12, usual_hour))
  expect planned([wanted("storm", 3, "23:00")], station)
    == "10:05 storm/north, 15:05 storm/north, 20:05 storm/north"
  expect planned([wanted("storm", 3, "22:00")], station)
    == "10:05 storm/north, 14:05 storm/north, 18:05 storm/north"
  expect planned([wanted("storm", 3, "16:00")], station)
    == "10:05 storm/north, 12:05 storm/north, 14:05 storm/north"
}

test "repeats are spread over 24 hours, when the schedule and the announcement last longer" {
  var station = station_at("09:00", [])
  for index in 0..72 {
    station.hours.push(hours.Hour {
      ..hour_of("10:00", "filler 3600"),
      start: at("10:00") + 1h * index,
    })
  }

  storm = Announcement { ..wanted("storm", 1, "10:00"), expires: at("10:00") + 72h }
  (plays, expected) = each((2, "[0, 12]"), (3, "[0, 8, 16]"), (4, "[0, 6, 12, 18]"))
  plan = changes([Announcement { ..storm, plays }], station)
  expect "{plan.map(change => change.index)}" == expected
}

test "repeats are spread through one long stretch of music" {
  expect planned(
    [wanted("storm", 3, "11:00")],
    station_at("09:00", hours_from_ten(1, "filler 3600")),
  ) == "10:00 storm/north, 10:20 storm/north, 10:40 storm/north"
}

test "a repeat keeps its distance from a play that just aired, and changes dialect" {
  var station = station_at("09:55", hours_from_ten(6, usual_hour))
  station.log.aired = [airing("storm", "north", "09:50")]
  expect planned([in_three_dialects(2, "16:00", 45)], station) == "13:05 storm/south"
}

test "the requested dialects take turns, unless one fits nowhere" {
  station = station_at("09:00", hours_from_ten(3, usual_hour))
  expect planned([in_three_dialects(3, "13:00", 100)], station)
    == "10:05 storm/north, 11:05 storm/south, 12:05 storm/north"
  expect planned([in_three_dialects(3, "13:00", 101)], station)
    == "10:05 storm/north, 11:05 storm/north, 12:05 storm/north"
}

test "a play may end at the moment of expiry, and no later" {
  station = station_at("09:00", hours_from_ten(2, usual_hour))
  expect planned([wanted("storm", 2, "10:05:40")], station) == "10:05 storm/north"
  expect planned([wanted("storm", 2, each("10:05:39", "08:00"))], station) == ""
}

test "when time is short, each is heard once before any repeats, and weather goes first" {
  birthday = Announcement { ..wanted("birthday", 2, "12:30"), kind: :family }
  station = station_at("09:00", hours_from_ten(3, "filler 40, show 3560"))
  expect planned([birthday, wanted("storm", 3, "13:00")], station)
    == "10:00 storm/north, 11:00 birthday/north, 12:00 storm/north"
}

test "nothing is planned with no hours, no filler or no plays" {
  storm = wanted("storm", 1, "23:00")
  expect planned([storm], station_at("09:00", [])) == ""
  expect planned([storm], station_at("09:00", [hour_of("10:00", "show 3600")])) == ""
  expect planned([wanted("storm", 0, "23:00")], station_at("09:00", hours_from_ten(1, usual_hour)))
    == ""
}

test "the largest number of plays and a distant expiry just use up the filler" {
  storm = Announcement { ..wanted("storm", 1 << 56, "23:00"), expires: at("23:00") + forever * 250 }
  expect planned([storm], station_at("09:00", hours_from_ten(1, usual_hour)))
    == "10:05 storm/north, 10:05 storm/north"
}

test "a message that expires soon gets its only place, unless that costs the weather a play" {
  birthday = Announcement { ..wanted("birthday", 1, "10:30"), kind: :family }
  station = station_at("09:00", hours_from_ten(2, "filler 40, show 3560"))
  expect planned([wanted("storm", 1, "23:00"), birthday], station)
    == "10:00 birthday/north, 11:00 storm/north"
  expect planned([wanted("storm", 2, "12:00"), birthday], station)
    == "10:00 storm/north, 11:00 storm/north"
}

test "a short message leaves the only long gap to a long one" {
  var flight = wanted("flight", 1, "23:00")
  flight.recordings[0].seconds = 60
  station = station_at("09:00", hours_from_ten(1, "filler 60, show 540, filler 40"))
  expect planned([wanted("storm", 1, "23:00"), flight], station)
    == "10:00 flight/north, 10:10 storm/north"
}

test "a long warning isn't traded for two short greetings" {
  var storm = wanted("storm", 1, "23:00")
  storm.recordings[0].seconds = 80
  birthday = Announcement { ..wanted("birthday", 2, "10:30"), kind: :family }
  station = station_at("09:00", hours_from_ten(1, "filler 80"))
  expect planned([birthday, storm], station) == "10:00 storm/north"
}

test "weather goes before travel and travel before family, whichever expires first" {
  birthday = Announcement { ..wanted("birthday", 1, "21:00"), kind: :family }
  flight = Announcement { ..wanted("flight", 1, "22:00"), kind: :travel }
  station = station_at("09:00", hours_from_ten(3, "filler 40, show 3560"))
  expect planned([birthday, flight, wanted("storm", 1, "23:00")], station)
    == "10:00 storm/north, 11:00 flight/north, 12:00 birthday/north"
}

test "of two of a kind, the one that expires first gets the only place" {
  station = station_at("09:00", hours_from_ten(1, "filler 40, show 3560"))
  expect planned([wanted("storm", 1, "23:00"), wanted("ice", 1, "22:00")], station)
    == "10:00 ice/north"
}

test "repeats keep their distance from a later play, and from each other" {
  var station = station_at("09:00", hours_from_ten(8, usual_hour))
  station.hours[1] = hour_of("11:00", "news 300, storm/north 40, show 3260")
  expect planned([wanted("storm", 2, "18:00")], station) == "11:05 storm/north, 15:05 storm/north"

  station.hours[7] = hour_of("17:00", "news 300, storm/north 40, show 3260")
  expect planned([wanted("storm", 4, "18:00")], station)
    == "11:05 storm/north, 13:05 storm/north, 15:05 storm/north, 17:05 storm/north"
}

test "a repeat goes closer, if spreading it would leave no room for another" {
  var storm = wanted("storm", 5, "11:00")
  storm.recordings[0].seconds = 160
  station = station_at("09:00", hours_from_ten(1, "filler 800, show 2800"))
  expect planned([storm], station).count("storm") == 5
}

type Stretch = Int where 0 <= it <= 1700
type Length = Int where 30 <= it <= 400
type Spare = Int where -2 <= it <= 2

test "an announcement on its own gets every play that the filler can hold" (
  stretches: [Stretch; 3],
  seconds: Length,
  spare: Spare,
) {
  schedule = [
    hour_of("10:00", "filler {stretches[0]}, news 200, filler {stretches[1]}"),
    hour_of("11:00", "news 300, filler {stretches[2]}"),
  ]
  room = stretches.sum(stretch => stretch / seconds)
  var storm = wanted("storm", Size(max(room - spare, 0)), "12:00")
  storm.recordings[0].seconds = seconds
  expect planned([storm], station_at("09:00", schedule)).count("storm") == min(storm.plays, room)
}

test "a repeat waits if the expiry is even a second after the first unpublished hour is due" {
  (expires, plays) = each(("11:00", 2), ("11:00:01", 1))
  station = station_at("09:00", [hour_of("10:00", "filler 80, show {each(3000, 3520, 4000)}")])
  expect planned([wanted("storm", 2, expires)], station).count("storm") == plays
}

test "the interval is measured from a play that has aired" {
  var station = station_at("09:00", hours_from_ten(6, usual_hour))
  station.log.aired = [airing("storm", "north", "08:05"), airing("storm", "north", "02:00")]
  expect planned([wanted("storm", 4, "22:00")], station) == "13:05 storm/north"
}

test "a repeat may go an interval ahead of a saved play, and the next keeps the longer interval" {
  var station = station_at("09:00", hours_from_ten(8, usual_hour))
  station.hours[3] = hour_of("13:00", "news 300, storm/north 40, show 3260")
  expect planned([wanted("storm", 3, "22:05")], station)
    == "10:05 storm/north, 13:05 storm/north, 17:05 storm/north"
}

test "a repeat takes the place that opens after another announcement's play" {
  // Storm's interval is 3,620 seconds, so the start of the second hour is too soon.
  var station = station_at("09:00", [hour_of("10:00", "filler 40"), hour_of("11:00", "filler 80")])
  station.log.aired = [airing("birthday", "north", "08:00")]
  birthday = Announcement { ..wanted("birthday", 2, "12:30"), kind: :family }
  expect planned([wanted("storm", 2, "12:00:40"), birthday], station)
    == "10:00 storm/north, 11:00 birthday/north, 11:00 storm/north"
}

test "when a short recording goes ahead of a long one, the interval is measured from it" {
  var station = station_at("09:00", hours_from_ten(4, usual_hour))
  for index in 0..2 { station.hours[index].items[1].seconds = 40 }

  var storm = in_three_dialects(2, "16:05", 40)
  storm.recordings[0].seconds = 100
  expect planned([storm], station) == "10:05 storm/south, 13:05 storm/north"
}

test "urgent repeats go ahead of an ordinary announcement's first play" {
  funeral = Announcement { ..urgent("funeral", 2, "12:00"), kind: :family }
  station = station_at("09:00", hours_from_ten(2, "filler 40, show 3560"))
  expect planned([wanted("storm", 1, "12:00"), funeral], station)
    == "10:00 funeral/north, 11:00 funeral/north"
}

test "after its opening plays, an urgent announcement's repeats are spread and change dialect" {
  storm = Announcement { ..in_three_dialects(4, "18:00", 45), urgent: true }
  expect planned([storm], station_at("09:00", hours_from_ten(8, usual_hour)))
    == "10:05 storm/north, 10:05 storm/south, 12:05 storm/north, 14:05 storm/south"
}

type Plays = Int where 2 <= it <= 12
type Minutes = Int where 1 <= it <= 300

// `saved_in` is the hour, if any, at whose end a host has put a play.
data NoticeSeed {
  plays: Plays,
  outlasts_by: Minutes,
  lasts_days: Bool,
  seconds: [Length; 2],
  aired_ago: Minutes?,
  saved_in: Spare,
}

fn starts_of(id: Str, station: Station) -> List<Moment> { station.play_times().get(id) else [] }

fn is_far_enough(notice: Announcement, start: Moment, others: [Moment]) -> Bool {
  earliest = others.min() else return true
  others.all(other => (start - other).abs() * notice.plays >= min(notice.expires - earliest, 24h))
}

test "a notice that outlasts the hours is never crammed into them, and only waits if it has to" (
  stretches: [[Length; 2]; 4],
  seeds: [NoticeSeed; 3],
) {
  var station = station_at("09:00", []), notices = List<Announcement>()
  for index, [short, long] in stretches {
    items = "filler {short}, show {1500 - short}, filler {4 * long}, show {1700 - 4 * long}"
    station.hours.push(hour_of("{10 + index}:00", items))
  }

  for index, seed in seeds {
    var notice = wanted("a{index}", seed.plays, "14:00")
    notice.expires += 1m * seed.outlasts_by + if seed.lasts_days { 48h } else { 0s }
    notice.recordings[0].seconds = seed.seconds[0]
    notice.recordings.push(Recording { dialect: "south", seconds: seed.seconds[1] })
    notices.push(notice)

    heard = airing(notice.id, "north", "09:00")
    if seed.aired_ago is some(minutes) {
      station.log.aired.push(stations.Airing { ..heard, at: heard.at - 1m * minutes })
    }

    if seed.saved_in > 0 {
      station.hours[seed.saved_in].items.push(hours.announcement(heard.play, 40))
    }
  }

  before = copy station
  for change in changes(notices, before) { station.apply(change) }

  for notice in notices {
    starts = starts_of(notice.id, station)
    for start in starts.filter(each_start => not starts_of(notice.id, before).has(each_start)) {
      expect is_far_enough(notice, start, starts.filter(other => other != start))
    }

    expect starts.size <= notice.plays
    if starts.size == notice.plays { continue }

    for gap in gaps.find(station) {
      expect notice.recordings.all(recording => recording.seconds > gap.to - gap.from)
        or not is_far_enough(notice, gap.time_at(gap.from), starts)
    }
  }

  expect changes(notices, station).is_empty()
}

test next_break {
  0   => 600
  300 => 600
  301 => 1200
}
