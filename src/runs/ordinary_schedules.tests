// Generated schedules of ordinary announcements. Each run is judged by what's on air in every
// second.
import ../hours { Item }
import ../requests { Announcement, Recording }
import ../samples { airing, at, hour_of, station_at, wanted }
import ../stations { Station }
import ./traces { trace_settled_run }

type Pick = Int where 0 <= it <= 2
type Plays = Int where 0 <= it <= 5
type Length = Int where 0 <= it <= 90
type Minute = Int where 0 <= it <= 25

data ItemSeed { kind: Plays, id: Pick, dialect: Pick, seconds: Length, is_whole: Bool }
data RequestSeed { kind: requests.Kind, plays: Plays, expires: Minute, seconds: [Length; 3] }

const dialects: List<Text> = ["north", "south", "west"]

fn item_text(seed: ItemSeed, requested: [RequestSeed]) -> Text {
  play_seconds = if seed.is_whole {
    requested[seed.id].seconds[seed.dialect] + 1
  } else {
    seed.seconds
  }

  match seed.kind {
    4 => "news {seed.seconds}"
    5 => "a{seed.id}/{dialects[seed.dialect]} {play_seconds}"
    else => "filler {seed.seconds}"
  }
}

fn request_of(id: Str, seed: RequestSeed) -> Announcement {
  Announcement {
    ..wanted(id, seed.plays, "10:00"),
    kind: seed.kind,
    expires: at("10:00") + 1m * seed.expires,
    recordings: List.filled_by(3, i => Recording {
      dialect: dialects[i],
      seconds: seed.seconds[i] + 1,
    }),
  }
}

// Apart from filler, an item of no length gets one entry too, since a play can't run across it.
fn each_second(hour: hours.Hour) -> List<(Moment, Item)> {
  var seconds = List<(Moment, Item)>(), start = hour.start
  for item in hour.items {
    entries = if item.kind == "filler" { item.seconds } else { max(item.seconds, 1) }
    for second in 0..entries { seconds.push((start + 1s * second, item)) }
    start += 1s * item.seconds
  }

  seconds
}

fn news_seconds(station: Station) -> List<(Moment, Item)> {
  station.hours.flat_map(each_second).filter(((_, item)) => item.kind == "news")
}

fn longest_music(station: Station, from: Moment, until: Moment) -> Int {
  var longest = 0
  for hour in station.hours {
    var run_length = 0
    for (second, item) in each_second(hour) {
      run_length = if item.kind == "filler" and from <= second < until { run_length + 1 } else { 0 }
      longest = max(longest, run_length)
    }
  }

  longest
}

test "a plan keeps every rule, and is only short where nothing more fits" (
  layouts: [[ItemSeed; 6]; 3],
  seeds: [RequestSeed; 3],
  heard: [Pick; 3],
) {
  // These hours are ten minutes apart, to keep the model small.
  var before = station_at("09:58", []), announcements = List<Announcement>()
  for i in 0..3 {
    before.hours.push(hour_of("10:{i}0", layouts[i].map(seed => item_text(seed, seeds)).join(", ")))
    announcements.push(request_of("a{i}", seeds[i]))
    for _ in 0..heard[i] { before.log.aired.push(airing("a{i}", "north", "09:00")) }
  }

  station = trace_settled_run(announcements, before).finished()
  expect station.hours.map(hour => hour.end()) == before.hours.map(hour => hour.end())
  expect news_seconds(station) == news_seconds(before)
  for i, request in announcements {
    slots = station.scheduled().filter(slot => slot.play.announcement == request.id)
    expect slots.all(slot => slot.end <= request.expires and slot.play.dialect != "west")
    expect slots.all(slot => request.recordings.any(recording => {
      recording.dialect == slot.play.dialect and slot.start + 1s * recording.seconds == slot.end
    }))

    expect slots.is_empty() or heard[i] + slots.size <= request.plays
    if heard[i] + slots.size < request.plays {
      shortest = min(request.recordings[0].seconds, request.recordings[1].seconds)
      expect longest_music(station, at("10:00"), request.expires) < shortest
    }
  }
}
