// Generated schedules of urgent and ordinary announcements, and the hard cases that they have
// found.
import ../requests { Announcement }
import ../samples { airing, hour_of, layout, station_at, urgent, wanted }
import ./judges { check_station }
import ./traces { trace_settled_run }

type Id = a | b | c | d | bingo
type Dialect = north | south | west
type Plays = Int where 1 <= it <= 8
type Tens = Int where 1 <= it <= 9
type Minute = Int where 1 <= it <= 50
type ItemSeed = filler(Tens) | show(Tens) | play(Id, Dialect)

data EntrySeed {
  urgent: Bool,
  kind: requests.Kind,
  plays: Plays,
  expires: Minute,
  lengths: [Tens; 3],
  aired: Dialect?,
  requests_west: Bool,
}

fn entry_of(id: Id, seed: EntrySeed) -> Announcement {
  requested = Dialect.all.filter(dialect => dialect != :west or seed.requests_west)
  Announcement {
    ..wanted(id.name, seed.plays, "10:{(51 - seed.expires).zero_pad(2)}"),
    urgent: seed.urgent,
    kind: seed.kind,
    dialects: requested.map(dialect => Text(dialect.name)),
    recordings: requested.map(dialect => requests.Recording {
      dialect: dialect.name,
      seconds: 10 * seed.lengths[Int(dialect)],
    }),
  }
}

fn item_text(seed: ItemSeed, entries: [EntrySeed]) -> Text {
  match seed {
    :filler(tens) => "filler {10 * tens}"
    :show(tens) => "show {10 * tens}"
    :play(id, dialect) => "{id.name}/{dialect.name} {10 * entries[Int(id)].lengths[Int(dialect)]}"
  }
}

// The saved plays have the lengths in `as_saved`.
fn check_run(
  layouts: [[ItemSeed; 6]; 4],
  entries: [EntrySeed; 5],
  as_saved: [EntrySeed; 5],
  is_on_air: Bool,
) {
  // These hours are ten minutes apart, to keep the model small. Bingo isn't in the file.
  var station = station_at(if is_on_air { "10:00" } else { "09:58" }, [])
  var announcements = List<Announcement>()
  for index, id in Id.all[..4] {
    items = layouts[index].map(seed => item_text(seed, as_saved)).join(", ")
    station.hours.push(hour_of("10:{index}0", items))
    announcements.push(entry_of(id, entries[index]))
    if entries[index].aired is some(dialect) {
      station.log.aired.push(airing(id.name, dialect.name, "09:50"))
    }
  }

  check_station(announcements, station)
}

test "in any schedule, urgent dialects are heard soon, nothing is lost for nothing, and it settles" (
  layouts: [[ItemSeed; 6]; 4],
  entries: [EntrySeed; 5],
  is_on_air: Bool,
) {
  check_run(layouts, entries, entries, is_on_air)
}

test "the same holds when all that's saved is in one dialect, so that swaps are common" (
  layouts: [[ItemSeed; 6]; 4],
  entries: [EntrySeed; 5],
  is_on_air: Bool,
  arrived_first: Dialect,
) {
  var saved = layouts
  for edit items in saved {
    for edit item in items {
      if item is :play(id, _) { item = :play(id, arrived_first) }
    }
  }

  check_run(saved, entries, entries, is_on_air)
}

type Correction = Int where -2 <= it <= 2
type Minutes = Int where 1 <= it <= 10

// Each announcement has one of the hours to itself, and is due soon after that begins.
test "the same holds when urgent recordings are corrected, and those that still fit keep a play" (
  layouts: [[ItemSeed; 6]; 4],
  entries: [EntrySeed; 5],
  corrections: [[Correction; 3]; 4],
  due_in: [Minutes; 4],
  is_on_air: Bool,
) {
  var saved = layouts, corrected = entries
  for index, id in Id.all[..4] {
    for edit item in saved[index] {
      if item is :play(_, dialect) { item = :play(id, dialect) }
    }

    edit entry = corrected[index]
    entry.urgent = entry.urgent or index < 3
    entry.expires = 51 - 10 * index - due_in[index]
    for position, edit tens in entry.lengths {
      tens = Tens.of(tens + corrections[index][position]) else tens
    }
  }

  check_run(saved, corrected, entries, is_on_air)
}

test "one swap's spare seconds can take an owed play, ahead of another's swapped-in one" {
  var announcements = [wanted("a", 2, "11:00"), wanted("b", 3, "11:00")]
  for edit entry in announcements {
    entry.recordings.push(requests.Recording { dialect: "south", seconds: 20 })
  }

  station =
    station_at("09:00", [hour_of("10:00", "a/north 40, a/north 40, b/north 40, b/north 40")])
  run = trace_settled_run(announcements, station)
  expect run.after_each_read.size == 2
  expect layout(run.finished().hours[0])
    == "a/north 40, a/south 20, b/south 20, b/north 40, b/south 20, filler 20"
}

test "a swap that had to wait can bring forward an opening play that the same run added" {
  var announcements: List<Announcement> = [
    urgent("d", 2, "10:50"),
    urgent("c", 2, "10:50"),
    urgent("a", 1, "10:10"),
  ]
  announcements[0].recordings.push(requests.Recording { dialect: "south", seconds: 60 })
  announcements[1].recordings.push(requests.Recording { dialect: "south", seconds: 40 })
  announcements[2].kind = :family
  announcements.push(wanted("b", 1, "10:50"))
  check_station(announcements, station_at("09:58", [
    hour_of("10:00", "c/north 40, d/north 40, filler 40"),
    hour_of("10:10", "filler 20, c/north 40, show 10, d/north 40"),
    hour_of("10:20", "filler 20, b/north 40"),
  ]))
}

// An urgent announcement whose recordings have these lengths, in north, south and perhaps west.
fn recorded(id: Str, plays: Size, expires: Str, lengths: [Int]) -> Announcement {
  Announcement {
    ..urgent(id, plays, expires),
    dialects: Dialect.all[..lengths.size].map(dialect => Text(dialect.name)),
    recordings: List.filled_by(lengths.size, index => requests.Recording {
      dialect: Dialect.all[index].name,
      seconds: lengths[index],
    }),
  }
}

test "a swap that had to wait doesn't push an opening play that's due into the hour that it left" {
  announcements = [
    recorded("a", 2, "10:50", [10, 40]),
    recorded("b", 4, "10:50", [10, 40, 30]),
    recorded("c", 3, "10:50", [20, 40, 10]),
    recorded("d", 4, "10:50", [20, 40, 20]),
  ]

  check_station(announcements, station_at("09:58", [
    hour_of("10:00", "show 30, d/west 20, filler 60, b/west 30"),
    hour_of("10:10", "d/west 20, filler 10, show 10, filler 40, c/west 10, d/west 20"),
    hour_of("10:20", "show 20, filler 10, show 10, filler 10"),
    hour_of("10:30", "b/west 30, filler 50, b/west 30, d/west 20"),
  ]))
}

test "a corrected dialect that has no play owed doesn't take one from a dialect that's due" {
  announcements = [
    recorded("a", 2, "10:01", [20, 20]),
    recorded("b", 1, "10:11", [20, 30]),
    recorded("c", 2, "10:21", [20, 20]),
  ]

  check_station(announcements, station_at("09:58", [
    hour_of("10:00", "a/north 20, filler 20, a/south 10, filler 10"),
    hour_of("10:10", "b/south 10, filler 30, b/north 10, filler 20"),
    hour_of("10:20", "show 30, c/north 20"),
  ]))
}

test "a corrected dialect that went ahead of the turns still does after the next read" {
  announcements = [
    Announcement { ..recorded("a", 1, "10:01", [10, 10]), kind: :family },
    recorded("b", 2, "10:11", [30, 30]),
    Announcement { ..recorded("c", 2, "10:22", [80, 50]), kind: :family },
    Announcement { ..recorded("d", 2, "10:32", [50, 10, 50]), kind: :travel },
  ]

  station = station_at("09:58", [
    hour_of("10:00", "filler 80, show 10, filler 10"),
    hour_of("10:10", "b/south 20, b/south 20, b/south 20, filler 60"),
    hour_of("10:20", "show 50, c/south 50, show 10, filler 20"),
    hour_of("10:30", "d/north 70, d/west 40, filler 100"),
  ])

  check_station(announcements, station)
}
