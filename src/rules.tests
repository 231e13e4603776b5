import ./samples { airing, at, hour_of, station_at, urgent, wanted }

// Storm has two plays and expires at 10:10.
fn is_allowed(station: Station, items: Str) -> Bool {
  allows([wanted("storm", 2, "10:10")], station, Change { index: 0, hour: hour_of("10:00", items) })
}

fn plain_station(now: Str = "09:00") -> Station {
  station_at(now, [hour_of("10:00", "filler 60, news 240, filler 600")])
}

fn may_become(items: Str) -> Bool { is_allowed(plain_station(), items) }

test may_become {
  "filler 60, news 240, storm/north 40, storm/south 40, filler 520" => true
  "filler 60, news 240, storm/north 40, storm/south 40, storm/north 40, filler 480" => false
  "filler 60, news 240, filler 260, storm/north 40, filler 300" => true
  "filler 60, news 240, filler 261, storm/north 40, filler 299" => false
  "filler 60, news 240, storm/west 40, filler 560"  => false
  "filler 60, news 240, bingo/north 40, filler 560" => false
  "filler 60, news 240, filler 601"                 => false
  "filler 60, news 240, filler 599"                 => false
  "filler 61, news 240, filler 599"                 => false
  "filler 60, news 239, filler 601"                 => false
  "filler 900"                                      => false
}

test "an hour can't be moved" {
  station = plain_station()
  moved = Hour { ..station.hours[0], start: at("10:01") }
  expect not allows([], station, Change { index: 0, hour: moved })
}

test "a play has to end before the next hour is due, published or not" {
  (next, due) = each(("", 3600), ("10:30", 1800), ("11:00", 3600), ("12:00", 3600))
  var station = station_at("09:00", [hour_of("10:00", "filler 4000")])
  if next != "" { station.hours.push(hour_of(next, "news 300")) }

  end = due + each(0, 1)
  hour = hour_of("10:00", "filler {end - 40}, storm/north 40, filler {4000 - end}")
  expect allows([wanted("storm", 1, "23:00")], station, Change { index: 0, hour }) == (end == due)
}

test "plays in the log and in other hours count" {
  items = "filler 60, news 240, storm/north 40, filler 560"
  var station = plain_station()
  station.log.aired = [airing("storm", "south", "08:00")]
  expect is_allowed(station, items)

  station.hours.push(hour_of("11:00", "storm/north 40"))
  expect not is_allowed(station, items)
}

test "nothing is added or removed in the last two minutes" {
  (now, is_in_time) = each(("09:58:00", true), ("09:58:01", false))
  expect is_allowed(plain_station(now), "storm/north 60, news 240, filler 600") == is_in_time
  expect is_allowed(station_at(now, [hour_of("10:00", "storm/north 40")]), "filler 40")
    == is_in_time
}

test "an announcement that isn't in the file can't be removed" {
  expect not is_allowed(station_at("09:00", [hour_of("10:00", "bingo/north 40")]), "filler 40")
}

test "the past can't be changed, even where it no longer counts" {
  var station = station_at(each("10:05", "12:00"), [hour_of("10:00", "storm/north 40, filler 40")])
  station.log.aired = [airing("storm", "north", "10:00", "10:00#0")]
  expect is_allowed(station, "storm/north 40, filler 40")
  expect not is_allowed(
    station,
    each("filler 80", "storm/west 40, filler 40", "storm/north 40, storm/north 40"),
  )
}

test "an exact copy of a play counts, though only one of no length can have it" {
  station = station_at("09:00", [hour_of("10:00", "storm/north 0")])
  var hour = station.hours[0]
  hour.items.push(hour.items[0])
  expect not allows([wanted("storm", 1, "10:10")], station, Change { index: 0, hour })
}

test "a copy of a logged play can't be traded for a copy of a coming one" {
  var station = station_at("10:01", [hour_of("10:00", "storm/north 0, show 300, storm/north 0")])
  station.log.aired = [airing("storm", "north", "10:00", "10:00#0")]
  var hour = station.hours[0]
  station.hours[0].items.insert(0, hour.items[0])
  hour.items.push(hour.items[2])
  expect not allows([wanted("storm", 2, "10:10")], station, Change { index: 0, hour })
}

// Ice and fog are urgent, and a and b are ordinary. The first play in the hour may have been
// picked.
fn may_lose(old_items: Str, new_items: Str, is_picked: Bool) -> Bool {
  announcements =
    ["ice", "fog"].map(id => urgent(id, 9, "11:00")) + ["a", "b"].map(id => wanted(id, 9, "11:00"))
  station = station_at("09:00", [hour_of("10:00", old_items)])
  first = Withdrawal { slot: station.scheduled()[0], reason: :wrong_length }
  change = Change { index: 0, hour: hour_of("10:00", new_items) }
  allows_losses(announcements, station, change, if is_picked { [first] } else { [] })
}

test may_lose {
  "a/north 40", "ice/north 40", false                       => true
  "a/north 40", "b/north 40", false                         => false
  "a/north 40, filler 40", "filler 40, ice/north 40", false => false
  "fog/north 40", "ice/north 40", true                      => false
  "ice/north 40", "ice/north 30, filler 10", true           => true
  "ice/north 40", "ice/north 30, filler 10", false          => false
  "a/north 40, a/north 40", "a/north 40, a/south 40", false => true
  "a/north 40", "a/south 40", false                         => false
}
