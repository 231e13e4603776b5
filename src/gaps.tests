import ./samples { hour_of, station_at }

fn spans(gaps: [Gap]) -> Text {
  gaps.map(gap => "{gap.hour}: {gap.from}-{gap.to}").join(", ")
}

test "songs in a row make one gap, but not across the news or two hours" {
  station = station_at("09:00", [
    hour_of("10:00", "filler 100, filler 50, news 3400, filler 50"),
    hour_of("11:00", "filler 60, storm/north 40"),
  ])
  expect spans(find(station)) == "0: 0-150, 0: 3550-3600, 1: 0-60"
}

test "an item of no length still divides two gaps" {
  station = station_at("09:00", [hour_of("10:00", "filler 5, news 0, filler 1")])
  expect spans(find(station)) == "0: 0-5, 0: 5-6"
}

test "the hour that's on air opens two minutes ahead, at a whole second" {
  var station = station_at("10:10", [hour_of("10:00", "filler 100, news 200, filler 3300")])
  expect spans(find(station)) == "0: 720-3600"

  station.now += 1ms
  expect spans(find(station)) == "0: 721-3600"
}

test "filler that runs into the next hour isn't used" {
  music = each("filler 200", "filler 50, filler 150", "filler 100, filler 50, filler 50")
  station =
    station_at("09:00", [hour_of("10:00", "show 3500, {music}"), hour_of("11:00", "news 300")])
  expect spans(find(station)) == "0: 3500-3600"
}

fn left_after(offset: Int, seconds: Int) -> Text {
  var gaps = find(station_at("09:00", [hour_of("10:00", "filler 100")]))
  use_up(edit gaps, 0, offset, seconds)
  spans(gaps)
}

test left_after {
  0, 100 => ""
  0, 40  => "0: 40-100"
  30, 40 => "0: 0-30, 0: 70-100"
}

test "the gap around a play is the one that's found once it's out" {
  ahead = each("news 3400", "filler 3400", "filler 3350, news 0, filler 50")
  behind = each("show 9", "filler 9, filler 500", "filler 9, ice/north 40, filler 9")
  taken_out = station_at("10:50", [hour_of("10:00", "{ahead}, filler 40, {behind}")])
  station = station_at("10:50", [hour_of("10:00", "{ahead}, storm/north 40, {behind}")])
  expect around(station, station.scheduled()[0])
    == find(taken_out).first_where(gap => gap.to > 3400)
}
