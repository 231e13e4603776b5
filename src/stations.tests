import ./samples { airing, at, hour_of, station_at, wanted }

fn morning(now: Str) -> Station {
  station_at(now, [hour_of("08:00", "news 300, storm/north 40, show 3260")])
}

test "a play that aired counts once, at the time that it aired" {
  var station = morning(each("08:30", "12:00"))
  station.log.aired = [airing("storm", "north", "08:07", "08:00#1")]
  expect station.scheduled().is_empty()
  expect station.play_times()["storm"] == [at("08:07")]
}

// Whether the 08:05 play is still scheduled, with its id in the log at that time.
fn is_still_scheduled(now: Str, logged: Str) -> Bool {
  var station = morning(now)
  station.log.aired = [airing("storm", "north", logged, "08:00#1")]
  not station.scheduled().is_empty()
}

test is_still_scheduled {
  "08:01", "08:00"    => true
  "08:05", "08:04"    => false
  "08:03", "08:03"    => false
  "08:04", "08:02:59" => true
  "08:01", "23:00"    => true
  "08:30", "08:02:59" => true
  "08:30", "08:03"    => false
  "08:05:01", "08:05" => false
  "09:10", "08:00"    => false
}

test "an item that aired early and then in its place counts twice, in any order of the log" {
  var station = morning("08:30")
  (first, second) = each(("08:00", "08:05"), ("08:05", "08:00"))
  station.log.aired = [first, second].map(clock => airing("storm", "north", clock, "08:00#1"))
  expect station.play_times()["storm"] == [at("08:00"), at("08:05")]
}

test "another announcement's entry doesn't stand for a play, even with its id" {
  var station = morning("08:30")
  station.log.aired = [airing("flight", "north", "08:05", "08:00#1")]
  expect station.play_times()["storm"] == [at("08:05")]
}

test "a play that a host made by hand counts beside the scheduled one" {
  var station = morning("08:30")
  station.log.aired = [airing("storm", "north", "08:20")]
  expect station.play_times()["storm"] == [at("08:05"), at("08:20")]
}

test "an unlogged play is missed once the log is ten minutes past its hour" {
  expect morning("09:09:59").scheduled().size == 1
  expect morning("09:10:00").scheduled().is_empty()
}

test "a log that's behind doesn't make a play missed" {
  var station = morning("12:00")
  station.log.complete_until = at("08:00")
  expect station.scheduled().map(slot => (slot.start, slot.end)) == [(at("08:05"), at("08:05:40"))]
}

test "aired and scheduled plays both count against what's owed, and give their dialect a play" {
  var station = morning("08:00")
  station.log.aired = [airing("storm", "south", "07:00"), airing("bingo", "north", "07:00")]
  storm = wanted("storm", each(0..=3), "12:00")
  owed = station.plays_owed([storm, wanted("ice", 1, "12:00")])
  expect owed.size == 2 and owed["storm"] == storm.plays - 2 and owed["ice"] == 1

  dialect = each("north", "south", "west")
  expect station.versions_with_play().has(storm.version(dialect)) == (dialect != "west")
}

test "what can't be counted safely is a contradiction" {
  var station = morning("08:00")
  expect station.contradiction() is none

  wrong = each(Contradiction.all)
  match wrong {
    :log_ahead_of_clock => station.log.complete_until = at("08:00:01")
    :hours_out_of_order => station.hours.push(hour_of(each("07:00", "08:00"), "show 3600"))
    :play_without_id => station.hours[0].items[1].id = none
    :repeated_id => station.hours[0].items.push(station.hours[0].items[1])
  }

  expect station.contradiction() == wrong
}

test "two hours can't have a play with the same id" {
  var station = morning("08:00")
  station.hours.push(Hour { ..station.hours[0], start: at("09:00") })
  expect station.contradiction() == :repeated_id
}
