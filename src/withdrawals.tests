import ./rules
import ./samples { airing, hour_of, layout, station_at, wanted }

// Storm has three plays, one of which has aired, and it expires at 10:10.
fn cleared(now: Str, items: Str) -> Text {
  announcements = [wanted("storm", 3, "10:10")]
  var station = station_at(now, [hour_of("10:00", items)])
  station.log.aired = [airing("storm", "north", "08:00")]

  planned = changes(station, needed(announcements, station))
  for change in planned {
    expect rules.allows(announcements, station, change)
    station.apply(change)
  }

  layout(station.hours[0])
}

test "a play that ends even a second after expiry comes out" {
  expect cleared("09:00", "show 560, storm/north 40") == "show 560, storm/north 40"
  expect cleared("09:00", "show 561, storm/north 40") == "show 561, filler 40"
}

test "the latest plays over the number come out" {
  expect cleared("09:00", "storm/north 40, storm/south 41, storm/north 42")
    == "storm/north 40, storm/south 41, filler 42"
}

test "a play in the wrong dialect comes out, which spares the others" {
  expect cleared("09:00", "storm/west 40, storm/south 41, storm/north 42")
    == "filler 40, storm/south 41, storm/north 42"
}

test "a play that's about to air stays, and still counts" {
  expect cleared("09:58:01", "storm/west 40, storm/south 41, storm/north 42")
    == "storm/west 40, storm/south 41, filler 42"
}

test "an announcement that isn't in the file is left alone" {
  expect cleared("09:00", "show 900, bingo/west 40") == "show 900, bingo/west 40"
}

test "each play that comes out has its own reason" {
  items = "storm/west 40, storm/north 40, storm/north 40, show 600, storm/north 40"
  taken = needed([wanted("storm", 1, "10:10")], station_at("09:00", [hour_of("10:00", items)]))
  expect taken.map(withdrawal => "{withdrawal.slot.item else ""} {withdrawal.reason.name}").sorted()
    == ["10:00#0 wrong_dialect", "10:00#2 excess", "10:00#4 expired"]
}
