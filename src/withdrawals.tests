import ./requests { Recording }
import ./rules
import ./samples { airing, hour_of, layout, station_at, wanted }

// Storm has three plays, one of which has aired, and it expires at 10:10. It's 40 seconds in north,
// and 41 in south.
fn cleared(now: Str, items: Str) -> Text {
  var announcements = [wanted("storm", 3, "10:10")]
  announcements[0].recordings.push(Recording { dialect: "south", seconds: 41 })
  var station = station_at(now, [hour_of("10:00", items)])
  station.log.aired = [airing("storm", "north", "08:00")]

  planned = changes(station, unwanted(announcements, station))
  for change in planned {
    expect rules.allows(announcements, station, change)
    station.apply(change)
  }

  layout(station.hours[0])
}

test "a play that ends even a second after expiry comes out" {
  expect cleared("09:00", "show 560, storm/north 40") == "show 560, storm/north 40"
  expect cleared("09:00", "show 561, storm/north 40") == "show 561, filler 40"
}

test "the latest plays over the number come out" {
  expect cleared("09:00", "storm/north 40, storm/south 41, storm/north 40")
    == "storm/north 40, storm/south 41, filler 40"
}

test "a play in the wrong dialect comes out, which spares the others" {
  expect cleared("09:00", "storm/west 40, storm/south 41, storm/north 40")
    == "filler 40, storm/south 41, storm/north 40"
}

test "a play that's a second too long or too short comes out, which spares the others" {
  seconds = each(39, 41)
  expect cleared("09:00", "storm/north {seconds}, storm/south 41, storm/north 40")
    == "filler {seconds}, storm/south 41, storm/north 40"
}

test "a trimmed play comes out until two minutes before air" {
  expect cleared("09:58:00", "storm/north 30") == "filler 30"
  expect cleared("09:58:01", "storm/north 30") == "storm/north 30"
}

test "a play that's about to air stays, and still counts" {
  expect cleared("09:58:01", "storm/west 40, storm/south 41, storm/north 40")
    == "storm/west 40, storm/south 41, filler 40"
}

test "an announcement that isn't in the file is left alone" {
  expect cleared("09:00", "show 900, bingo/west 40") == "show 900, bingo/west 40"
}

test "each play that comes out has its own reason" {
  items = "storm/west 40, storm/north 40, storm/north 40, show 600, storm/north 40"
  taken = unwanted([wanted("storm", 1, "10:10")], station_at("09:00", [hour_of("10:00", items)]))
  in_order = taken.sorted_by(withdrawal => withdrawal.slot.start)
  expect in_order.filter_map(withdrawal => withdrawal.slot.item)
    == ["10:00#0", "10:00#2", "10:00#4"]
  expect in_order.map(withdrawal => withdrawal.reason) == [:wrong_dialect, :excess, :expired]
}

// Storm is canceled, so every play is over the number too.
fn first_reason(items: Str) -> Reason {
  unwanted([wanted("storm", 0, "10:10")], station_at("09:00", [hour_of("10:00", items)]))[0].reason
}

test first_reason {
  "show 600, storm/west 30"  => :expired
  "show 600, storm/south 30" => :expired
  "show 600, storm/north 30" => :expired
  "storm/west 30"            => :wrong_dialect
  "storm/south 30"           => :no_recording
  "storm/north 30"           => :wrong_length
  "storm/north 40"           => :excess
}
