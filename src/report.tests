import ./samples { airing, at, hour_of, station_at, wanted }

test "the report lists what aired, what's scheduled and what's short, and why" {
  var station = station_at("10:02", [
    hour_of("10:00", "storm/north 40, storm/south 40, bingo/north 40, show 3440, storm/north 40"),
  ])
  station.log.aired = [
    airing("storm", "north", "10:00:03", "10:00#0"),
    airing("bingo", "north", "09:00"),
    airing("flight", "north", "08:00"),
  ]
  announcements = [
    wanted("storm", 4, "11:00"),
    wanted("flight", 3, "10:02"),
    Announcement { ..wanted("birthday", 1, "12:00"), kind: :family, dialects: ["west"] },
    wanted("ice", 2, "11:00:01"),
  ]

  expect text(announcements, station, []) == """
    Aired
      2027-03-01T08:00:00Z  flight (weather, Igloolik) in north
      2027-03-01T10:00:03Z  storm (weather, Igloolik) in north
    Scheduled
      2027-03-01T10:00:40Z  storm (weather, Igloolik) in south: not in the aired log yet
      2027-03-01T10:59:20Z  storm (weather, Igloolik) in north
    Couldn't fit before expiring
      storm (weather, Igloolik), 1 of 4 plays due by 2027-03-01T11:00:00Z: no room was left in the filler
      flight (weather, Igloolik), 2 of 3 plays due by 2027-03-01T10:02:00Z: it has expired
      birthday (family, Igloolik), 1 of 1 play due by 2027-03-01T12:00:00Z: no recording is in a dialect that the community requested
    Waiting for later hours
      ice (weather, Igloolik), 2 of 2 plays due by 2027-03-01T11:00:01Z: it outlasts the published hours
    Dialects left out
      birthday (family, Igloolik) in west: there is no recording
      ice (weather, Igloolik) in north: no play has aired or is scheduled
      ice (weather, Igloolik) in south: there is no recording

    """
}

test "a play that was taken out is listed, with syllabics kept and control characters replaced" {
  announcements = [wanted("storm", 0, "11:00")]
  before = station_at("09:00", [hour_of("10:00", "storm/ᐊᐃ\nᕕᓕᒃ 40")])
  expect text(announcements, station_at("09:00", []), withdrawals.unwanted(announcements, before))
    == """
      Aired
        none
      Scheduled
        none
      Couldn't fit before expiring
        none
      Taken out
        2027-03-01T10:00:00Z  storm (weather, Igloolik) in ᐊᐃ\u{fffd}ᕕᓕᒃ: the community didn't request this dialect

      """
}

test "a play only waits for later hours if it outlasts all the published ones" {
  station = station_at("09:00", [hour_of("10:00", "show 3600"), hour_of("11:00", "show 3600")])
  (expires, is_waiting) = each(("11:30", false), ("12:00", false), ("12:00:01", true))
  expect text([wanted("storm", 1, expires)], station, []).contains("Waiting") == is_waiting
}

test "later hours begin on the hour, whether the last published one is short or overfilled" {
  (show, expires, is_waiting) = each(("show 3590", "11:00", false), ("show 3900", "11:04", true))
  station = station_at("09:00", [hour_of("10:00", show)])
  expect text([wanted("storm", 1, expires)], station, []).contains("Waiting") == is_waiting
}

test "a play is marked as unlogged as soon as it has begun" {
  (now, is_marked) = each(("10:00", false), ("10:00:01", true))
  station = station_at(now, [hour_of("10:00", "storm/north 40")])
  expect text([wanted("storm", 1, "11:00")], station, []).contains("not in the aired log")
    == is_marked
}

test "dialects that are left out come in the file's order, and then the community's" {
  announcements = ["storm", "ice"].map(id => Announcement {
    ..wanted(id, 1, "11:00"),
    dialects: ["south", "north", "south"],
  })

  expect lines_under("Dialects left out", text(announcements, station_at("09:00", []), [])) == [
    "storm (weather, Igloolik) in south: there is no recording",
    "storm (weather, Igloolik) in north: no play has aired or is scheduled",
    "ice (weather, Igloolik) in south: there is no recording",
    "ice (weather, Igloolik) in north: no play has aired or is scheduled",
  ]
}

test "plays that aren't in the file come last, in time order even where hours overlap" {
  station = station_at("09:00", [
    hour_of("10:00", "show 3700, bingo/north 40"),
    hour_of("11:00", "ice/we\nst 40"),
  ])
  expect text([wanted("storm", 1, "11:00")], station, []).ends_with("""
      storm (weather, Igloolik) in south: there is no recording
    Not in the file
      2027-03-01T11:00:00Z  ice in we\u{fffd}st
      2027-03-01T11:01:40Z  bingo in north

    """)
}

type Dialect = north | south | west
type Id = storm | ice | bingo
type Plays = Int where 0 <= it <= 2
type Minute = Int where 0 <= it <= 30

data EntrySeed { plays: Plays, expires: Minute, requested: List<Dialect>, recorded: List<Dialect> }

fn entry_of(id: Id, seed: EntrySeed) -> Announcement {
  Announcement {
    ..wanted(id.name, seed.plays, "10:00"),
    expires: at("10:00") + 1m * seed.expires,
    dialects: seed.requested.map(dialect => Text(dialect.name)),
    recordings: seed.recorded.map(dialect => requests.Recording {
      dialect: dialect.name,
      seconds: 60,
    }),
  }
}

// The plays run a minute apart from 10:00, so later on they count as missed.
fn station_of(now: Minute, saved: [(Id, Dialect)], aired: [(Id, Dialect)]) -> Station {
  items = saved.map(((id, dialect)) => "{id.name}/{dialect.name} 60").join(", ")
  var station = station_at("10:{now.zero_pad(2)}", [hour_of("10:00", items)])
  station.log.aired = aired.map(((id, dialect)) => airing(id.name, dialect.name, "09:00"))
  station
}

fn lines_under(heading: Str, report: Str) -> List<Text> {
  (_, some(rest)) = report.cut_text("{heading}\n") else return []
  lines = rest.lines()
  count = lines.find_where(line => not line.starts_with("  ")) else lines.size
  lines[..count].map(line => Text(line[2..]))
}

test "every requested dialect of a live announcement is named: as played, or else once as left out" (
  seeds: [EntrySeed; 2],
  now: Minute,
  saved: [(Id, Dialect); 4],
  aired: [(Id, Dialect); 2],
) {
  announcements = [entry_of(:storm, seeds[0]), entry_of(:ice, seeds[1])]
  station = station_of(now, saved, aired)
  report = text(announcements, station, [])
  played = lines_under("Aired", report) + lines_under("Scheduled", report)
  for announcement in announcements {
    is_live = announcement.plays > 0 and announcement.expires > station.now
    for dialect in Dialect.all {
      name = "{announcement.id} (weather, Igloolik) in {dialect.name}"
      is_unheard = is_live
        and announcement.dialects.has(dialect.name)
        and not played.any(line => line.contains(name))
      expect lines_under("Dialects left out", report).count(line => line.starts_with(name))
        == if is_unheard { 1 } else { 0 }
    }
  }
}

test "whatever the file holds, each coming play is listed once" (
  seeds: [EntrySeed?; 3],
  now: Minute,
  saved: [(Id, Dialect); 8],
) {
  announcements = Id.all.filter_map(id => entry_of(id, try seeds[Int(id)]))
  report = text(announcements, station_of(now, saved, []), [])
  for minute, (id, dialect) in saved {
    scheduled = lines_under("Scheduled", report)
    unknown = lines_under("Not in the file", report)
    play = "2027-03-01T10:0{minute}:00Z  {id.name}"
    if minute < now {
      expect not unknown.any(line => line.starts_with(play))
    } else {
      expect (scheduled + unknown).count(line => line.starts_with(play)) == 1
      expect unknown.has("{play} in {dialect.name}") == (seeds[Int(id)] is none)
    }
  }
}

expect timestamp(at("10:00") + 999ms) == "2027-03-01T10:00:00Z"
