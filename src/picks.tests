import ./openings { in_both, opened, station_with }
import ./samples { airing, hour_of, station_at, urgent, wanted }

fn taken_out(announcements: [Announcement], station: Station) -> List<Withdrawal> {
  choose(announcements, station, Precedence {}).plays
}

// Returns the positions in the hour of the plays that come out to air sooner.
fn moved(announcements: [Announcement], station: Station) -> Text {
  ids = taken_out(announcements, station).filter_map(withdrawal => withdrawal.slot.item)
  ids.join(" ").replace("10:00#", "")
}

test "all of a late dialect's plays come out, and none of another's" {
  items = "storm/north 40, filler 600, storm/south 40, storm/north 40, storm/south 40"
  expect moved([in_both("storm", 4)], station_with(items)) == "2 4"
}

test "a dialect that has aired, or may have, isn't moved" {
  var aired = station_with("filler 1800, ice/north 40")
  aired.log.aired = [airing("ice", "north", "08:00")]
  unlogged = station_at("10:01", [hour_of("10:00", "ice/north 40, filler 1800, ice/north 40")])
  expect moved([urgent("ice", 2, "11:00")], each(aired, unlogged)) == ""
}

test "a dialect can air sooner in an ordinary play's place, but not in an urgent one's" {
  station = station_with("a/north 40, show 600, ice/north 40")
  expect moved([urgent("ice", 1, "11:00"), wanted("a", 1, "10:30")], station) == "2"
  expect moved([urgent("ice", 1, "11:00"), urgent("a", 1, "12:00")], station) == ""
}

test "a dialect stays if an earlier turn takes the sooner place" {
  station = station_with("filler 40, show 600, ice/north 40")
  expect moved([urgent("ice", 1, "11:00"), urgent("fog", 1, "10:59")], station) == ""
  expect moved([urgent("ice", 1, "11:00"), urgent("fog", 1, "11:00")], station) == "2"
}

test "the place that one dialect leaves can bring forward another, whose turn came first" {
  var fog = urgent("fog", 1, "11:00")
  fog.recordings[0].seconds = 20
  station = station_with("filler 20, show 600, fog/north 20, filler 20, show 600, ice/north 40")
  expect moved([urgent("ice", 1, "11:00"), fog], station) == "2 5"
}

// Returns the hour once plays have come out for the opening plays, and those have gone in.
fn reopened(announcements: [Announcement], items: Str) -> Text {
  station = station_with(items)
  picked = choose(announcements, station, Precedence {})
  opened(announcements, withdrawals.after(station, picked.plays), picked.precedence)
}

test "a dialect that comes out keeps a play, and the rest go in the community's order" {
  expect reopened([in_both("storm", 1)], "filler 80, show 600, storm/south 40")
    == "storm/south 40, filler 40, show 600, filler 40"
  expect reopened([in_both("storm", 2)], "filler 80, show 600, storm/south 40, storm/south 40")
    == "storm/north 40, storm/south 40, show 600, filler 40, filler 40"
}

test "a dialect that comes out goes ahead of the turns, if they'd leave it no place" {
  var fog = urgent("fog", 1, "12:00")
  fog.recordings[0].seconds = 80
  expect reopened([in_both("storm", 2), fog], "filler 40, show 600, storm/south 40, storm/south 40")
    == "storm/south 40, show 600, storm/north 40, filler 40"
}

test "a reserved play goes to another dialect, if a host's edit leaves its own no place" {
  announcements = [in_both("storm", 1, 50)]
  picked = choose(announcements, station_with("filler 50, show 600, storm/south 50"), Precedence {})
  expect picked.plays.size == 1
  expect opened(announcements, station_with("filler 40"), picked.precedence) == "storm/north 40"
}

const north = "storm/north 40"

test "the earliest spare repeat comes out, wherever the opening play goes" {
  expect reopened(
    [in_both("storm", 3, 50)],
    "{north}, {north}, {north}, filler 10, show 9, filler 50",
  ) == "{north}, filler 40, {north}, filler 10, show 9, storm/south 50"
}

test "a spare repeat stays unless its going gives the dialect a place" {
  items = "{north}, {north}, show 9, filler 5, {north}, filler 5"
  expect reopened([in_both("storm", 3, 50)], items) == "{north}, {north}, show 9, storm/south 50"
  expect reopened([in_both("storm", 3, 51)], items) == items
}

test "nothing is swapped for a dialect that gets an opening play anyway" {
  expect reopened([in_both("storm", 3)], "{north}, {north}, filler 40")
    == "{north}, {north}, storm/south 40"
}

test "a spare repeat's place isn't lost to an announcement whose turn is earlier" {
  announcements = [urgent("fog", 1, "10:30"), in_both("storm", each(2, 3))]
  expect reopened(announcements, "{north}, {north}") == "{north}, storm/south 40"
}

test "a swapped-in dialect opens in its turn, but waits rather than take another's only place" {
  items = "{north}, filler 40, show 600, {north}"
  (expires, expected) = each(
    ("11:00", "storm/south 40, show 600, medevac/north 40"),
    ("10:05", "medevac/north 40, show 600, {north}"),
  )
  medevac = Announcement { ..urgent("medevac", 1, expires), kind: :travel }
  expect reopened([medevac, in_both("storm", 2)], items) == "{north}, {expected}"
}

test "plays that can air sooner come out for that reason, and not for a swap" {
  station = station_with("filler 40, show 600, {north}, {north}")
  expect taken_out([in_both("storm", 2)], station).map(taken => taken.reason)
    == [:can_air_sooner, :can_air_sooner]
}

test "while a dialect waits for its swap, a later one doesn't take the spare repeat" {
  var storm = Announcement { ..in_both("storm", 2), dialects: ["north", "south", "west"] }
  storm.recordings.push(Recording { dialect: "west", seconds: 10 })
  medevac = Announcement { ..urgent("medevac", 1, "10:05"), kind: :travel }
  expect reopened([medevac, storm], "{north}, filler 50, show 600, {north}")
    == "{north}, medevac/north 40, filler 10, show 600, {north}"
}

test "a corrected dialect keeps the only play, if it fits where a play was" {
  (items, expected) = each(
    ("storm/south 51", "storm/south 50, filler 1"),
    ("storm/south 40, filler 10", "storm/south 50"),
    ("filler 10, storm/south 40", "storm/south 50"),
    ("storm/south 25, storm/south 25", "storm/south 50"),
    ("storm/south 40, show 9, filler 50", "storm/north 40, show 9, filler 50"),
  )
  expect reopened([in_both("storm", 1, 50)], items) == expected
}

test "a lengthened recording doesn't take the place of its trimmed neighbor" {
  announcements = [urgent("ice", 1, "10:30"), urgent("fog", 1, "11:00")]
  expect reopened(announcements, "ice/north 20, fog/north 41") == "fog/north 40, filler 21"
  expect reopened(announcements, "fog/north 41, ice/north 20")
    == "fog/north 40, filler 1, filler 20"
}

test "no play comes out to air sooner, if together they'd leave a corrected one no place" {
  announcements = [
    Announcement { ..urgent("medevac", 1, "10:15"), kind: :travel },
    urgent("ice", 1, "11:00"),
    urgent("fog", 1, "11:00"),
  ]
  station = station_with("medevac/north 41, show 600, ice/north 40, show 600, fog/north 40")
  expect taken_out(announcements, station).map(taken => taken.reason) == [:wrong_length]
}

test "if there's one play for two, a dialect that came out to air sooner has it, and not a corrected one" {
  expect reopened([in_both("storm", 1)], "filler 40, show 600, storm/north 41, storm/south 40")
    == "storm/south 40, show 600, filler 41, filler 40"
}
