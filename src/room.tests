import ./planner
import ./rules
import ./runs/traces { Trace, trace_settled_run }
import ./samples { airing, hour_of, layout, station_at, urgent, wanted }

// Returns the 10:00 hour as it's planned, and then what gave way.
fn planned(announcements: [Announcement], items: Str) -> List<Text> {
  station = station_at("09:00", [hour_of("10:00", items)])
  [change] = planner.changes(announcements, station) else return [items]
  expect rules.allows(announcements, station, change)

  var lines: List<Text> = [layout(change.hour)]
  for taken in displaced(announcements, station, change) {
    lines.push("{taken.slot.play.announcement}: {taken.reason.text()}")
  }

  lines
}

test "an overlapped play comes out whole, and one that's only touched stays" {
  announcements = [urgent("ice", 1, "11:00"), wanted("a", 1, "10:30"), wanted("b", 1, "12:00")]
  expect planned(announcements, "filler 39, a/north 40, b/north 40")
    == ["ice/north 40, filler 39, b/north 40", "a: it made room for ice"]
  expect planned(announcements, "filler 40, a/north 40, b/north 40")
    == ["ice/north 40, a/north 40, b/north 40"]
}

test "nothing gives way where the urgent play still wouldn't fit" {
  var announcements = [urgent("ice", 1, "11:00"), wanted("a", 1, "11:00")]
  announcements[0].recordings[0].seconds = 41
  expect planned(announcements, "a/north 40, bingo/north 40, filler 41")
    == ["a/north 40, bingo/north 40, ice/north 41"]
}

test "the reason names the earliest urgent play over it" {
  var announcements = [
    urgent("fog", 1, "11:00"),
    urgent("ice", 1, "10:30"),
    wanted("a", 1, "11:00"),
  ]
  announcements[2].recordings[0].seconds = 100
  expect planned(announcements, "a/north 100")
    == ["ice/north 40, fog/north 40, filler 20", "a: it made room for ice"]
}

test "a play in an overfilled hour doesn't give way to one in the next hour" {
  station =
    station_at("09:00", [hour_of("10:00", "show 3600, a/north 40"), hour_of("11:00", "filler 40")])
  plan = planner.changes([urgent("ice", 1, "12:00"), wanted("a", 1, "12:00")], station)
  expect plan.map(change => change.index) == [1]
}

test "a repeat only displaces a play whose announcement expires later than its own" {
  items = "ice/north 40, show 1760, a/north 40, filler 40"
  ice = urgent("ice", 2, "10:50")
  expect planned([ice, wanted("a", 1, "10:50:01")], items)
    == ["ice/north 40, show 1760, ice/north 40, filler 40", "a: it made room for ice"]
  expect planned([ice, wanted("a", 1, each("10:50", "10:49:59"))], items)
    == ["ice/north 40, show 1760, a/north 40, ice/north 40"]
}

test "a repeat may use the spare seconds of a play that it couldn't have displaced" {
  var announcements = [
    urgent("ice", 2, "10:40"),
    urgent("fog", 2, "11:00"),
    wanted("a", 1, "10:50"),
  ]
  announcements[2].recordings[0].seconds = 80
  announcements[0].kind = each(requests.Kind.all)
  opened = "ice/north 40, fog/north 40, show 1720"
  expect planned(announcements, "{opened}, a/north 80")
    == ["{opened}, ice/north 40, fog/north 40", "a: it made room for ice"]
}

test "a waiting repeat takes the place that opens after a new ordinary play" {
  // Ice's interval is 1,830 seconds, so the start of the filler is too soon.
  announcements = [urgent("ice", 2, "11:01"), wanted("a", 1, "11:00"), wanted("b", 1, "12:00")]
  opened = "ice/north 40, show 1760"
  expect planned(announcements, "{opened}, filler 120")
    == ["{opened}, a/north 40, ice/north 40, b/north 40"]
  expect planned(announcements, "{opened}, filler 40, b/north 40")
    == ["{opened}, filler 40, ice/north 40", "b: it made room for ice"]
}

test "a play stays if the repeat that was to displace it is booked afresh elsewhere" {
  // Ice's interval is 270 seconds at first, and 330 once south has gone ahead to 10:00.
  // Meanwhile, fog has been booked in the spare seconds of a, which it has no right to displace.
  var ice = urgent("ice", 5, "10:27:30")
  ice.recordings.push(requests.Recording { dialect: "south", seconds: 20 })
  var announcements = [ice, urgent("fog", 15, "11:00"), wanted("a", 1, "10:50")]
  announcements[2].recordings[0].seconds = 80

  saved = "show 280, ice/north 40, ice/south 20, fog/north 40, fog/north 40, show 180, a/north 80"
  var station = station_at("09:00", [hour_of("09:20", "show 2400, filler 20, {saved}")])
  [change] = planner.changes(announcements, station) else panic("there's one hour")
  expect layout(change.hour) == "show 2400, ice/south 20, {saved}"
}

type Id = a | b | c | d | bingo
type Dialect = north | south | west
type Plays = Int where 1 <= it <= 8
type Tens = Int where 1 <= it <= 9
type Minute = Int where 1 <= it <= 50
type ItemSeed = filler(Tens) | show(Tens) | play(Id, Dialect)

data EntrySeed {
  urgent: Bool,
  kind: requests.Kind,
  plays: Plays,
  expires: Minute,
  lengths: [Tens; 3],
  aired: Dialect?,
  requests_west: Bool,
}

fn entry_of(id: Id, seed: EntrySeed) -> Announcement {
  requested = Dialect.all.filter(dialect => dialect != :west or seed.requests_west)
  Announcement {
    ..wanted(id.name, seed.plays, "10:{(51 - seed.expires).zero_pad(2)}"),
    urgent: seed.urgent,
    kind: seed.kind,
    dialects: requested.map(dialect => Text(dialect.name)),
    recordings: requested.map(dialect => requests.Recording {
      dialect: dialect.name,
      seconds: 10 * seed.lengths[Int(dialect)],
    }),
  }
}

fn item_text(seed: ItemSeed, entries: [EntrySeed]) -> Text {
  match seed {
    :filler(tens) => "filler {10 * tens}"
    :show(tens) => "show {10 * tens}"
    :play(id, dialect) => "{id.name}/{dialect.name} {10 * entries[Int(id)].lengths[Int(dialect)]}"
  }
}

// Goes through the hours ten seconds at a time, taking each ordinary play as music.
fn soonest_start(announcements: [Announcement], station: Station, seconds: Int) -> Moment? {
  for hour in station.hours {
    var time = hour.start, since = hour.start
    for item in hour.items {
      is_ordinary =
        announcements.any(entry => not entry.urgent and entry.id == item.play?.announcement)
      is_music = item.kind == "filler" or (is_ordinary and time >= station.now + 2m)
      for _ in 0..item.seconds / 10 {
        if not is_music or time < station.now + 2m { since = time + 10s }
        time += 10s
        if time - since == 1s * seconds { return since }
      }
    }
  }

  none
}

fn first_start(station: Station, id: Str, dialect: Str) -> Moment? {
  aired = station.log.aired.map(entry => (entry.play, entry.at))
  (aired + station.scheduled().map(slot => (slot.play, slot.start)))
    .filter(((play, _)) => play.announcement == id and play.dialect == dialect)
    .map(((_, start)) => start)
    .min()
}

fn check_urgent_are_heard(announcements: [Announcement], station: Station) {
  for entry in announcements.filter(announcement => announcement.urgent) {
    for recording in entry.recordings {
      soonest = soonest_start(announcements, station, recording.seconds) else continue
      if first_start(station, entry.id, recording.dialect) is some(first) {
        expect first - soonest < 10m
      } else {
        expect soonest + 1s * recording.seconds > entry.expires
          or station.counted_plays().count(play => play.announcement == entry.id) >= entry.plays
      }
    }
  }
}

fn entry_for(announcements: [Announcement], slot: Slot) -> Announcement {
  announcements.first_where(entry => entry.id == slot.play.announcement)
    else panic("not in the file")
}

// Takes out each spare repeat in turn, and tries every dialect that's left out.
fn check_no_swap_is_left(announcements: [Announcement], station: Station) {
  for spare in station.scheduled().filter(slot => slot.start >= station.now + 2m) {
    entry = announcements.first_where(other => other.id == spare.play.announcement) else continue
    if first_start(station, entry.id, spare.play.dialect) == spare.start { continue }

    cleared = withdrawals.after(station, [Withdrawal { slot: spare, reason: :excess }])
    hour = cleared.hours[spare.hour]
    offset = Size((spare.start - hour.start).seconds())
    for recording in entry.recordings {
      if first_start(station, entry.id, recording.dialect) is not none { continue }

      place = if entry.urgent {
        soonest_start(announcements, cleared, recording.seconds)
      } else {
        hour.with_play(spare.play, offset, u32(recording.seconds)).map(_ => spare.start)
      }

      if place is some(start) { expect start + 1s * recording.seconds > entry.expires }
    }
  }
}

fn check_none_lost_for_nothing(
  announcements: [Announcement],
  before: Station,
  after_each_read: [Station],
  taken: [Withdrawal],
) {
  after = after_each_read[after_each_read.size - 1]
  has_urgent_swap = taken.any(withdrawal => {
    withdrawal.reason is :swapped(_) and entry_for(announcements, withdrawal.slot).urgent
  })

  kept = withdrawals.after(before, withdrawals.needed(announcements, before)).scheduled()
  final = after.scheduled()
  ever_saved = final + taken.map(withdrawal => withdrawal.slot)
  for lost in kept.filter(slot => not final.has(slot)) {
    loser = entry_for(announcements, lost)
    reasons =
      taken.filter(withdrawal => withdrawal.slot == lost).map(withdrawal => withdrawal.reason)
    if reasons is [:swapped(dialect)] {
      expect first_start(after, loser.id, lost.play.dialect) is not none
      expect first_start(after, loser.id, dialect) is not none
      expect loser.urgent or ever_saved.any(slot => {
        slot.start == lost.start and slot.play.version() == (loser.id, dialect)
      })

      continue
    }

    if loser.urgent {
      expect reasons == [:can_air_sooner]
      expect first_start(after, loser.id, lost.play.dialect) is not none
      continue
    }

    // The place that a later swap frees may bring the urgent play forward again.
    once_out = after_each_read.first_where(station => not station.scheduled().has(lost))
      else panic("it never came out")

    // An opening play that has to wait for another hour's save may go in ahead of a replacement.
    with_replacement = taken.any(other => {
      other.slot.hour == lost.hour
        and entry_for(announcements, other.slot).urgent
        and once_out.hours[lost.hour].items.all(item => item.id != other.slot.item)
    })

    judged = if has_urgent_swap or with_replacement { once_out } else { after }
    winners = judged.scheduled().filter(slot => {
      slot.start < lost.end and slot.end > lost.start and entry_for(announcements, slot).urgent
    })

    expect reasons == [:made_room(winners[0].play.announcement)]
    expect winners.any(slot => {
      is_opening = first_start(judged, slot.play.announcement, slot.play.dialect) == slot.start
      is_opening or entry_for(announcements, slot).expires < loser.expires
    })
  }
}

// Whether the recording could start when the play did, with just that play gone.
fn fits_in_place(station: Station, slot: Slot, seconds: Int) -> Bool {
  hour = withdrawals.after(station, [Withdrawal { slot, reason: :excess }]).hours[slot.hour]
  hour.with_play(slot.play, Size((slot.start - hour.start).seconds()), u32(seconds)) is not none
}

fn check_corrected_are_kept(
  announcements: [Announcement],
  before: Station,
  after: Station,
  taken: [Withdrawal],
) {
  for Withdrawal { slot, reason } in taken {
    entry = entry_for(announcements, slot)
    if reason != :wrong_length or not entry.urgent { continue }
    if first_start(after, entry.id, slot.play.dialect) is not none { continue }

    recording = entry.recording_in(slot.play.dialect) else panic("it has a length")
    if slot.start + 1s * recording.seconds > entry.expires { continue }
    if not fits_in_place(before, slot, recording.seconds) { continue }

    // Then `plays` doesn't allow it one, and hasn't gone on a dialect that had none.
    plays = after.counted_plays().filter(play => play.announcement == entry.id)
    expect plays.size >= entry.plays
    expect plays.all(play => {
      first_start(before, entry.id, play.dialect) is not none
        or taken.any(withdrawal => withdrawal.reason == :swapped(play.dialect))
    })
  }
}

// Returns the urgent plays that `station` has and `other` doesn't.
fn urgent_only_in(announcements: [Announcement], station: Station, other: Station) -> List<Slot> {
  others = other.scheduled()
  station.scheduled().filter(slot => not others.has(slot) and entry_for(announcements, slot).urgent)
}

fn is_beside(slot: Slot, other: Slot) -> Bool {
  slot.hour == other.hour and slot.play.announcement == other.play.announcement
}

// A run may stop after any save, and saves an hour at most once for each read. So a play that's
// gone after one read mustn't have been waiting for the next to bring its replacement.
fn check_replaced_at_once(announcements: [Announcement], stations: [Station], taken: [Withdrawal]) {
  for index in 2..stations.size {
    [before, between, after] = stations[index - 2..index + 1] else panic("that's three")

    // A swap that had to wait makes new opening plays possible, which nothing had come out for.
    next_out = urgent_only_in(announcements, between, after)
    if taken.any(other => other.reason is :swapped(_) and next_out.has(other.slot)) { continue }

    for lost in urgent_only_in(announcements, before, between) {
      entry = entry_for(announcements, lost)
      if urgent_only_in(announcements, between, before).any(slot => is_beside(slot, lost)) {
        continue
      }

      opens_later = urgent_only_in(announcements, after, between).any(slot => {
        is_beside(slot, lost)
          and first_start(between, entry.id, slot.play.dialect) is none
          and first_start(after, entry.id, slot.play.dialect) == slot.start
      })

      // One that's over its number can't gain a play, so it loses all but those that are replaced.
      was_over = before.counted_plays().count(play => play.announcement == entry.id) > entry.plays
      kept_one = next_out.any(slot => is_beside(slot, lost))
      was_excess = taken.has(Withdrawal { slot: lost, reason: :excess })
      expect not opens_later or (was_over and kept_one) or was_excess
    }
  }
}

// The saved plays have the lengths in `as_saved`.
fn check_run(
  layouts: [[ItemSeed; 6]; 4],
  entries: [EntrySeed; 5],
  as_saved: [EntrySeed; 5],
  is_on_air: Bool,
) {
  // These hours are ten minutes apart, to keep the model small. Bingo isn't in the file.
  var station = station_at(if is_on_air { "10:00" } else { "09:58" }, [])
  var announcements = List<Announcement>()
  for index, id in Id.all[..4] {
    items = layouts[index].map(seed => item_text(seed, as_saved)).join(", ")
    station.hours.push(hour_of("10:{index}0", items))
    announcements.push(entry_of(id, entries[index]))
    if entries[index].aired is some(dialect) {
      station.log.aired.push(airing(id.name, dialect.name, "09:50"))
    }
  }

  check_station(announcements, station)
}

fn check_station(announcements: [Announcement], before: Station) {
  run = trace_settled_run(announcements, before)
  Trace { after_each_read, withdrawn: taken, .. } = run
  expect after_each_read.size <= 5 or taken.any(withdrawal => withdrawal.reason is :swapped(_))

  after = run.finished()
  check_urgent_are_heard(announcements, after)
  check_no_swap_is_left(announcements, after)
  check_none_lost_for_nothing(announcements, before, after_each_read, taken)
  check_corrected_are_kept(announcements, before, after, taken)
  check_replaced_at_once(announcements, [before] + after_each_read, taken)
}

test "in any schedule, urgent dialects are heard soon, nothing is lost for nothing, and it settles" (
  layouts: [[ItemSeed; 6]; 4],
  entries: [EntrySeed; 5],
  is_on_air: Bool,
) {
  check_run(layouts, entries, entries, is_on_air)
}

test "the same holds when all that's saved is in one dialect, so that swaps are common" (
  layouts: [[ItemSeed; 6]; 4],
  entries: [EntrySeed; 5],
  is_on_air: Bool,
  arrived_first: Dialect,
) {
  var saved = layouts
  for edit items in saved {
    for edit item in items {
      if item is :play(id, _) { item = :play(id, arrived_first) }
    }
  }

  check_run(saved, entries, entries, is_on_air)
}

type Correction = Int where -2 <= it <= 2
type Minutes = Int where 1 <= it <= 10

// Each announcement has one of the hours to itself, and is due soon after that begins.
test "the same holds when urgent recordings are corrected, and those that still fit keep a play" (
  layouts: [[ItemSeed; 6]; 4],
  entries: [EntrySeed; 5],
  corrections: [[Correction; 3]; 4],
  due_in: [Minutes; 4],
  is_on_air: Bool,
) {
  var saved = layouts, corrected = entries
  for index, id in Id.all[..4] {
    for edit item in saved[index] {
      if item is :play(_, dialect) { item = :play(id, dialect) }
    }

    edit entry = corrected[index]
    entry.urgent = entry.urgent or index < 3
    entry.expires = 51 - 10 * index - due_in[index]
    for position, edit tens in entry.lengths {
      tens = Tens.of(tens + corrections[index][position]) else tens
    }
  }

  check_run(saved, corrected, entries, is_on_air)
}

test "one swap's spare seconds can take an owed play, ahead of another's swapped-in one" {
  var announcements = [wanted("a", 2, "11:00"), wanted("b", 3, "11:00")]
  for edit entry in announcements {
    entry.recordings.push(requests.Recording { dialect: "south", seconds: 20 })
  }

  station =
    station_at("09:00", [hour_of("10:00", "a/north 40, a/north 40, b/north 40, b/north 40")])
  run = trace_settled_run(announcements, station)
  expect run.after_each_read.size == 2
  expect layout(run.finished().hours[0])
    == "a/north 40, a/south 20, b/south 20, b/north 40, b/south 20, filler 20"
}

test "a swap that had to wait can bring forward an opening play that the same run added" {
  var announcements: List<Announcement> = [
    urgent("d", 2, "10:50"),
    urgent("c", 2, "10:50"),
    urgent("a", 1, "10:10"),
  ]
  announcements[0].recordings.push(requests.Recording { dialect: "south", seconds: 60 })
  announcements[1].recordings.push(requests.Recording { dialect: "south", seconds: 40 })
  announcements[2].kind = :family
  announcements.push(wanted("b", 1, "10:50"))
  check_station(announcements, station_at("09:58", [
    hour_of("10:00", "c/north 40, d/north 40, filler 40"),
    hour_of("10:10", "filler 20, c/north 40, show 10, d/north 40"),
    hour_of("10:20", "filler 20, b/north 40"),
  ]))
}

// An urgent announcement whose recordings have these lengths, in north, south and perhaps west.
fn recorded(id: Str, plays: Size, expires: Str, lengths: [Int]) -> Announcement {
  Announcement {
    ..urgent(id, plays, expires),
    dialects: Dialect.all[..lengths.size].map(dialect => Text(dialect.name)),
    recordings: List.filled_by(lengths.size, index => requests.Recording {
      dialect: Dialect.all[index].name,
      seconds: lengths[index],
    }),
  }
}

test "a swap that had to wait doesn't push an opening play that's due into the hour that it left" {
  announcements = [
    recorded("a", 2, "10:50", [10, 40]),
    recorded("b", 4, "10:50", [10, 40, 30]),
    recorded("c", 3, "10:50", [20, 40, 10]),
    recorded("d", 4, "10:50", [20, 40, 20]),
  ]

  check_station(announcements, station_at("09:58", [
    hour_of("10:00", "show 30, d/west 20, filler 60, b/west 30"),
    hour_of("10:10", "d/west 20, filler 10, show 10, filler 40, c/west 10, d/west 20"),
    hour_of("10:20", "show 20, filler 10, show 10, filler 10"),
    hour_of("10:30", "b/west 30, filler 50, b/west 30, d/west 20"),
  ]))
}

test "a corrected dialect that has no play owed doesn't take one from a dialect that's due" {
  announcements = [
    recorded("a", 2, "10:01", [20, 20]),
    recorded("b", 1, "10:11", [20, 30]),
    recorded("c", 2, "10:21", [20, 20]),
  ]

  check_station(announcements, station_at("09:58", [
    hour_of("10:00", "a/north 20, filler 20, a/south 10, filler 10"),
    hour_of("10:10", "b/south 10, filler 30, b/north 10, filler 20"),
    hour_of("10:20", "show 30, c/north 20"),
  ]))
}

test "a corrected dialect that went ahead of the turns still does after the next read" {
  announcements = [
    Announcement { ..recorded("a", 1, "10:01", [10, 10]), kind: :family },
    recorded("b", 2, "10:11", [30, 30]),
    Announcement { ..recorded("c", 2, "10:22", [80, 50]), kind: :family },
    Announcement { ..recorded("d", 2, "10:32", [50, 10, 50]), kind: :travel },
  ]

  station = station_at("09:58", [
    hour_of("10:00", "filler 80, show 10, filler 10"),
    hour_of("10:10", "b/south 20, b/south 20, b/south 20, filler 60"),
    hour_of("10:20", "show 50, c/south 50, show 10, filler 20"),
    hour_of("10:30", "d/north 70, d/west 40, filler 100"),
  ])

  check_station(announcements, station)
}
