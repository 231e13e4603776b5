// Short ways to write schedules in tests.
import json
import time
import ./hours { Hour, Item, Play }
import ./requests { Announcement, Recording }
import ./stations { AiredLog, Airing, Station }

// A time on 2027-03-01, such as "09:30" or "09:30:15".
pub fn at(clock: Str) -> Moment {
  seconds = if clock.size == 5 { ":00" } else { "" }
  time.parse("2027-03-01T{clock}{seconds}Z") else panic("not a time of day")
}

// Reads a layout such as "news 300, storm/north 40, filler 200", where storm/north is a play of the
// announcement storm in the dialect north. The items of the 09:00 hour get the ids 09:00#0,
// 09:00#1…
pub fn hour_of(start: Str, items_text: Str) -> Hour {
  var items = List<Item>()
  for part in items_text.split(',') {
    (name, some(digits)) = part.trim().cut(' ') else panic("an item needs a length")
    seconds = u32(digits.to_int() else panic("not a length"))
    (first, dialect) = name.cut('/')
    play = dialect.map(spoken => Play { announcement: first, dialect: spoken })
    kind = if play is none { name } else { "announcement" }
    items.push(Item { id: "{start}#{items.size}", kind, seconds, play, rest: json.Unknown.empty() })
  }

  Hour { start: at(start), items }
}

// The reverse of `hour_of`.
pub fn layout(hour: Hour) -> Text {
  hour.items
    .map(item => match item.play {
      some(play) => "{play.announcement}/{play.dialect} {item.seconds}"
      none => "{item.kind} {item.seconds}"
    })
    .join(", ")
}

// A station whose log is empty and up to date.
pub fn station_at(now: Str, take schedule: List<Hour>) -> Station {
  log = AiredLog { complete_until: at(now), aired: [] }
  Station { revision: "1", now: at(now), log, hours: schedule }
}

pub fn airing(announcement: Str, dialect: Str, clock: Str, item: Str? = none) -> Airing {
  Airing { item, play: Play { announcement, dialect }, at: at(clock) }
}

// A weather announcement with one recording, of 40 seconds in north. Its community requested north
// and south.
pub fn wanted(id: Str, plays: Size, expires: Str) -> Announcement {
  Announcement {
    id,
    kind: :weather,
    urgent: false,
    community: "Igloolik",
    dialects: ["north", "south"],
    plays,
    expires: at(expires),
    recordings: [Recording { dialect: "north", seconds: 40 }],
  }
}

pub fn urgent(id: Str, plays: Size, expires: Str) -> Announcement {
  Announcement { ..wanted(id, plays, expires), urgent: true }
}

// Reads a list such as "NB 45, Aivilik 120", which has each dialect with its seconds.
pub fn recordings_of(lengths: Str) -> List<Recording> {
  lengths.split(',').map(part => {
    (dialect, some(digits)) = part.trim().cut(' ') else panic("a recording needs a length")
    Recording { dialect, seconds: digits.to_int() else panic("not a length") }
  })
}

// Hours from 10:00 on, all with the same layout.
pub fn hours_from_ten(count: Int, items: Str) -> List<Hour> {
  List.filled_by(count, index => hour_of("{10 + index}:00", items))
}

pub fn clock_of(moment: Moment) -> Text { time.format(moment)[11..16] }
