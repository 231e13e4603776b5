// What the command prints.
import printf
import time
import ./hours { Version }
import ./requests { Announcement }
import ./stations { Station }
import ./withdrawals { Withdrawal }

// Why an announcement has fewer plays than were requested.
table Shortfall | text: Str {
  no_recording  | "no recording is in a dialect that the community requested"
  expired       | "it has expired"
  no_room       | "no room was left in the filler"
  awaits_hours  | "it outlasts the published hours"
}

fn shortfall(announcement: Announcement, station: Station) -> Shortfall {
  if announcement.usable_recordings().is_empty() { return :no_recording }
  if announcement.expires <= station.now { return :expired }
  if station.ends_before(announcement.expires) { :awaits_hours } else { :no_room }
}

fn timestamp(moment: Moment) -> Text { time.format(moment.round_down(1s)).replace(".000Z", "Z") }

fn title(announcement: Announcement) -> Text {
  urgency = if announcement.urgent { "urgent " } else { "" }
  "{announcement.id} ({urgency}{announcement.kind.name}, {announcement.community})"
}

// By id, the title of each announcement in the file.
type Titles = Map<Text, Text>

// A line about one play. `name` stands for its announcement.
type Row { at: Moment, name: Text, dialect: Text, remark: Text = "" }

fn in_time_order(take rows: List<Row>) -> List<Text> {
  rows.sort_by(row => row.at)
  rows.map(row => "{timestamp(row.at)}  {row.name} in {row.dialect}{row.remark}")
}

fn aired_lines(titles: Titles, station: Station) -> List<Text> {
  in_time_order(station.log.aired.filter_map(airing => Row {
    at: airing.at,
    name: try titles.get(airing.play.announcement),
    dialect: airing.play.dialect,
  }))
}

fn scheduled_lines(titles: Titles, station: Station) -> List<Text> {
  in_time_order(station.scheduled().filter_map(slot => Row {
    at: slot.start,
    name: try titles.get(slot.play.announcement),
    dialect: slot.play.dialect,
    remark: if slot.start < station.now { ": not in the aired log yet" } else { "" },
  }))
}

// Returns the lines for the owed plays that couldn't fit, and then for those that are waiting.
fn owed_lines(announcements: [Announcement], station: Station) -> (List<Text>, List<Text>) {
  owed = station.plays_owed(announcements)
  var unfitted = List<Text>(), waiting = List<Text>()
  for announcement in announcements {
    if owed[announcement.id] <= 0 { continue }

    reason = shortfall(announcement, station)
    count = "{owed[announcement.id]} of {announcement.plays.with_noun("play", "plays")}"
    edit lines = if reason is :awaits_hours { waiting } else { unfitted }
    lines.push(
      "{title(announcement)}, {count} due by {timestamp(announcement.expires)}: {reason.text}"
    )
  }

  (unfitted, waiting)
}

fn explanation(taken: Withdrawal, with_play: Set<Version>) -> Text {
  if taken.reason is :swapped(late) and not with_play.has(taken.successor()) {
    return "a swap for {late} fell through"
  }

  taken.reason.text()
}

fn taken_out_lines(titles: Titles, station: Station, withdrawn: [Withdrawal]) -> List<Text> {
  with_play = station.versions_with_play()
  in_time_order(withdrawn.map(taken => Row {
    at: taken.slot.start,
    // An entry may have been deleted since this run took its play out.
    name: titles.get(taken.slot.play.announcement) else taken.slot.play.announcement,
    dialect: taken.slot.play.dialect,
    remark: ": {explanation(taken, with_play)}",
  }))
}

fn left_out_lines(announcements: [Announcement], station: Station) -> List<Text> {
  var named = station.versions_with_play()
  var lines = List<Text>()
  for announcement in announcements {
    if announcement.plays == 0 or announcement.expires <= station.now { continue }

    for dialect in announcement.dialects {
      if not named.add(announcement.version(dialect)) { continue }

      reason = match announcement.recording_in(dialect) {
        none => "there is no recording"
        some(_) => "no play has aired or is scheduled"
      }

      lines.push("{title(announcement)} in {dialect}: {reason}")
    }
  }

  lines
}

// Whether the report has an urgent announcement under "Dialects left out".
pub fn leaves_out_urgent(announcements: [Announcement], station: Station) -> Bool {
  not left_out_lines(announcements.filter(announcement => announcement.urgent), station).is_empty()
}

fn unknown_lines(titles: Titles, station: Station) -> List<Text> {
  unknown = station.scheduled()
    .filter(slot => slot.start >= station.now and not titles.has(slot.play.announcement))
  in_time_order(unknown.map(slot => Row {
    at: slot.start,
    name: slot.play.announcement,
    dialect: slot.play.dialect,
  }))
}

fn section(heading: Str, lines: [Text]) -> Text {
  if lines.is_empty() { return "{heading}\n  none\n" }
  "{heading}\n" + lines.map(line => "  {printf.replace_control_chars(line)}\n").join("")
}

fn optional_section(heading: Str, lines: [Text]) -> Text {
  if lines.is_empty() { "" } else { section(heading, lines) }
}

pub fn text(announcements: [Announcement], station: Station, withdrawn: [Withdrawal]) -> Text {
  titles = Map.of(announcements, announcement => (announcement.id, title(announcement)))
  (unfitted, waiting) = owed_lines(announcements, station)
  section("Aired", aired_lines(titles, station))
    + section("Scheduled", scheduled_lines(titles, station))
    + section("Couldn't fit before expiring", unfitted)
    + optional_section("Waiting for later hours", waiting)
    + optional_section("Taken out", taken_out_lines(titles, station, withdrawn))
    + optional_section("Dialects left out", left_out_lines(announcements, station))
    + optional_section("Not in the file", unknown_lines(titles, station))
}
