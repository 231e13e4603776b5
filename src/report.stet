// What the command prints.
import printf
import time
import ./hours { Play, Version }
import ./requests { Announcement }
import ./stations { Station }
import ./withdrawals { Withdrawal }

// Why an announcement has fewer plays than were requested.
table Shortfall | text: Str {
  no_recording  | "no recording is in a dialect that the community requested"
  expired       | "it has expired"
  no_room       | "no room was left in the filler"
  awaits_hours  | "it outlasts the published hours"
}

fn shortfall(announcement: Announcement, station: Station) -> Shortfall {
  if announcement.usable_recordings().is_empty() { return :no_recording }
  if announcement.expires <= station.now { return :expired }
  if station.ends_before(announcement.expires) { :awaits_hours } else { :no_room }
}

fn timestamp(moment: Moment) -> Text { time.format(moment.round_down(1s)).replace(".000Z", "Z") }

fn title(announcement: Announcement) -> Text {
  urgency = if announcement.urgent { "urgent " } else { "" }
  "{announcement.id} ({urgency}{announcement.kind.name}, {announcement.community})"
}

type Row { at: Moment, play: Play, remark: Text = "" }

// Leaves out the plays that have no title.
fn play_lines(titles: Map<Text, Text>, rows: [Row]) -> List<Text> {
  rows.sorted_by(row => row.at).filter_map(row => {
    name = try titles.get(row.play.announcement)
    "{timestamp(row.at)}  {name} in {row.play.dialect}{row.remark}"
  })
}

fn left_out_lines(announcements: [Announcement], station: Station) -> List<Text> {
  var named = station.versions_with_play()
  var lines = List<Text>()
  for announcement in announcements {
    if announcement.plays == 0 or announcement.expires <= station.now { continue }

    for dialect in announcement.dialects {
      if not named.add(announcement.version(dialect)) { continue }

      reason = match announcement.recording_in(dialect) {
        none => "there is no recording"
        some(_) => "no play has aired or is scheduled"
      }

      lines.push("{title(announcement)} in {dialect}: {reason}")
    }
  }

  lines
}

// Whether the report has an urgent announcement under "Dialects left out".
pub fn leaves_out_urgent(announcements: [Announcement], station: Station) -> Bool {
  not left_out_lines(announcements.filter(announcement => announcement.urgent), station).is_empty()
}

fn unknown_lines(announcements: [Announcement], now: Moment, scheduled: [Row]) -> List<Text> {
  ids = Set.of(announcements.map(announcement => announcement.id))
  scheduled
    .filter(row => row.at >= now and not ids.has(row.play.announcement))
    .sorted_by(row => row.at)
    .map(row => "{timestamp(row.at)}  {row.play.announcement} in {row.play.dialect}")
}

// `playing` has the dialects that have aired or are scheduled.
fn explanation(taken: Withdrawal, playing: Set<Version>) -> Text {
  if taken.reason is :swapped(late) and not playing.has(taken.successor()) {
    return "a swap for {late} fell through"
  }

  taken.reason.text()
}

fn section(heading: Str, lines: [Text]) -> Text {
  if lines.is_empty() { return "{heading}\n  none\n" }
  "{heading}\n" + lines.map(line => "  {printf.replace_control_chars(line)}\n").join("")
}

pub fn text(announcements: [Announcement], station: Station, withdrawn: [Withdrawal]) -> Text {
  aired = station.log.aired.map(airing => Row { at: airing.at, play: airing.play })
  scheduled = station.scheduled().map(slot => Row {
    at: slot.start,
    play: slot.play,
    remark: if slot.start < station.now { ": not in the aired log yet" } else { "" },
  })

  playing = station.versions_with_play()
  taken_out = withdrawn.map(taken => Row {
    at: taken.slot.start,
    play: taken.slot.play,
    remark: ": {explanation(taken, playing)}",
  })

  owed = station.plays_owed(announcements)
  var unfitted = List<Text>(), waiting = List<Text>()
  for announcement in announcements {
    missing = owed[announcement.id]
    if missing <= 0 { continue }

    reason = shortfall(announcement, station)
    count = "{missing} of {announcement.plays.with_noun("play", "plays")}"
    edit lines = if reason is :awaits_hours { waiting } else { unfitted }
    lines.push(
      "{title(announcement)}, {count} due by {timestamp(announcement.expires)}: {reason.text}"
    )
  }

  var titles = Map.of(announcements, announcement => (announcement.id, title(announcement)))
  var report = section("Aired", play_lines(titles, aired))
  report += section("Scheduled", play_lines(titles, scheduled))
  report += section("Couldn't fit before expiring", unfitted)
  if not waiting.is_empty() { report += section("Waiting for later hours", waiting) }
  if not taken_out.is_empty() {
    // An entry may have been deleted since this run took its play out.
    for row in taken_out {
      _ = titles.get_or_insert(row.play.announcement, row.play.announcement)
    }

    report += section("Taken out", play_lines(titles, taken_out))
  }

  left_out = left_out_lines(announcements, station)
  if not left_out.is_empty() { report += section("Dialects left out", left_out) }

  unknown = unknown_lines(announcements, station.now, scheduled)
  if not unknown.is_empty() { report += section("Not in the file", unknown) }

  report
}
