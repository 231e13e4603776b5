// Runs the real main against the fake server, on 2027-03-01. All times are in UTC.
import server/scenarios { Peers, peer_address, run_command, write_file }
import ../fake_server { FakeServer }
import ../main
import ../requests { Announcement }
import ../samples { at, hour_of, hours_from_ten }
import ./entries { afternoon_storm, file_text, only_in_nb }

with scenarios
with Peers = FakeServer {}

// Writes the announcements file, and has the server hold each save to it.
pub fn set_file(announcements: [Announcement]) {
  write_file("today.json", file_text(announcements))
  Peers.announcements = announcements
}

fn with_server(story: fn()) {
  variables: [Str] = ["BROADCAST_URL={peer_address("radio")}", "BROADCAST_TOKEN=placeholder"]
  scenarios.run(main.main, autostart: false, settings: variables, story)
}

// The server's clock runs from 09:00, and the file has `afternoon_storm`. The hours from 10:00 to
// 15:00 are published, and their filler starts at :05.
pub fn with_running_clock(story: fn()) {
  with_server(() => {
    Peers.schedule = hours_from_ten(6, "news 300, filler 100, show 3200")
    set_file([afternoon_storm])
    story()
  })
}

// Publishes the hours from 08:00 to this one. Their filler starts at :28 and :58.
pub fn publish_through(last: Int) {
  for hour in 8 + Peers.schedule.size..=last {
    items = "news 300, show 1380, filler 120, show 1680, filler 120"
    Peers.schedule.push(hour_of("{hour.zero_pad(2)}:00", items))
  }
}

// The server's clock stands at 08:00, and the hours from 08:00 to 11:00 are published.
pub fn with_four_hours(story: fn()) {
  with_two_hours(() => {
    publish_through(11)
    story()
  })
}

// The server's clock stands at 08:00, and just that hour and the next are published.
pub fn with_two_hours(story: fn()) {
  with_server(() => {
    Peers.stopped_clock = at("08:00")
    publish_through(9)
    story()
  })
}

// As `with_four_hours`, once a run has booked this entry with just its recording in NB.
pub fn with_nb_booked(entry: Announcement, story: fn()) {
  with_four_hours(() => {
    _ = settled_report([only_in_nb(entry)], exit_code: if entry.urgent { 3 } else { 0 })
    story()
  })
}

// Runs the command on the file as it is, and returns what it prints.
pub fn next_report(exit_code: Int = 0) -> Text {
  run = run_command("today.json")
  expect run.exit_code == exit_code
  run.stdout
}

// Runs the command on a file that has just these entries, and returns what it prints.
pub fn report_for(announcements: [Announcement], exit_code: Int = 0) -> Text {
  set_file(announcements)
  next_report(exit_code)
}

// Returns the report, after checking that a second run saves nothing.
pub fn settled_report(announcements: [Announcement], exit_code: Int = 0) -> Text {
  printed = report_for(announcements, exit_code)
  saves = Peers.save_calls
  expect not next_report(exit_code).contains("Taken out") and Peers.save_calls == saves
  printed
}

pub const empty_report = "Aired\n  none\nScheduled\n  none\nCouldn't fit before expiring\n  none\n"

// All that listeners have heard or will hear.
pub fn all_plays() -> List<Text> {
  Peers.plays().map(airing => {
    time = "{airing.at}"
    "{time[11..19]} {airing.play.announcement} {airing.play.dialect}"
  })
}
