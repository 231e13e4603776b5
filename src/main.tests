// These run the real main against the fake server. Each begins on 2027-03-01 at 09:00 UTC.
import tasks
import server/scenarios {
  CommandResult, Peers, peer_address, run_command, set_peer, start_command, wait, write_file,
}
import ./fake_server { FakeServer }
import ./samples { airing, at, clock_of, hour_of, hours_from_ten, layout }

with scenarios
with Peers = FakeServer { schedule: hours_from_ten(6, "news 300, filler 100, show 3200") }

const storm_file = """
  \{"communities": [\{"name": "Igloolik", "dialects": ["north", "south"]}],
   "announcements": [\{
     "id": "storm", "kind": "weather", "community": "Igloolik",
     "plays": 3, "expires": "2027-03-01T16:00:00Z",
     "recordings": [
       \{"dialect": "west", "seconds": 30},
       \{"dialect": "north", "seconds": 40},
       \{"dialect": "south", "seconds": 45}]}]}
  """

// Writes the announcements file, and has the server hold each save to it.
fn set_requests(file: Str) {
  write_file("today.json", file)
  Peers.announcements = requests.parse(file) catch _ { panic("not a valid file") }
}

fn with_server(story: fn()) {
  variables: [Str] = ["BROADCAST_URL={peer_address("radio")}", "BROADCAST_TOKEN=placeholder"]
  scenarios.run(main, autostart: false, settings: variables, () => {
    set_requests(storm_file)
    story()
  })
}

// Runs the command, and returns the plays that listeners get in the whole day.
fn patched_day() -> Text {
  expect run_command("today.json").exit_code == 0
  Peers.plays().map(airing => "{clock_of(airing.at)} {airing.play.dialect}").join(", ")
}

test "it swaps filler for plays and reports them, and a second run saves nothing" {
  with_server(() => {
    expect patched_day() == "10:05 north, 12:05 south, 14:05 north"
    expect layout(Peers.schedule[0]) == "news 300, storm/north 40, filler 60, show 3200"

    wait(90m)
    stdout = """
      Aired
        2027-03-01T10:05:00Z  storm (weather, Igloolik) in north
      Scheduled
        2027-03-01T12:05:00Z  storm (weather, Igloolik) in south
        2027-03-01T14:05:00Z  storm (weather, Igloolik) in north
      Couldn't fit before expiring
        none

      """
    expect run_command("today.json") == CommandResult { stdout }
    expect Peers.revision == 3
  })
}

test "filler that overruns the last published hour isn't used" {
  with_server(() => {
    Peers.schedule = [hour_of("10:00", "show 3550, filler 300")]
    expect patched_day() == "10:59 north"
  })
}

test "a missing or wrong file exits with 2, and saves nothing" {
  with_server(() => {
    write_file("wrong.json", storm_file.replace("weather", "sport"))
    run = run_command(each("", "missing.json", "wrong.json"))
    expect run.exit_code == 2 and run.stdout == "" and Peers.revision == 0
  })
}

test "without the server's address, it exits with 2" {
  scenarios.run(main, autostart: false, () => {
    set_requests(storm_file)
    run = run_command("today.json")
    expect run.exit_code == 2 and run.stdout == "" and run.stderr.contains("BROADCAST_URL")
  })
}

// Publishes the hours from 08:00 to this one. Their filler starts at :28 and :58.
fn publish_through(last: Int) {
  for hour in 8 + Peers.schedule.size..=last {
    items = "news 300, show 1380, filler 120, show 1680, filler 120"
    Peers.schedule.push(hour_of("{hour.zero_pad(2)}:00", items))
  }
}

// The server's clock stands at 08:00, and two hours are published.
fn with_two_hours(story: fn()) {
  with_server(() => {
    Peers.stopped_clock = at("08:00")
    Peers.schedule = []
    publish_through(9)
    story()
  })
}

fn set_entries(entries: Str) {
  set_requests("""
    \{"communities": [
       \{"name": "Pond", "dialects": ["NB"]}, \{"name": "Igloolik", "dialects": ["NB", "Aivilik"]}],
     "announcements": [{entries}]}
    """)
}

// Runs the command on a file that has just these entries, and returns what it prints.
fn report_for(entries: Str, exit_code: Int = 0) -> Text {
  set_entries(entries)
  run = run_command("today.json")
  expect run.exit_code == exit_code
  run.stdout
}

fn with_four_hours(story: fn()) {
  with_two_hours(() => {
    publish_through(11)
    story()
  })
}

fn urgent_storm(plays: Int, expires: Moment) -> Text {
  """
    \{"id": "storm", "urgent": true, "kind": "weather", "community": "Igloolik",
     "plays": {plays}, "expires": "{expires}",
     "recordings": [\{"dialect": "NB", "seconds": 45}, \{"dialect": "Aivilik", "seconds": 45}]}
    """
}

fn saved_plays() -> List<Text> {
  Peers.plays().map(airing => {
    time = "{airing.at}"
    "{time[11..19]} {airing.play.announcement} {airing.play.dialect}"
  })
}

test "text for urgent is a wrong file, and false is ordinary" {
  with_four_hours(() => {
    storm = urgent_storm(4, at("08:00") + 48h)
    write_file("wrong.json", storm.replace("true", `"yes"`))
    expect run_command("wrong.json").exit_code == 2 and Peers.save_calls == 0
    expect not report_for(storm.replace("true", "false")).contains("urgent")
    expect saved_plays() == ["08:28:00 storm NB"]
  })
}
