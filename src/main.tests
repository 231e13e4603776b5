// These run the real main against the fake server. Each begins on 2027-03-01 at 09:00 UTC.
import tasks
import server/scenarios {
  CommandResult, Peers, peer_address, run_command, set_peer, start_command, wait, write_file,
}
import ./fake_server { FakeServer }
import ./samples { airing, at, clock_of, hour_of, hours_from_ten, layout }

with scenarios
with Peers = FakeServer { schedule: hours_from_ten(6, "news 300, filler 100, show 3200") }

const storm_file = """
  \{"communities": [\{"name": "Igloolik", "dialects": ["north", "south"]}],
   "announcements": [\{
     "id": "storm", "kind": "weather", "community": "Igloolik",
     "plays": 3, "expires": "2027-03-01T16:00:00Z",
     "recordings": [
       \{"dialect": "west", "seconds": 30},
       \{"dialect": "north", "seconds": 40},
       \{"dialect": "south", "seconds": 45}]}]}
  """

// Writes the announcements file, and has the server hold each save to it.
fn set_requests(file: Str) {
  write_file("today.json", file)
  Peers.announcements = requests.parse(file) catch _ { panic("not a valid file") }
}

fn with_server(story: fn()) {
  variables: [Str] = ["BROADCAST_URL={peer_address("radio")}", "BROADCAST_TOKEN=placeholder"]
  scenarios.run(main, autostart: false, settings: variables, () => {
    set_requests(storm_file)
    story()
  })
}

// Runs the command, and returns the plays that listeners get in the whole day.
fn patched_day() -> Text {
  expect run_command("today.json").exit_code == 0
  Peers.plays().map(airing => "{clock_of(airing.at)} {airing.play.dialect}").join(", ")
}

test "it swaps filler for plays and reports them, and a second run saves nothing" {
  with_server(() => {
    expect patched_day() == "10:05 north, 12:05 south, 14:05 north"
    expect layout(Peers.schedule[0]) == "news 300, storm/north 40, filler 60, show 3200"

    wait(90m)
    stdout = """
      Aired
        2027-03-01T10:05:00Z  storm (weather, Igloolik) in north
      Scheduled
        2027-03-01T12:05:00Z  storm (weather, Igloolik) in south
        2027-03-01T14:05:00Z  storm (weather, Igloolik) in north
      Couldn't fit before expiring
        none

      """
    expect run_command("today.json") == CommandResult { stdout }
    expect Peers.revision == 3
  })
}

test "filler that overruns the last published hour isn't used" {
  with_server(() => {
    Peers.schedule = [hour_of("10:00", "show 3550, filler 300")]
    expect patched_day() == "10:59 north"
  })
}

test "a missing or wrong file exits with 2, and saves nothing" {
  with_server(() => {
    write_file("wrong.json", storm_file.replace("weather", "sport"))
    run = run_command(each("", "missing.json", "wrong.json"))
    expect run.exit_code == 2 and run.stdout == "" and Peers.revision == 0
  })
}

test "without the server's address, it exits with 2" {
  scenarios.run(main, autostart: false, () => {
    set_requests(storm_file)
    run = run_command("today.json")
    expect run.exit_code == 2 and run.stdout == "" and run.stderr.contains("BROADCAST_URL")
  })
}

// Publishes the hours from 08:00 to this one. Their filler starts at :28 and :58.
fn publish_through(last: Int) {
  for hour in 8 + Peers.schedule.size..=last {
    items = "news 300, show 1380, filler 120, show 1680, filler 120"
    Peers.schedule.push(hour_of("{hour.zero_pad(2)}:00", items))
  }
}

// The server's clock stands at 08:00, and two hours are published.
fn with_two_hours(story: fn()) {
  with_server(() => {
    Peers.stopped_clock = at("08:00")
    Peers.schedule = []
    publish_through(9)
    story()
  })
}

fn set_entries(entries: Str) {
  set_requests("""
    \{"communities": [
       \{"name": "Pond", "dialects": ["NB"]}, \{"name": "Igloolik", "dialects": ["NB", "Aivilik"]}],
     "announcements": [{entries}]}
    """)
}

// Runs the command on a file that has just these entries, and returns what it prints.
fn report_for(entries: Str, exit_code: Int = 0) -> Text {
  set_entries(entries)
  run = run_command("today.json")
  expect run.exit_code == exit_code
  run.stdout
}

const ice = """
  \{"id": "ice", "kind": "weather", "community": "Pond",
   "plays": 1, "expires": "2027-03-01T10:00:00Z", "recordings": [\{"dialect": "NB", "seconds": 40}]}
  """

fn with_four_hours(story: fn()) {
  with_two_hours(() => {
    publish_through(11)
    story()
  })
}

fn urgent_storm(plays: Int, expires: Moment) -> Text {
  """
    \{"id": "storm", "urgent": true, "kind": "weather", "community": "Igloolik",
     "plays": {plays}, "expires": "{expires}",
     "recordings": [\{"dialect": "NB", "seconds": 45}, \{"dialect": "Aivilik", "seconds": 45}]}
    """
}

fn saved_plays() -> List<Text> {
  Peers.plays().map(airing => {
    time = "{airing.at}"
    "{time[11..19]} {airing.play.announcement} {airing.play.dialect}"
  })
}

test "text for urgent is a wrong file, and false is ordinary" {
  with_four_hours(() => {
    storm = urgent_storm(4, at("08:00") + 48h)
    write_file("wrong.json", storm.replace("true", `"yes"`))
    expect run_command("wrong.json").exit_code == 2 and Peers.save_calls == 0
    expect not report_for(storm.replace("true", "false")).contains("urgent")
    expect saved_plays() == ["08:28:00 storm NB"]
  })
}

// Its only play is at 08:58, in Aivilik, which is the only recording that fits at 08:28. Returns
// its entry.
fn put_ice_at_end_of_hour() -> Text {
  Peers.schedule[0] =
    hour_of("08:00", "news 300, show 1380, filler 50, show 1750, ice/Aivilik 45, show 75")
  urgent_storm(1, at("12:00"))
    .replace("storm", "ice")
    .replace(`"NB", "seconds": 45`, `"NB", "seconds": 60`)
}

// Igloolik requests the first `requested` of NB, Aivilik and Natsilik.
data Storm {
  plays: Int = 4,
  expires: Moment = at("12:00"),
  urgent: Bool = false,
  requested: Size = 2,
}

fn Storm.set_recorded(self, recorded: [Str]) {
  dialects = [`"NB"`, `"Aivilik"`, `"Natsilik"`][..@requested].join(", ")
  recordings = recorded.map(dialect => "\{\"dialect\": \"{dialect}\", \"seconds\": 45}").join(", ")
  set_requests("""
    \{"communities": [\{"name": "Igloolik", "dialects": [{dialects}]}],
     "announcements": [\{
       "id": "storm", "kind": "weather", "urgent": {@urgent}, "community": "Igloolik",
       "plays": {@plays}, "expires": "{@expires}", "recordings": [{recordings}]}]}
    """)
}

// Returns the report with these recordings, after checking that another run saves nothing.
fn Storm.report(self, recorded: [Str], exit_code: Int = 0) -> Text {
  @set_recorded(recorded)
  run = run_command("today.json")
  saves = Peers.save_calls
  expect run.exit_code == exit_code
  expect run_command("today.json").exit_code == exit_code and Peers.save_calls == saves
  run.stdout
}

fn Storm.with_nb_booked(self, story: fn()) {
  with_four_hours(() => {
    _ = @report(["NB"], exit_code: if @urgent { 3 } else { 0 })
    story()
  })
}

const storm_was_swapped = """
  Aired
    none
  Scheduled
    2027-03-01T08:28:00Z  storm (weather, Igloolik) in NB
    2027-03-01T09:28:00Z  storm (weather, Igloolik) in Aivilik
    2027-03-01T10:28:00Z  storm (weather, Igloolik) in NB
    2027-03-01T11:28:00Z  storm (weather, Igloolik) in NB
  Couldn't fit before expiring
    none
  Taken out
    2027-03-01T09:28:00Z  storm (weather, Igloolik) in NB: it was swapped for Aivilik

  """

// Starts a timed run, and does `meanwhile` while it waits for the reply to one of its calls. The
// first is for the log.
fn timed_run(waits_at: Int, meanwhile: fn()) -> CommandResult {
  held_call = Peers.calls + waits_at
  Peers.held_call = held_call
  run = start_command("today.json")
  scenarios.wait_for(20s, () => Peers.calls == held_call or run.exit_code() is not none)
  meanwhile()
  exit_code = run.wait_for_exit(5m) else panic("the run never ended")
  CommandResult { exit_code, stdout: run.stdout(), stderr: run.stderr() }
}

const empty_report = "Aired\n  none\nScheduled\n  none\nCouldn't fit before expiring\n  none\n"

test "a run that's under way doesn't bring back a canceled warning" {
  Storm {}.with_nb_booked(() => {
    run = timed_run(1, () => {
      _ = Storm { plays: 0 }.report(["NB"])
      set_entries("")
    })

    expect run == CommandResult { stdout: empty_report } and Peers.save_calls == 8
  })
}

test "a run that's under way doesn't undo a late recording" {
  Storm {}.with_nb_booked(() => {
    run = timed_run(1, () => { _ = Storm {}.report(["NB", "Aivilik"]) })
    expect run == CommandResult { stdout: storm_was_swapped.cut_text("Taken out").0 }
    expect Peers.save_calls == 5
  })
}

test "if the file is emptied or removed while a run waits, it saves nothing and exits with 2" {
  is_removed = each(false, true)
  with_four_hours(() => {
    Storm {}.set_recorded(["NB"])
    run = timed_run(1, () => {
      if is_removed { scenarios.remove_file("today.json") } else { write_file("today.json", "") }
    })

    expect run.exit_code == 2 and run.stdout == "" and Peers.save_calls == 0
    expect run.stderr.contains("can't read the announcements")
  })
}

type FewPlays = Int where 0 <= it <= 4
type CallNumber = Int where 1 <= it <= 10

data StormFile { plays: FewPlays, is_urgent: Bool, has_aivilik: Bool, is_trimmed: Bool }

fn StormFile.write(self) {
  var entry = urgent_storm(@plays, at("12:00")).replace("true", "{@is_urgent}")
  if not @has_aivilik { entry = entry.replace("Aivilik", "Natsilik") }
  set_entries(if @is_trimmed { entry.replace("45}", "40}") } else { entry })
}

type Rewrite = run_by_hand(StormFile) | left_to_the_run(StormFile) | emptied

fn first_three_sections(run: CommandResult) -> Text {
  run.stdout.cut_text("Taken out").0.cut_text("Dialects left out").0
}

test "whenever the file changes during a run, all that the run then does follows the new file" (
  booked: StormFile,
  at_start: StormFile,
  rewrite: Rewrite,
  waits_at: CallNumber,
  is_refused: Bool,
) {
  with_four_hours(() => {
    booked.write()
    _ = run_command("today.json")
    at_start.write()

    // The server holds each play that's added to the file as it is at that moment.
    Peers.refuses_held_call = is_refused
    var saves = 0, revision = 0, was_under_way = false
    run = timed_run(waits_at, () => {
      was_under_way = Peers.calls == Peers.held_call
      Peers.held_call = none
      match rewrite {
        :run_by_hand(file) | :left_to_the_run(file) => file.write()
        :emptied => write_file("today.json", "")
      }

      if rewrite is :run_by_hand(_) { _ = run_command("today.json") }
      (saves, revision) = (Peers.save_calls, Peers.revision)
    })

    if not was_under_way { return }
    if rewrite is :left_to_the_run(_) { (saves, revision) = (Peers.save_calls, Peers.revision) }

    // If the file is the same as before, a save may still be sent, and meets a conflict.
    next = run_command("today.json")
    expect Peers.revision == revision
    expect Peers.save_calls == saves or rewrite == :run_by_hand(at_start)
    expect run.exit_code == next.exit_code
    expect first_three_sections(run) == first_three_sections(next)
  })
}

test "a save that the server was too busy for is sent again, unless the file has changed" {
  (plays, saves) = each((4, 4), (0, 0))
  with_four_hours(() => {
    Storm {}.set_recorded(["NB"])
    Peers.refuses_held_call = true
    expect timed_run(3, () => Storm { plays }.set_recorded(["NB"])).exit_code == 0
    expect Peers.save_calls == saves and Peers.plays().size == plays
  })
}

test "when the file changes between two saves, the report has just what this run took out" {
  Storm {}.with_nb_booked(() => {
    Storm { plays: 0 }.set_recorded(["NB"])
    run = timed_run(3, () => {
      _ = Storm { plays: 0 }.report(["NB"])
      set_entries("")
    })

    expect run.stdout == """
      {empty_report}Taken out
        2027-03-01T08:28:00Z  storm in NB: it's over the number requested

      """
  })
}

test "an entry can be deleted while its replacement is being saved" {
  with_four_hours(() => {
    set_entries(put_ice_at_end_of_hour())
    run = timed_run(3, () => set_entries(""))
    expect run.exit_code == 0
    expect run.stdout.ends_with("Not in the file\n  2027-03-01T08:28:00Z  ice in Aivilik\n")
  })
}
