// The everyday job, and what the command refuses. The other tests of whole runs are in runs/, with
// a file for each topic.
import server/scenarios { CommandResult, Peers, run_command, wait, write_file }
import ./fake_server { FakeServer }
import ./requests { Announcement }
import ./runs/entries { storm }
import ./runs/harness { all_plays, next_report, set_file, with_four_hours, with_running_clock }
import ./samples { hour_of, layout, recordings_of }

with scenarios
with Peers = FakeServer {}

test "it swaps filler for plays and reports them, and a second run saves nothing" {
  with_running_clock(() => {
    _ = next_report()
    expect all_plays() == ["10:05:00 storm north", "12:05:00 storm south", "14:05:00 storm north"]
    expect layout(Peers.schedule[0]) == "news 300, storm/north 40, filler 60, show 3200"

    wait(90m)
    stdout = """
      Aired
        2027-03-01T10:05:00Z  storm (weather, Igloolik) in north
      Scheduled
        2027-03-01T12:05:00Z  storm (weather, Igloolik) in south
        2027-03-01T14:05:00Z  storm (weather, Igloolik) in north
      Couldn't fit before expiring
        none

      """
    expect run_command("today.json") == CommandResult { stdout }
    expect Peers.revision == 3
  })
}

test "filler that overruns the last published hour isn't used" {
  with_running_clock(() => {
    Peers.schedule = [hour_of("10:00", "show 3550, filler 300")]
    _ = next_report()
    expect all_plays() == ["10:59:10 storm north"]
  })
}

// Writes a whole file, whose one entry has these fields besides the usual ones. It's for the values
// that `set_file` can't write.
fn write_storm_with(fields: Str) {
  write_file(
    "today.json",
    """
      \{"communities": [
       \{"name": "Pond", "dialects": ["NB"]}, \{"name": "Igloolik", "dialects": ["NB", "Aivilik"]}],
       "announcements": [\{
         "id": "storm", {fields}, "plays": 4, "expires": "2027-03-03T08:00:00Z",
         "recordings": [\{"dialect": "NB", "seconds": 45}, \{"dialect": "Aivilik", "seconds": 45}]}]}
      """,
  )
}

// Checks that the command exits with 2 and saves nothing, and returns what it says is wrong.
fn refusal(arguments: Str = "today.json") -> Text {
  run = run_command(arguments)
  expect run.exit_code == 2 and run.stdout == "" and Peers.save_calls == 0
  run.stderr
}

test "a missing or wrong file exits with 2, and saves nothing" {
  (arguments, fault) = each(("", "FILE"), ("missing.json", "missing.json"), ("today.json", "kind"))
  with_four_hours(() => {
    write_storm_with(`"kind": "sport", "community": "Igloolik"`)
    expect refusal(arguments).contains(fault)
  })
}

test "text for urgent is a wrong file, and false is ordinary" {
  with_four_hours(() => {
    write_storm_with(`"kind": "weather", "community": "Igloolik", "urgent": "yes"`)
    expect refusal().contains(`"announcements[0].urgent": must be true or false`)

    write_storm_with(`"kind": "weather", "community": "Igloolik", "urgent": false`)
    Peers.announcements = [storm]
    expect not next_report().contains("urgent")
    expect all_plays() == ["08:28:00 storm NB"]
  })
}

test "a community can't be listed twice, even with no announcements" {
  with_four_hours(() => {
    write_file(
      "today.json",
      """
        \{"communities": [\{"name": "Igloolik", "dialects": ["NB", "Aivilik"]},
                         \{"name": "Igloolik", "dialects": ["Natsilik"]}],
         "announcements": []}
        """,
    )
    expect refusal().contains("the community Igloolik is listed twice")
  })
}

test "two entries can't share an id, even if one is canceled" {
  with_four_hours(() => {
    set_file([Announcement { ..storm, plays: 0 }, storm])
    expect refusal().contains("two announcements have the id storm")
  })
}

test "a dialect can't have two recordings, even if nobody requested it" {
  recordings = recordings_of("NB 45, Natsilik 40, Natsilik 50")
  with_four_hours(() => {
    set_file([Announcement { ..storm, recordings }])
    expect refusal().contains("has two recordings in Natsilik")
  })
}

test "a community's name has to be spelled as it's listed" {
  with_four_hours(() => {
    write_storm_with(`"kind": "weather", "community": "igloolik"`)
    expect refusal().contains("is for igloolik, which isn't a listed community")
  })
}

test "without the server's address, it exits with 2" {
  scenarios.run(main, autostart: false, () => {
    set_file([storm])
    expect refusal().contains("BROADCAST_URL")
  })
}
