// Hosts' edits, slow or failing servers, and several runs at once.
import tasks
import server/scenarios { Peers, run_command, set_peer, wait }
import ../fake_server { FakeServer }
import ../requests { Announcement }
import ../samples { at, hour_of, hours_from_ten, layout }
import ./entries { afternoon_storm, storm }
import ./harness {
  all_plays, next_report, report_for, set_file, with_four_hours, with_running_clock,
}

with scenarios
with Peers = FakeServer {}

test "an hour that a host edits first is reworked around the edit" {
  with_running_clock(() => {
    Peers.host_edits[2] = hour_of("12:00", "news 300, show 3250, filler 50")
    _ = next_report()
    expect all_plays() == ["10:05:00 storm north", "12:59:10 storm south", "15:05:00 storm north"]
    expect layout(Peers.schedule[2]) == "news 300, show 3250, storm/south 45, filler 5"
  })
}

test "a play that a host adds to another hour is counted" {
  with_running_clock(() => {
    Peers.host_edits[3] = hour_of("15:00", "news 300, storm/north 40, show 3260")
    _ = next_report()
    expect all_plays() == ["10:05:00 storm north", "12:05:00 storm south", "15:05:00 storm north"]
  })
}

test "across a conflict, the report lists just the plays that really came out" {
  with_running_clock(() => {
    _ = next_report()
    set_file([Announcement { ..afternoon_storm, expires: at("14:01"), dialects: ["north"] }])

    // The host moves the 14:05 play ahead of the news, where it's in time.
    var edited = Peers.schedule[4]
    edited.items.swap(0, 1)
    Peers.host_edits[5] = edited

    (_, taken_out) = next_report().cut_text("Taken out\n")
    expect (taken_out else "").lines().map(line => line[13..18]).join(", ") == "12:05"
  })
}

test "it gives up on a schedule that never stops changing" {
  with_running_clock(() => {
    for call in 1..=20 { Peers.host_edits[call] = hour_of("15:00", "show 3600") }
    run = run_command("today.json")
    expect run.exit_code == 1 and run.stderr.contains("the schedule changed")
    expect Peers.save_calls == 10 and Peers.plays().is_empty()
  })
}

test "the plan follows the clock, when taking plays out lasts over two minutes" {
  with_running_clock(() => {
    Peers.schedule = hours_from_ten(14, "filler 3570, storm/west 30")
    Peers.save_reply_delay = 9s
    wait(1h)
    _ = next_report()
    expect all_plays() == ["10:04:07 storm north", "12:10:00 storm south", "14:10:00 storm north"]
  })
}

test "slow saves that take plays out don't leave a host seconds to cue a new one" {
  with_running_clock(() => {
    // Taking out 13 plays lasts until 10:01:57.
    Peers.schedule = hours_from_ten(13, "filler 3570, storm/west 30")
    Peers.save_reply_delay = 9s
    wait(1h)
    _ = next_report()
    expect Peers.plays()[0].at >= at("10:03:57")
  })
}

test "a server that fails exits with 1, and prints no report" {
  with_running_clock(() => {
    set_peer("radio", each(:down, :stall, :status(401), :status(500)))
    run = run_command("today.json")
    expect run.exit_code == 1 and run.stdout == "" and run.stderr.contains("safe to run again")
  })
}

test "a save that the server rejects isn't sent again, and the next run finishes the job" {
  with_four_hours(() => {
    Peers.rejected_save = 2
    expect report_for([storm], exit_code: 1) == "" and Peers.save_calls == 2
    expect all_plays() == ["08:28:00 storm NB"]

    _ = next_report()
    expect Peers.save_calls == 5
    expect all_plays() == [
      "08:28:00 storm NB",
      "09:28:00 storm Aivilik",
      "10:28:00 storm NB",
      "11:28:00 storm Aivilik",
    ]
  })
}

test "whatever fails, the next run ends with the number requested" {
  with_running_clock(() => {
    _ = simulate(() => run_command("today.json"))
    _ = next_report()
    wait(1m)
    expect Peers.plays().size == 3
  })
}

test "several runs at once, on a flaky server, schedule the number requested" {
  with_running_clock(() => {
    set_peer("radio", :flaky(30))
    _ = simulate(only: [], () => tasks.map_index(3, _ => run_command("today.json")))

    set_peer("radio", :ok)
    _ = next_report()
    wait(1m)
    expect Peers.plays().size == 3
  })
}
