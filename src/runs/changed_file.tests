// The announcements file changes while a run is under way.
import server/scenarios { CommandResult, Peers, run_command, start_command, write_file }
import ../fake_server { FakeServer }
import ../requests { Announcement }
import ../samples { recordings_of }
import ./entries { file_text, only_in_nb, storm }
import ./harness { empty_report, set_file, settled_report, with_four_hours, with_nb_booked }
import ./late_recordings { storm_was_swapped }
import ./replacements { put_ice_at_end_of_hour }

with scenarios
with Peers = FakeServer {}

// Starts a timed run, and does `meanwhile` while it waits for the reply to one of its calls. The
// first is for the log.
fn timed_run(waits_at: Int, meanwhile: fn()) -> CommandResult {
  held_call = Peers.calls + waits_at
  Peers.held_call = held_call
  run = start_command("today.json")
  scenarios.wait_for(20s, () => Peers.calls == held_call or run.exit_code() is not none)
  meanwhile()
  exit_code = run.wait_for_exit(5m) else panic("the run never ended")
  CommandResult { exit_code, stdout: run.stdout(), stderr: run.stderr() }
}

test "a run that's under way doesn't bring back a canceled warning" {
  with_nb_booked(storm, () => {
    run = timed_run(1, () => {
      _ = settled_report([only_in_nb(Announcement { ..storm, plays: 0 })])
      set_file([])
    })

    expect run == CommandResult { stdout: empty_report } and Peers.save_calls == 8
  })
}

test "a run that's under way doesn't undo a late recording" {
  with_nb_booked(storm, () => {
    run = timed_run(1, () => { _ = settled_report([storm]) })
    expect run == CommandResult { stdout: storm_was_swapped.cut_text("Taken out").0 }
    expect Peers.save_calls == 5
  })
}

test "if the file is emptied or removed while a run waits, it saves nothing and exits with 2" {
  is_removed = each(false, true)
  with_four_hours(() => {
    set_file([only_in_nb(storm)])
    run = timed_run(1, () => {
      if is_removed { scenarios.remove_file("today.json") } else { write_file("today.json", "") }
    })

    expect run.exit_code == 2 and run.stdout == "" and Peers.save_calls == 0
    expect run.stderr.contains("can't read the announcements")
  })
}

test "a save that the server was too busy for is sent again, unless the file has changed" {
  (plays, saves) = each((4, 4), (0, 0))
  with_four_hours(() => {
    set_file([only_in_nb(storm)])
    Peers.refuses_held_call = true
    expect timed_run(3, () => set_file([only_in_nb(Announcement { ..storm, plays })])).exit_code
      == 0
    expect Peers.save_calls == saves and Peers.plays().size == plays
  })
}

test "when the file changes between two saves, the report has just what this run took out" {
  with_nb_booked(storm, () => {
    set_file([only_in_nb(Announcement { ..storm, plays: 0 })])
    run = timed_run(3, () => {
      _ = settled_report([only_in_nb(Announcement { ..storm, plays: 0 })])
      set_file([])
    })

    expect run.stdout == """
      {empty_report}Taken out
        2027-03-01T08:28:00Z  storm in NB: it's over the number requested

      """
  })
}

test "an entry can be deleted while its replacement is being saved" {
  with_four_hours(() => {
    set_file([put_ice_at_end_of_hour()])
    run = timed_run(3, () => set_file([]))
    expect run.exit_code == 0
    expect run.stdout.ends_with("Not in the file\n  2027-03-01T08:28:00Z  ice in Aivilik\n")
  })
}

test "it gives up on a file that changes during each of ten reads" {
  with_four_hours(() => {
    set_file([storm])
    Peers.held_call = 1
    run = start_command("today.json")
    for read in 1..=10 {
      scenarios.wait_for(20s, () => Peers.log_calls() == read)
      write_file("today.json", file_text([storm]) + " ".repeat(read))
      Peers.held_call = Peers.calls + 2  // The hours come between two calls for the log.
    }

    expect run.wait_for_exit(5m) == 1 and run.stdout() == ""
    expect Peers.log_calls() == 10 and Peers.save_calls == 0
    expect run.stderr() == """
      radio-patch: the announcements file changed during the run
      radio-patch: didn't finish, and it's safe to run again

      """
  })
}

type FewPlays = Int where 0 <= it <= 4
type CallNumber = Int where 1 <= it <= 10

data StormSeed { plays: FewPlays, is_urgent: Bool, has_aivilik: Bool, is_trimmed: Bool }

fn storm_of(seed: StormSeed) -> Announcement {
  other = if seed.has_aivilik { "Aivilik" } else { "Natsilik" }
  seconds = if seed.is_trimmed { 40 } else { 45 }
  recordings = recordings_of("NB {seconds}, {other} {seconds}")
  Announcement { ..storm, plays: seed.plays, urgent: seed.is_urgent, recordings }
}

type Rewrite = run_by_hand(StormSeed) | left_to_the_run(StormSeed) | emptied

fn first_three_sections(run: CommandResult) -> Text {
  run.stdout.cut_text("Taken out").0.cut_text("Dialects left out").0
}

test "whenever the file changes during a run, all that the run then does follows the new file" (
  booked: StormSeed,
  at_start: StormSeed,
  rewrite: Rewrite,
  waits_at: CallNumber,
  is_refused: Bool,
) {
  with_four_hours(() => {
    set_file([storm_of(booked)])
    _ = run_command("today.json")
    set_file([storm_of(at_start)])

    // The server holds each play that's added to the file as it is at that moment.
    Peers.refuses_held_call = is_refused
    var saves = 0, revision = 0, was_under_way = false
    run = timed_run(waits_at, () => {
      was_under_way = Peers.calls == Peers.held_call
      Peers.held_call = none
      match rewrite {
        :run_by_hand(seed) | :left_to_the_run(seed) => set_file([storm_of(seed)])
        :emptied => write_file("today.json", "")
      }

      if rewrite is :run_by_hand(_) { _ = run_command("today.json") }
      (saves, revision) = (Peers.save_calls, Peers.revision)
    })

    if not was_under_way { return }
    if rewrite is :left_to_the_run(_) { (saves, revision) = (Peers.save_calls, Peers.revision) }

    // If the file is the same as before, a save may still be sent, and meets a conflict.
    next = run_command("today.json")
    expect Peers.revision == revision
    expect Peers.save_calls == saves or rewrite == :run_by_hand(at_start)
    expect run.exit_code == next.exit_code
    expect first_three_sections(run) == first_three_sections(next)
  })
}
