// Plays that are missed, late, early or not yet logged.
import server/scenarios { Peers, wait }
import ../fake_server { FakeServer }
import ../hours { Hour }
import ../requests { Announcement }
import ../samples { airing, at, hour_of }
import ../stations { Airing }
import ./entries { afternoon_storm, urgent_storm }
import ./harness {
  all_plays, next_report, report_for, set_file, with_four_hours, with_running_clock,
}

with scenarios
with Peers = FakeServer {}

test "a missed play is made up, and the one that aired isn't" {
  with_running_clock(() => {
    _ = next_report()
    Peers.missed = [at("12:05")]
    wait(4h + 15m)
    _ = next_report()
    expect all_plays() == ["10:05:00 storm north", "14:05:00 storm north", "15:05:00 storm south"]
  })
}

test "even an urgent missed play isn't made up until ten minutes past its hour" {
  with_four_hours(() => {
    _ = report_for([Announcement { ..urgent_storm, plays: 2 }])
    expect all_plays() == ["08:28:00 storm NB", "08:28:45 storm Aivilik"]
    Peers.missed = [at("08:28"), at("08:28:45")]

    Peers.stopped_clock = at("09:09:59")
    expect next_report().count("not in the aired log yet") == 2 and Peers.save_calls == 1

    Peers.stopped_clock = at("09:10:00")
    expect not next_report().contains("Taken out") and Peers.save_calls == 2
    expect all_plays() == ["09:28:00 storm NB", "09:28:45 storm Aivilik"]
  })
}

test "nothing is repeated while the log is hours behind" {
  with_running_clock(() => {
    _ = next_report()
    booked = all_plays()
    Peers.log_delay = 4h
    wait(4h + 15m)
    _ = next_report()
    expect all_plays() == booked
  })
}

test "a play isn't made up while its hour may be running late" {
  with_running_clock(() => {
    set_file([Announcement { ..afternoon_storm, plays: 1 }])
    Peers.schedule = [
      hour_of("08:00", "show 3560, storm/north 40"),
      hour_of("09:00", "filler 3600"),
    ]
    Peers.missed = [at("08:59:20")]
    Peers.out_of_place = [airing("storm", "north", "09:09:59", "08:00#1")]
    wait(each(5m, 9m + 55s))
    _ = next_report()
    expect all_plays() == ["09:09:59 storm north"]
  })
}

// Schedules a play for 09:28, and has a host air that very item at 09:06:40.
fn play_ahead_of_place(plays: Size) {
  set_file([Announcement { ..afternoon_storm, plays }])
  Peers.schedule.insert(0, hour_of("09:00", "show 1680, storm/north 40, show 1880"))
  Peers.out_of_place = [airing("storm", "north", "09:06:40", "09:00#1")]
  wait(10m)
}

test "a play that aired ahead of its place comes out, if airing again would be one too many" {
  with_running_clock(() => {
    play_ahead_of_place(1)
    expect next_report().contains("Taken out\n  2027-03-01T09:28:00Z  storm")
    _ = next_report()
    expect all_plays() == ["09:06:40 storm north"]
  })
}

test "a play that aired ahead of its place counts there too, even while the log is behind" {
  with_running_clock(() => {
    play_ahead_of_place(2)
    expect next_report().contains("Scheduled\n  2027-03-01T09:28:00Z  storm")

    Peers.log_delay = 10m
    for _ in 0..4 {
      wait(20m)
      _ = next_report()
      expect all_plays() == ["09:06:40 storm north", "09:28:00 storm north"]
    }
  })
}

test "a play that aired a minute early counts once, and costs no later repeat" {
  with_running_clock(() => {
    _ = next_report()
    Peers.out_of_place = [Airing { ..Peers.plays()[0], at: at("10:04") }]
    Peers.missed = [at("10:05")]
    wait(1h + 4m + 30s)
    _ = next_report()
    expect all_plays() == ["10:04:00 storm north", "12:05:00 storm south", "14:05:00 storm north"]
  })
}

test "however a live hour drifts, a run at any moment lists each play once and changes nothing" {
  drift = 1s * each(-120, -1, 0, 1, 599)
  run_at = at("10:05") + 1s * each(-121, -119, 0, 1, 600, 4000)
  with_running_clock(() => {
    _ = next_report()
    Peers.out_of_place = [Airing { ..Peers.plays()[0], at: at("10:05") + drift }]
    Peers.missed = [at("10:05")]
    Peers.log_delay = each(0s, 10m)
    wait(run_at - Clock.now())
    expect next_report().count("storm") == 3 and Peers.revision == 3
  })
}

type Minutes = Int where 0 <= it <= 90
type Lateness = Int where 1 <= it <= 599

// What can happen between two runs.
type Event =
  | time_passes(Minutes)
  | log_stalls(Minutes)
  | next_is_missed
  | next_airs_late(Lateness)
  | last_airs_early
  | host_plays_by_hand

type Events = List<Event> where it.size <= 12

fn plays_after(moment: Moment) -> List<Airing> { Peers.plays().filter(play => play.at > moment) }

// No run could know of an unscheduled airing that isn't logged, so the log catches up with it.
fn air_now(item: Text?) {
  Peers.out_of_place.push(Airing { ..airing("storm", "north", "09:00"), item, at: Clock.now() })
  Peers.log_delay = 0s
  wait(1s)
}

// Waits for the next play's place, and doesn't air it there.
fn pass_over_next() -> Airing? {
  next = try plays_after(Clock.now()).first_where(play => not Peers.out_of_place.has(play))
  Peers.missed.push(next.at)
  wait(next.at - Clock.now() + 1s)
  next
}

fn happen(event: Event) {
  match event {
    :time_passes(minutes) => {
      Peers.log_delay = 0s
      wait(1m * minutes)
    }
    :log_stalls(minutes) => {
      Peers.log_delay += 1m * minutes
      wait(1m * minutes)
    }
    :next_is_missed => _ = pass_over_next()
    :next_airs_late(seconds) => if pass_over_next() is some(play) {
      Peers.out_of_place.push(Airing { ..play, at: play.at + 1s * seconds })
    }
    :last_airs_early => air_now(plays_after(Clock.now() + 2m + 1s).last()?.item)
    :host_plays_by_hand => air_now(none)
  }
}

test "through any day, listeners get the number requested, unless a host plays more" (
  events: Events,
  publishes_early: Bool,
) {
  with_running_clock(() => {
    set_file([Announcement { ..afternoon_storm, plays: 4, expires: at("16:00") + 24h * 31 }])
    Peers.schedule = []

    // The last three let the log settle, so that every missed play has been made up.
    for step, event in events + List.filled(3, Event.time_passes(30)) {
      happen(event)

      // With three hours published, repeats wait. A day and a half holds them all.
      hours_ahead = if publishes_early or step >= events.size { 36 } else { 3 }
      while Peers.schedule.size <= (Clock.now() - at("09:00")) / 1h + hours_ahead {
        hour = hour_of("09:00", "news 300, filler 100, show 3150, filler 50")
        start = hour.start + 1h * Peers.schedule.size
        Peers.schedule.push(Hour { ..hour, start })
      }

      _ = next_report()
      expect Peers.plays().size <= 4
        or plays_after(Clock.now() + 2m).all(play => Peers.out_of_place.has(play))
    }

    expect Peers.plays().size >= 4
  })
}
