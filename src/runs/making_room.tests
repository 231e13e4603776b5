// Ordinary plays that give way to urgent ones.
import tasks
import server/scenarios { Peers, run_command, set_peer, start_command }
import ../fake_server { FakeServer }
import ../hours
import ../requests { Announcement }
import ../samples { at, hour_of, layout, recordings_of }
import ./entries { flight, greeting, ice, marked_urgent, storm, urgent_storm }
import ./harness { all_plays, report_for, set_file, settled_report, with_four_hours }

with scenarios
with Peers = FakeServer {}

const greetings = List.filled_by(4, index => Announcement { ..greeting, id: "g{index + 1}" })
const storm_by_nine = Announcement { ..urgent_storm, plays: 2, expires: at("09:00") }
const greetings_and_storm = greetings + [storm_by_nine]

// It only fits at 08:28.
const last_flight = Announcement {
  ..flight,
  plays: 1,
  expires: at("08:30"),
  recordings: recordings_of("NB 100"),
}

fn with_greetings_booked(story: fn()) {
  with_four_hours(() => {
    _ = report_for(greetings)
    expect all_plays() == ["08:28:00 g1 NB", "08:29:00 g2 NB", "08:58:00 g3 NB", "08:59:00 g4 NB"]
    story()
  })
}

const storm_made_room = """
  Aired
    none
  Scheduled
    2027-03-01T08:28:00Z  storm (urgent weather, Igloolik) in NB
    2027-03-01T08:28:45Z  storm (urgent weather, Igloolik) in Aivilik
    2027-03-01T08:58:00Z  g3 (family, Pond) in NB
    2027-03-01T08:59:00Z  g4 (family, Pond) in NB
    2027-03-01T09:28:00Z  g1 (family, Pond) in NB
    2027-03-01T09:29:00Z  g2 (family, Pond) in NB
  Couldn't fit before expiring
    none
  Taken out
    2027-03-01T08:28:00Z  g1 (family, Pond) in NB: it made room for storm
    2027-03-01T08:29:00Z  g2 (family, Pond) in NB: it made room for storm

  """

test "greetings make room for opening plays, and the same run books them again" {
  with_greetings_booked(() => {
    Peers.stopped_clock = at(each("08:00", "08:26:00"))
    expect settled_report(greetings_and_storm) == storm_made_room
  })
}

test "a greeting that's less than two minutes from air doesn't give way" {
  with_greetings_booked(() => {
    Peers.stopped_clock = at("08:26:01")
    _ = settled_report(greetings_and_storm)
    expect all_plays() == [
      "08:28:00 g1 NB",
      "08:29:00 storm NB",
      "08:58:00 storm Aivilik",
      "08:59:00 g4 NB",
      "09:28:00 g2 NB",
      "09:29:00 g3 NB",
    ]
  })
}

test "an urgent announcement can cost an ordinary one its only play" {
  with_four_hours(() => {
    _ = report_for([last_flight])
    expect settled_report([last_flight, marked_urgent(ice)]) == """
      Aired
        none
      Scheduled
        2027-03-01T08:28:00Z  ice (urgent weather, Pond) in NB
      Couldn't fit before expiring
        flight (travel, Pond), 1 of 1 play due by 2027-03-01T08:30:00Z: no room was left in the filler
      Taken out
        2027-03-01T08:28:00Z  flight (travel, Pond) in NB: it made room for ice
      Dialects left out
        flight (travel, Pond) in NB: no play has aired or is scheduled

      """
  })
}

test "a play that's urgent, or isn't in the file, never gives way" {
  with_four_hours(() => {
    _ = report_for([last_flight])

    others: List<Announcement> = each([marked_urgent(last_flight)], [])
    due_soon = Announcement { ..ice, urgent: true, expires: at("08:30") }
    expect report_for(others + [due_soon], exit_code: 3).contains(
      "Dialects left out\n  ice (urgent weather, Pond) in NB: no play has aired or is scheduled\n"
    )
    expect Peers.save_calls == 1

    _ = settled_report(others + [marked_urgent(ice)])
    expect all_plays() == ["08:28:00 flight NB", "08:58:00 ice NB"]
  })
}

test "an urgent repeat displaces a greeting that has longer" {
  with_greetings_booked(() => {
    _ = settled_report(greetings + [Announcement { ..storm_by_nine, plays: 3 }])
    expect all_plays() == [
      "08:28:00 storm NB",
      "08:28:45 storm Aivilik",
      "08:58:00 storm NB",
      "08:59:00 g4 NB",
      "09:28:00 g1 NB",
      "09:29:00 g2 NB",
      "09:58:00 g3 NB",
    ]
  })
}

test "an urgent repeat is left out, rather than displace a greeting that expires with it" {
  with_greetings_booked(() => {
    var announcements = greetings + [Announcement { ..storm_by_nine, plays: 3 }]
    for index in 2..4 { announcements[index].expires = at("09:00") }
    expect settled_report(announcements) == storm_made_room.replace(
      "expiring\n  none",
      "expiring\n  storm (urgent weather, Igloolik), 1 of 3 plays due by 2027-03-01T09:00:00Z: no room was left in the filler",
    )
  })
}

test "greetings that gave way are booked around a host's edit" {
  with_greetings_booked(() => {
    edited = "news 300, show 1380, show 120, show 1680"
    Peers.host_edits[Peers.save_calls + each(1, 2)] = hour_of("09:00", "{edited}, filler 120")
    expect settled_report(greetings_and_storm) == storm_made_room.replace("T09:2", "T09:5")
    expect layout(Peers.schedule[1]) == "{edited}, g1/NB 60, g2/NB 60"
  })
}

test "after a host's edit, what gives way is decided afresh, and only that is reported" {
  with_greetings_booked(() => {
    // The host deletes g1 and g2, which leaves room for storm.
    var edited = Peers.schedule[0]
    for index in 2..4 { edited.items[index] = hours.filler(60) }
    Peers.host_edits[Peers.save_calls + 1] = edited
    expect settled_report(greetings_and_storm) == storm_made_room.cut_text("Taken out").0
  })
}

test "plays that gave way are reported, though a host then takes the urgent ones out" {
  with_greetings_booked(() => {
    edited = hour_of("08:00", "news 300, show 3180, g3/NB 60, g4/NB 60")
    Peers.host_edits[Peers.save_calls + 2] = edited
    expect settled_report(greetings_and_storm).count("it made room for storm") == 4
    expect all_plays() == [
      "08:58:00 storm NB",
      "08:58:45 storm Aivilik",
      "09:28:00 g1 NB",
      "09:29:00 g2 NB",
      "09:58:00 g3 NB",
      "09:59:00 g4 NB",
    ]
  })
}

test "plays that gave way are reported, though the save's reply comes too late" {
  with_greetings_booked(() => {
    Peers.save_reply_delay = 5m
    (printed, _) = tasks.all(
      () => report_for(greetings_and_storm),
      () => {
        _ = tasks.sleep(1s)
        Peers.save_reply_delay = 0s
      },
    )

    expect printed == storm_made_room and Peers.save_calls == 4
  })
}

// Storm is booked behind the greetings, and then marked urgent, so its plays come out, two
// greetings give way, and those are booked again. Whatever happens in `story`, one more run
// finishes that.
fn check_finished_after(story: fn()) {
  with_greetings_booked(() => {
    entry = Announcement { ..storm, plays: 2 }
    _ = report_for(greetings + [entry])
    set_file(greetings + [marked_urgent(entry)])
    story()

    _ = settled_report(greetings + [marked_urgent(entry)])
    expect all_plays() == [
      "08:28:00 storm NB",
      "08:28:45 storm Aivilik",
      "08:58:00 g3 NB",
      "08:59:00 g4 NB",
      "09:28:00 g1 NB",
      "09:29:00 g2 NB",
    ]
  })
}

test "if a run that makes room is killed after any save, the next finishes the job" {
  check_finished_after(() => {
    last_save = Peers.save_calls + each(1..=4)
    Peers.save_reply_delay = 2s
    run = start_command("today.json")
    expect scenarios.becomes_true(20s, () => Peers.save_calls == last_save)
    run.signal(:kill)
  })
}

test "whatever fails while a run makes room, the next finishes the job" {
  check_finished_after(() => { _ = simulate(() => run_command("today.json")) })
}

test "several runs at once, on a flaky server, make room just once" {
  check_finished_after(() => {
    set_peer("radio", :flaky(30))
    _ = simulate(only: [], () => tasks.map_index(3, _ => run_command("today.json")))
    set_peer("radio", :ok)
  })
}
