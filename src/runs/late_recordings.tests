// A dialect whose recording arrives after the plays are booked takes a spare repeat.
import tasks
import server/scenarios { Peers, run_command, set_peer, start_command }
import ../fake_server { FakeServer }
import ../requests { Announcement }
import ../samples { at, hour_of, recordings_of }
import ./entries { greeting, medevac, storm, urgent_storm }
import ./harness { all_plays, set_file, settled_report, with_four_hours, with_nb_booked }

with scenarios
with Peers = FakeServer {}

const in_three_dialects = Announcement {
  ..storm,
  dialects: ["NB", "Aivilik", "Natsilik"],
  recordings: recordings_of("NB 45, Natsilik 45, Aivilik 45"),
}

pub const storm_was_swapped = """
  Aired
    none
  Scheduled
    2027-03-01T08:28:00Z  storm (weather, Igloolik) in NB
    2027-03-01T09:28:00Z  storm (weather, Igloolik) in Aivilik
    2027-03-01T10:28:00Z  storm (weather, Igloolik) in NB
    2027-03-01T11:28:00Z  storm (weather, Igloolik) in NB
  Couldn't fit before expiring
    none
  Taken out
    2027-03-01T09:28:00Z  storm (weather, Igloolik) in NB: it was swapped for Aivilik

  """

test "a late recording takes the earliest spare repeat, in one save" {
  with_nb_booked(storm, () => {
    expect settled_report([storm]) == storm_was_swapped and Peers.save_calls == 5
  })
}

test "a repeat that's less than two minutes from air isn't spare" {
  (now, second, third) = each(("09:26:01", "NB", "Aivilik"), ("09:26:00", "Aivilik", "NB"))
  with_nb_booked(storm, () => {
    Peers.stopped_clock = at(now)
    _ = settled_report([storm])
    expect all_plays() == [
      "08:28:00 storm NB",
      "09:28:00 storm {second}",
      "10:28:00 storm {third}",
      "11:28:00 storm NB",
    ]
  })
}

test "late recordings go in the community's order, while there are spare repeats" {
  (plays, expected, left_out): (Size, List<Text>, Str) = each(
    (
      4,
      [
        "08:28:00 storm NB",
        "09:28:00 storm Aivilik",
        "10:28:00 storm Natsilik",
        "11:28:00 storm NB",
      ],
      "",
    ),
    (2, ["08:28:00 storm NB", "10:28:00 storm Aivilik"], "Natsilik"),
    (1, ["08:28:00 storm NB"], "Aivilik Natsilik"),
  )
  entry = Announcement { ..in_three_dialects, plays }
  with_nb_booked(entry, () => {
    (_, listed) = settled_report([entry]).cut_text("Dialects left out\n")
    lines = left_out.words().map(dialect => {
      "  storm (weather, Igloolik) in {dialect}: no play has aired or is scheduled\n"
    })

    expect all_plays() == expected and (listed else "") == lines.join("")
    if plays == 1 { expect Peers.save_calls == 1 }
  })
}

test "nothing is swapped if the late recording can be booked" {
  with_nb_booked(storm, () => {
    expect not settled_report([Announcement { ..storm, plays: 5 }]).contains("Taken out")
    expect all_plays() == [
      "08:28:00 storm NB",
      "08:58:00 storm Aivilik",
      "09:28:00 storm NB",
      "10:28:00 storm NB",
      "11:28:00 storm NB",
    ]
  })
}

test "one run books a late recording, and swaps for another that's over the number" {
  with_nb_booked(storm, () => {
    _ = settled_report([Announcement { ..in_three_dialects, plays: 5 }])
    expect all_plays() == [
      "08:28:00 storm NB",
      "08:58:00 storm Natsilik",
      "09:28:00 storm Aivilik",
      "10:28:00 storm NB",
      "11:28:00 storm NB",
    ]
  })
}

test "a late recording doesn't wait for later hours" {
  entry = Announcement { ..storm, plays: 12, expires: at("08:00") + 48h }
  with_nb_booked(entry, () => {
    expect settled_report([entry])
      .contains("Waiting for later hours\n  storm (weather, Igloolik), 10 of 12 plays")
    expect all_plays() == ["08:28:00 storm NB", "10:28:00 storm Aivilik"]
  })
}

test "a play that's over the number keeps that reason, and its dialect takes a spare repeat" {
  with_nb_booked(storm, () => {
    Peers.schedule[3] = hour_of("11:00", "show 3555, storm/Aivilik 45")
    expect settled_report([Announcement { ..storm, plays: 3 }]).ends_with("""
      Taken out
        2027-03-01T09:28:00Z  storm (weather, Igloolik) in NB: it was swapped for Aivilik
        2027-03-01T11:59:15Z  storm (weather, Igloolik) in Aivilik: it's over the number requested

      """)
  })
}

test "the same run books the seconds that a shorter recording leaves" {
  with_four_hours(() => {
    Peers.schedule = [hour_of("08:00", "news 300, storm/NB 45, storm/NB 45, show 3210")]
    _ = settled_report([
      Announcement { ..storm, plays: 2, recordings: recordings_of("NB 45, Aivilik 25") },
      Announcement { ..greeting, recordings: recordings_of("NB 20") },
    ])
    expect all_plays() == ["08:05:00 storm NB", "08:05:45 storm Aivilik", "08:06:10 g1 NB"]
  })
}

// The 08:28 play is in the log or was missed, and the clock stands at 08:40.
fn pass_first_play(was_missed: Bool) {
  if was_missed { Peers.missed = [at("08:28")] }
  Peers.stopped_clock = at("08:40")
}

test "a play that isn't in the aired log yet doesn't make the last one spare" {
  entry = Announcement { ..storm, plays: 2, expires: at("09:00"), urgent: each(false, true) }
  is_log_behind = each(false, true)
  with_nb_booked(entry, () => {
    pass_first_play(was_missed: not is_log_behind)
    if is_log_behind { Peers.log_delay = 15m }

    printed = settled_report([entry], exit_code: if entry.urgent { 3 } else { 0 })
    expect Peers.save_calls == 1 and printed.replace("urgent ", "") == """
      Aired
        none
      Scheduled
        2027-03-01T08:28:00Z  storm (weather, Igloolik) in NB: not in the aired log yet
        2027-03-01T08:58:00Z  storm (weather, Igloolik) in NB
      Couldn't fit before expiring
        none
      Dialects left out
        storm (weather, Igloolik) in Aivilik: no play has aired or is scheduled

      """
  })
}

test "once that play is in the log, the last one is spare" {
  entry = Announcement { ..storm, plays: 2, expires: at("09:00") }
  with_nb_booked(entry, () => {
    pass_first_play(was_missed: false)
    _ = settled_report([entry])
    expect all_plays() == ["08:28:00 storm NB", "08:58:00 storm Aivilik"]
  })
}

test "after a missed play, the next is kept, and a late recording takes the one after" {
  with_nb_booked(storm, () => {
    pass_first_play(was_missed: true)
    _ = settled_report([storm])
    expect all_plays() == ["09:28:00 storm NB", "10:28:00 storm Aivilik", "11:28:00 storm NB"]
  })
}

test "an urgent announcement's late recording gets an opening play" {
  with_nb_booked(urgent_storm, () => {
    expect settled_report([urgent_storm]).ends_with("""
      Taken out
        2027-03-01T09:28:00Z  storm (urgent weather, Igloolik) in NB: it was swapped for Aivilik

      """)
    expect all_plays()
      == ["08:28:00 storm NB", "08:28:45 storm Aivilik", "10:28:00 storm NB", "11:28:00 storm NB"]
  })
}

test "a swap that has waited for another opening play is made by the same run" {
  with_nb_booked(urgent_storm, () => {
    _ = settled_report([urgent_storm, medevac])
    expect all_plays() == [
      "08:28:00 storm NB",
      "08:28:45 medevac NB",
      "08:58:00 storm Aivilik",
      "10:28:00 storm NB",
      "11:28:00 storm NB",
    ]
  })
}

test "nothing is swapped or reported, if a host gives the dialect a play first" {
  entry = Announcement { ..storm, urgent: each(false, true) }
  with_nb_booked(entry, () => {
    Peers.host_edits[Peers.save_calls + 1] = hour_of("08:00", "show 3555, storm/Aivilik 45")
    expect not settled_report([entry]).contains("Taken out")
    expect all_plays()
      == ["08:59:15 storm Aivilik", "09:28:00 storm NB", "10:28:00 storm NB", "11:28:00 storm NB"]
  })
}

test "a swap is reported once, though the save's reply comes too late" {
  entry = Announcement { ..storm, urgent: each(false, true) }
  with_nb_booked(entry, () => {
    Peers.save_reply_delay = 5m
    (printed, _) = tasks.all(
      () => settled_report([entry]),
      () => {
        _ = tasks.sleep(1s)
        Peers.save_reply_delay = 0s
      },
    )

    expect printed.count("it was swapped for Aivilik") == 1
    expect Peers.save_calls == if entry.urgent { 7 } else { 6 }
  })
}

// The Aivilik recording arrives late. Whatever happens in `story`, one more run gives it one play.
fn check_swapped_after(urgent: Bool, story: fn()) {
  entry = Announcement { ..storm, urgent }
  with_nb_booked(entry, () => {
    set_file([entry])
    story()

    _ = settled_report([entry])
    start = if urgent { "08:28:45" } else { "09:28:00" }
    expect all_plays()
      == ["08:28:00 storm NB", "{start} storm Aivilik", "10:28:00 storm NB", "11:28:00 storm NB"]
  })
}

test "if a run is killed once an urgent spare repeat is out, the next finishes the swap" {
  check_swapped_after(true, () => {
    last_save = Peers.save_calls + 1
    Peers.save_reply_delay = 2s
    run = start_command("today.json")
    expect scenarios.becomes_true(20s, () => Peers.save_calls == last_save)
    run.signal(:kill)
  })
}

test "whatever fails during a swap, the next run finishes it" {
  check_swapped_after(each(false, true), () => { _ = simulate(() => run_command("today.json")) })
}

test "several runs at once, on a flaky server, swap just once" {
  check_swapped_after(each(false, true), () => {
    set_peer("radio", :flaky(30))
    _ = simulate(only: [], () => tasks.map_index(3, _ => run_command("today.json")))
    set_peer("radio", :ok)
  })
}
