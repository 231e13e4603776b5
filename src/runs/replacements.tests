// An urgent play that comes out for another of its own announcement: to air sooner, in a swap, or
// because its length was corrected.
import server/scenarios { Peers, run_command }
import ../fake_server { FakeServer }
import ../requests { Announcement }
import ../samples { at, hour_of, layout, recordings_of }
import ./entries { ice, medevac, urgent_storm }
import ./harness {
  all_plays, next_report, report_for, set_file, settled_report, with_four_hours, with_nb_booked,
}

with scenarios
with Peers = FakeServer {}

// Its only play is at 08:58, in Aivilik, which is the only recording that fits at 08:28. Returns
// its entry.
pub fn put_ice_at_end_of_hour() -> Announcement {
  Peers.schedule[0] =
    hour_of("08:00", "news 300, show 1380, filler 50, show 1750, ice/Aivilik 45, show 75")
  Announcement {
    ..urgent_storm,
    id: "ice",
    plays: 1,
    recordings: recordings_of("NB 60, Aivilik 45"),
  }
}

test "a dialect that comes out to air sooner keeps the only play, even across a conflict" {
  with_four_hours(() => {
    entry = put_ice_at_end_of_hour()
    conflict_at: Int? = each(none, 1, 2)
    if conflict_at is some(call) { Peers.host_edits[call] = Peers.schedule[3] }

    expect settled_report([entry], exit_code: 3) == """
      Aired
        none
      Scheduled
        2027-03-01T08:28:00Z  ice (urgent weather, Igloolik) in Aivilik
      Couldn't fit before expiring
        none
      Taken out
        2027-03-01T08:58:00Z  ice (urgent weather, Igloolik) in Aivilik: it's urgent and can air sooner
      Dialects left out
        ice (urgent weather, Igloolik) in NB: no play has aired or is scheduled

      """
  })
}

test "a play that moves within its hour survives a server that fails after one save" {
  with_four_hours(() => {
    entry = put_ice_at_end_of_hour()
    set_file([entry])
    Peers.last_revision = 1
    _ = run_command("today.json")
    expect all_plays() == ["08:28:00 ice Aivilik"]

    Peers.last_revision = none
    _ = next_report(exit_code: 3)
    expect Peers.save_calls == 1
  })
}

test "a swap within an hour is made, though the clock moves on during the run" {
  with_four_hours(() => {
    entry = Announcement {
      ..urgent_storm,
      plays: 2,
      expires: at("09:00"),
      recordings: recordings_of("NB 120, Aivilik 120"),
    }

    _ = report_for(
      [Announcement { ..entry, recordings: recordings_of("NB 120, Natsilik 120") }],
      exit_code: 3,
    )
    Peers.stopped_clock = at("08:56:00")
    Peers.save_duration = 1s
    expect settled_report([entry]).ends_with("""
      Taken out
        2027-03-01T08:58:00Z  storm (urgent weather, Igloolik) in NB: it was swapped for Aivilik

      """)
    expect all_plays() == ["08:28:00 storm NB", "08:58:00 storm Aivilik"]
  })
}

test "a swap across hours that the clock overtakes is reported as fallen through" {
  with_four_hours(() => {
    Peers.schedule[0] =
      hour_of("08:00", "news 300, show 1380, storm/NB 45, filler 75, show 1680, filler 120")
    Peers.schedule[1] =
      hour_of("09:00", "news 300, show 1380, storm/NB 45, filler 75, show 1680, filler 120")
    Peers.stopped_clock = at("08:56:00")
    Peers.save_duration = 1s
    entry = Announcement {
      ..urgent_storm,
      plays: 2,
      expires: at("09:29"),
      recordings: recordings_of("NB 45, Aivilik 120"),
    }

    expect settled_report([entry], exit_code: 3).ends_with("""
      Taken out
        2027-03-01T09:28:00Z  storm (urgent weather, Igloolik) in NB: a swap for Aivilik fell through
      Dialects left out
        storm (urgent weather, Igloolik) in Aivilik: no play has aired or is scheduled

      """)
    expect all_plays() == ["08:28:00 storm NB", "09:28:00 storm NB"]
  })
}

const long_medevac = Announcement { ..medevac, recordings: recordings_of("NB 100") }
const trimmed_medevac = Announcement { ..medevac, recordings: recordings_of("NB 95") }

const urgent_ice = Announcement {
  ..ice,
  urgent: true,
  expires: at("12:00"),
  recordings: recordings_of("NB 60"),
}

fn with_medevac_and_ice_booked(story: fn()) {
  with_four_hours(() => {
    _ = report_for([long_medevac])
    _ = report_for([long_medevac, urgent_ice])
    expect all_plays() == ["08:28:00 medevac NB", "08:58:00 ice NB"]
    story()
  })
}

test "a trimmed urgent recording keeps the place that it needs, even across a conflict" {
  conflict_at: Int? = each(none, 1, 2)
  with_medevac_and_ice_booked(() => {
    if conflict_at is some(call) {
      Peers.host_edits[Peers.save_calls + call] = Peers.schedule[3]
    }

    expect settled_report([trimmed_medevac, urgent_ice]) == """
      Aired
        none
      Scheduled
        2027-03-01T08:28:00Z  medevac (urgent travel, Pond) in NB
        2027-03-01T08:58:00Z  ice (urgent weather, Pond) in NB
      Couldn't fit before expiring
        none
      Taken out
        2027-03-01T08:28:00Z  medevac (urgent travel, Pond) in NB: it isn't the length of its recording

      """
  })
}

test "another play can still air sooner, in a place that the trimmed one doesn't need" {
  with_medevac_and_ice_booked(() => {
    _ = settled_report([Announcement { ..trimmed_medevac, expires: at("12:00") }, urgent_ice])
    expect all_plays() == ["08:28:00 ice NB", "08:58:00 medevac NB"]
  })
}

test "a corrected play is replaced in its place, whatever happens after the first save" {
  with_medevac_and_ice_booked(() => {
    Peers.stopped_clock = at("08:26:00")
    Peers.save_duration = 1s
    Peers.last_revision = each(none, Peers.revision + 1)
    set_file([trimmed_medevac, urgent_ice])
    _ = run_command("today.json")
    expect layout(Peers.schedule[0]).starts_with("news 300, show 1380, medevac/NB 95, filler 5,")
  })
}

test "a corrected repeat comes out in one save, and is booked again in the next" {
  entry = Announcement { ..urgent_storm, plays: 3, expires: at("09:00") }
  with_four_hours(() => {
    _ = report_for([entry])
    expect all_plays() == ["08:28:00 storm NB", "08:28:45 storm Aivilik", "08:58:00 storm NB"]

    Peers.stopped_clock = at("08:40")
    saves = Peers.save_calls
    trimmed = Announcement { ..entry, recordings: recordings_of("NB 40, Aivilik 45") }
    expect settled_report([trimmed]).ends_with("""
      Taken out
        2027-03-01T08:58:00Z  storm (urgent weather, Igloolik) in NB: it isn't the length of its recording

      """)
    expect Peers.save_calls == saves + 2
    expect layout(Peers.schedule[0]).ends_with("show 1680, storm/NB 40, filler 5, filler 75")
  })
}

const trimmed_storm = Announcement {
  ..urgent_storm,
  recordings: recordings_of("NB 40, Aivilik 40"),
}

test "an announcement that's over its number is brought down first, and keeps the play to be replaced" {
  with_nb_booked(urgent_storm, () => {
    entry = Announcement { ..trimmed_storm, plays: 2 }
    set_file([entry])
    Peers.last_revision = Peers.revision + each(1..=4)
    _ = run_command("today.json")
    expect all_plays().has("08:28:00 storm NB")

    Peers.last_revision = none
    _ = settled_report([entry])
    expect all_plays() == ["08:28:00 storm NB", "08:28:40 storm Aivilik"]
  })
}

test "a replacement that's saved first still uses up its announcement's turn" {
  with_nb_booked(urgent_storm, () => {
    // Medevac can't have its new play until the old one, in a later hour, is out.
    Peers.schedule[1] = hour_of("09:00", "show 3555, medevac/NB 45")
    _ = settled_report([trimmed_storm, medevac])
    expect all_plays()[..3]
      == ["08:28:00 storm NB", "08:28:40 medevac NB", "08:58:00 storm Aivilik"]
  })
}
