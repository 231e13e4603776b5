// An entry is changed, canceled or deleted between two runs.
import server/scenarios { Peers, wait }
import ../fake_server { FakeServer }
import ../requests { Announcement }
import ../samples { at, layout, recordings_of }
import ./entries { afternoon_storm, ice }
import ./harness {
  all_plays, empty_report, next_report, report_for, set_file, with_running_clock, with_two_hours,
}

with scenarios
with Peers = FakeServer {}

test "when the expiry moves up, a late play comes out before its replacement goes in" {
  with_running_clock(() => {
    _ = next_report()
    set_file([Announcement { ..afternoon_storm, expires: at("13:00") }])
    expect next_report().contains("Taken out\n  2027-03-01T14:05:00Z  storm")
    _ = next_report()
    expect all_plays() == ["10:05:00 storm north", "11:05:00 storm north", "12:05:00 storm south"]
  })
}

test "a play is booked again when its recording changes length, or reported if it no longer fits" {
  with_two_hours(() => {
    longer = Announcement { ..ice, recordings: recordings_of("NB 70") }
    taken_out = """
      Taken out
        2027-03-01T08:28:00Z  ice (weather, Pond) in NB: it isn't the length of its recording
      """
    _ = report_for([ice])
    expect report_for([longer]).contains(taken_out)
    expect layout(Peers.schedule[0]).starts_with("news 300, show 1380, ice/NB 70, filler 50, show")

    saves = Peers.save_calls
    _ = report_for([longer])
    expect Peers.save_calls == saves

    expect report_for([Announcement { ..ice, recordings: recordings_of("NB 130") }]) == """
      Aired
        none
      Scheduled
        none
      Couldn't fit before expiring
        ice (weather, Pond), 1 of 1 play due by 2027-03-01T10:00:00Z: no room was left in the filler
      {taken_out}
      Dialects left out
        ice (weather, Pond) in NB: no play has aired or is scheduled

      """
  })
}

test "a play whose recording is withdrawn makes way for one in another dialect" {
  with_two_hours(() => {
    in_igloolik = Announcement { ..ice, community: "Igloolik", dialects: ["NB", "Aivilik"] }
    _ = report_for([Announcement { ..in_igloolik, recordings: recordings_of("Aivilik 40") }])
    expect report_for([in_igloolik]) == """
      Aired
        none
      Scheduled
        2027-03-01T08:28:00Z  ice (weather, Igloolik) in NB
      Couldn't fit before expiring
        none
      Taken out
        2027-03-01T08:28:00Z  ice (weather, Igloolik) in Aivilik: it has no recording in this dialect
      Dialects left out
        ice (weather, Igloolik) in Aivilik: there is no recording

      """
  })
}

test "asking for no plays cancels those that are still to come" {
  with_running_clock(() => {
    _ = next_report()
    wait(90m)
    _ = report_for([Announcement { ..afternoon_storm, plays: 0 }])
    expect all_plays() == ["10:05:00 storm north"]
  })
}

test "a deleted entry's play is left alone, and reported until it has begun" {
  listed = "Not in the file\n  2027-03-01T08:28:00Z  ice in NB\n"
  (now, last_section) = each(("08:00", listed), ("08:28:00", listed), ("08:28:01", ""))
  with_two_hours(() => {
    _ = report_for([ice])
    Peers.stopped_clock = at(now)
    expect report_for([]) == "{empty_report}{last_section}"
    expect Peers.save_calls == 1
  })
}
