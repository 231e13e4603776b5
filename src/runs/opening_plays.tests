// An urgent announcement's first play in each dialect, and plays that come out to air sooner.
import server/scenarios { Peers }
import ../fake_server { FakeServer }
import ../requests { Announcement }
import ../samples { at, hour_of }
import ./entries { greeting, ice, marked_urgent, medevac, storm, urgent_storm }
import ./harness { all_plays, publish_through, report_for, settled_report, with_four_hours }

with scenarios
with Peers = FakeServer {}

test "an urgent announcement opens in both dialects back to back, and its repeats wait" {
  with_four_hours(() => {
    entry = Announcement { ..urgent_storm, expires: at("08:00") + 48h }
    expect report_for([entry]).ends_with("""
      Waiting for later hours
        storm (urgent weather, Igloolik), 2 of 4 plays due by 2027-03-03T08:00:00Z: it outlasts the published hours

      """)
    expect all_plays() == ["08:28:00 storm NB", "08:28:45 storm Aivilik"]

    publish_through(15)
    _ = report_for([entry])
    expect all_plays() == ["08:28:00 storm NB", "08:28:45 storm Aivilik", "14:58:00 storm NB"]
  })
}

test "urgent announcements take turns for their opening plays" {
  (plays, exit_code) = each((2, 0), (1, 3))
  with_four_hours(() => {
    both = [
      Announcement { ..medevac, expires: at("10:00") },
      Announcement { ..urgent_storm, plays, expires: at("10:00") },
    ]
    printed = report_for(both, exit_code)
    all: List<Text> = ["08:28:00 storm NB", "08:28:45 medevac NB", "08:58:00 storm Aivilik"]
    expect all_plays() == all[..plays + 1]
    expect printed.contains("Dialects left out\n  storm (urgent weather, Igloolik) in Aivilik")
      == (plays == 1)
  })
}

test "when a booked announcement is marked urgent, its late dialect is brought forward" {
  with_four_hours(() => {
    entry = Announcement { ..storm, plays: 2 }
    _ = report_for([entry])
    expect all_plays() == ["08:28:00 storm NB", "10:28:00 storm Aivilik"]

    expect settled_report([marked_urgent(entry)]).ends_with("""
      Taken out
        2027-03-01T10:28:00Z  storm (urgent weather, Igloolik) in Aivilik: it's urgent and can air sooner

      """)
    expect all_plays() == ["08:28:00 storm NB", "08:28:45 storm Aivilik"]
  })
}

test "a host's urgent play is moved only if it can start ten minutes sooner" {
  (music, start, saves) = each((600, "08:05:00", 1), (599, "08:14:59", 0))
  with_four_hours(() => {
    Peers.schedule[0] =
      hour_of("08:00", "news 300, filler {music}, ice/NB 40, filler {3260 - music}")
    _ = settled_report([marked_urgent(ice)])
    expect all_plays() == ["{start} ice NB"] and Peers.save_calls == saves
  })
}

test "a play that has to come out anyway keeps that reason" {
  with_four_hours(() => {
    Peers.schedule[0] = hour_of("08:00", "news 300, g1/NB 50, show 3170, ice/NB 40, ice/NB 40")
    expect settled_report([greeting, marked_urgent(ice)]).ends_with("""
      Taken out
        2027-03-01T08:05:00Z  g1 (family, Pond) in NB: it isn't the length of its recording
        2027-03-01T08:58:40Z  ice (urgent weather, Pond) in NB: it's urgent and can air sooner
        2027-03-01T08:59:20Z  ice (urgent weather, Pond) in NB: it's over the number requested

      """)
    expect all_plays() == ["08:05:00 ice NB", "08:58:40 g1 NB"]
  })
}
