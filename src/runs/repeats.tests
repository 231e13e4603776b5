// How repeats are spread, and when they wait for later hours.
import server/scenarios { Peers }
import ../fake_server { FakeServer }
import ../requests { Announcement }
import ../samples { at }
import ./entries { flight }
import ./harness { all_plays, publish_through, report_for, with_two_hours }

with scenarios
with Peers = FakeServer {}

test "repeats wait for later hours, and are booked as those are published" {
  with_two_hours(() => {
    waiting = """
      Waiting for later hours
        flight (travel, Pond), 5 of 6 plays due by 2027-03-03T08:00:00Z: it outlasts the published hours

      """
    expect report_for([flight]).ends_with(waiting)
    expect all_plays() == ["08:28:00 flight NB"]

    publish_through(17)
    expect report_for([flight]).ends_with(waiting.replace("5 of", "3 of"))
    expect all_plays() == ["08:28:00 flight NB", "12:28:00 flight NB", "16:28:00 flight NB"]
  })
}

test "the interval is measured from the first play, and a repeat may be exactly that far" {
  (expires, repeat) = each(("12:28", "09:28:00"), ("12:32", "09:58:00"))
  with_two_hours(() => {
    expect report_for([Announcement { ..flight, plays: 4, expires: at(expires) }])
      .contains("Waiting for later hours\n  flight (travel, Pond), 2 of 4")
    expect all_plays() == ["08:28:00 flight NB", "{repeat} flight NB"]
  })
}

test "once the published hours reach the expiry, repeats go closer rather than be left out" {
  with_two_hours(() => {
    _ = report_for([Announcement { ..flight, expires: at("10:00") }])
    expect all_plays() == [
      "08:28:00 flight NB", "08:28:45 flight NB", "08:58:00 flight NB", "08:58:45 flight NB",
      "09:28:00 flight NB", "09:58:00 flight NB",
    ]
  })
}

test "saved plays don't come out for being close" {
  with_two_hours(() => {
    _ = report_for([Announcement { ..flight, expires: at("10:00") }])
    saves = Peers.save_calls
    _ = report_for([flight])
    expect Peers.save_calls == saves and Peers.plays().size == 6
  })
}
