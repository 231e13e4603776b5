// What's listed under "Dialects left out", and when that gives exit 3.
import server/scenarios { Peers }
import ../fake_server { FakeServer }
import ../requests { Announcement }
import ../samples { at, recordings_of }
import ./entries { flight, ice, marked_urgent }
import ./harness { all_plays, report_for, with_two_hours }

with scenarios
with Peers = FakeServer {}

const ice_in_both = Announcement {
  ..ice,
  community: "Igloolik",
  dialects: ["NB", "Aivilik"],
  recordings: recordings_of("NB 40, Aivilik 40"),
}

test "a dialect is reported when there are too few plays, or its recording is misspelled" {
  (spelling, reason) =
    each(("Aivilik", "no play has aired or is scheduled"), ("aivilik", "there is no recording"))
  entry = Announcement { ..ice_in_both, recordings: recordings_of("NB 40, {spelling} 40") }
  with_two_hours(() => {
    expect report_for([entry]) == """
      Aired
        none
      Scheduled
        2027-03-01T08:28:00Z  ice (weather, Igloolik) in NB
      Couldn't fit before expiring
        none
      Dialects left out
        ice (weather, Igloolik) in Aivilik: {reason}

      """
  })
}

test "no dialect is left out if each has a play, or the announcement is canceled or has expired" {
  (plays, expires) = each((2, "10:00"), (0, "10:00"), (1, "08:00"))
  entry = Announcement { ..ice_in_both, plays, expires: at(expires) }
  with_two_hours(() => { expect not report_for([entry]).contains("Dialects left out") })
}

test "an urgent announcement with a dialect left out is saved and reported, and exits with 3" {
  (spelling, reason) =
    each(("Aivilik", "no play has aired or is scheduled"), ("aivilik", "there is no recording"))
  entry = Announcement { ..ice_in_both, recordings: recordings_of("NB 40, {spelling} 40") }
  with_two_hours(() => {
    expect report_for([marked_urgent(entry)], exit_code: 3) == """
      Aired
        none
      Scheduled
        2027-03-01T08:28:00Z  ice (urgent weather, Igloolik) in NB
      Couldn't fit before expiring
        none
      Dialects left out
        ice (urgent weather, Igloolik) in Aivilik: {reason}

      """
    expect all_plays() == ["08:28:00 ice NB"]
  })
}

test "an urgent announcement that's complete, canceled or expired exits with 0" {
  (plays, expires) = each((2, "10:00"), (0, "10:00"), (1, "08:00"))
  entry = Announcement { ..ice_in_both, plays, expires: at(expires) }
  with_two_hours(() => {
    ordinary = Announcement { ..flight, community: "Igloolik", dialects: ["NB", "Aivilik"] }
    expect report_for([marked_urgent(entry), ordinary]).contains("Dialects left out\n  flight")
  })
}
