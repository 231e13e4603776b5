# Notes

## Rules that must always hold
1. A saved hour is exactly as long as it was, to the second.
2. The news stays where it was, and so does all else that isn't filler or one of our announcements.
3. No play is added that takes aired and scheduled plays past the number requested. A missed play
   is made up, and one that aired is never made up.
4. No announcement is scheduled to end after it expires.
5. No announcement is scheduled in a dialect that its community didn't request.
6. A host's edit is never overwritten by a plan that was made before it.
7. After a finished run, each play of the file's announcements that's two minutes or more from air is a
   whole recording from the file.
8. While an announcement outlasts the published hours, no repeat is added closer than its interval to
   another of its plays.
9. The report names every requested dialect of an unexpired, uncancelled announcement: as aired,
   scheduled or left out.
10. After a finished run, each requested, recorded dialect of an urgent announcement has aired or is
    scheduled, unless `plays` is used up, or it couldn't fit before expiry even with every play gone
    that may give way.
11. Only an ordinary play that an urgent one is planned to overlap comes out to make room. Urgent plays,
    plays that aren't in the file and plays less than two minutes from air never give way.
12. A second run, with nothing changed, saves nothing.
13. After a finished run, no requested, recorded dialect is left out while its announcement has a spare
    repeat that it could take. A spare repeat is a play two minutes or more from air, whoever placed it,
    in a dialect in which the announcement has aired, or has an earlier scheduled play that isn't marked
    "not in the aired log yet".
14. A swap leaves the old dialect with a play that has aired or is still to come.
15. A run never sends a save that it planned from a file that has since changed.
16. An urgent play that's replaced by an opening play within its own hour is never gone before that one
    is there. This doesn't cover a repeat: if a corrected dialect has aired, its coming plays come out
    before they're booked again.

## Other rules
- The server's API is the one in README.md. Rule 3 needs two things of it: one revision for the whole
  schedule, and a log that says how far it's complete.
- The requests come from a file. `plays` is the total for all dialects, so too few leave a dialect out.
- Times follow the server's clock, and are printed in UTC.
- The hour that's on air can be changed, but nothing in the next two minutes is, by the clock that
  was last read. A play there stays and counts, even if it breaks a rule.
- An unlogged play is missed once the log is complete to ten minutes past the end of its hour. Until
  then it counts as scheduled, and is marked "not in the aired log yet". So one that's missed at 10:05
  isn't made up before 11:10, and one that airs later than that is repeated. If a host plays it by hand
  meanwhile, both count, and a later repeat may be taken out.
- A log entry stands for a scheduled play if it has the same id and announcement, and is at most two
  minutes early. So an item that a host airs sooner than that may air again, and counts both there and
  in its place. A play that's more than two minutes from air counts as scheduled, whatever the log says.
- A coming play becomes filler, whoever placed or trimmed it, if it would end after expiry, is in an
  unrequested dialect, has no recording, isn't its recording's length or is over the number. "Taken out"
  gives the first of those reasons. Of the plays over the number, the latest go.
- A play that a host deletes is scheduled again, perhaps in the same place.
- A saved play isn't moved to make room for an ordinary announcement. So a greeting can hold the only
  filler before a blizzard warning expires, unless the warning is marked urgent.
- Opening plays are planned first, then urgent repeats, and then ordinary announcements. If the end of a
  new ordinary play makes a place for a waiting urgent repeat, the same run takes it.
- An urgent announcement gets an opening play in each requested, recorded dialect with no aired or
  scheduled play, in the community's order, as far as `plays` allows. It takes the earliest place, with
  no spacing or interval. A dialect that fits nowhere is skipped. Urgent announcements take turns for one
  opening play each: by kind, then earliest expiry, then the file's order.
- To an opening play, the plays of the file's ordinary announcements count as filler, whoever placed
  them, even if there's free filler later. To an urgent repeat, only those of announcements that expire
  later than it do. An overlapped play comes out whole, in the save that adds the urgent one, and is
  owed again. Its spare seconds become filler. "Taken out" names the earliest urgent play over it
  in that save.
- If a dialect hasn't aired, and in its turn an opening play could start ten minutes or more before its
  first scheduled play, without running into it, all of the announcement's plays in that dialect come
  out, and what's owed is booked afresh. The reasons for a play to become filler, above, rank before
  this one and before making room, and all of those rank before a swap.
- An ordinary announcement's swap takes one save. A longer recording needs filler straight after the spare
  repeat, and a shorter one leaves filler, which the same run may book.
- An urgent announcement's earliest spare repeat stays if the dialect would still fit nowhere. The earliest
  whose own place is long enough comes out instead. If the opening play would take the only place of
  another, that one is saved first. "Taken out" may then list plays that the same run added.
- When plays come out for a dialect's opening play, to air sooner or in a swap, that run reserves one of
  `plays` for it. If the turns would leave it no place, it goes ahead of them. Another run knows nothing
  of this, so after a kill between the two saves, what's owed is booked in the community's order.
- An urgent dialect that hasn't aired, and loses its plays for their length, has a play reserved in the
  same way if the new recording fits where one of them was. That's the whole stretch of filler around it,
  with ordinary plays counted as filler. Of two that want the same seconds, one that can start when it did
  wins. If other plays would leave it no place by airing sooner, it goes ahead of the turns, and they're
  judged on what's left. If `plays` is short, a dialect that came out to air sooner, or is swapped in, has
  it first.
- If an urgent announcement loses a play in an hour in which it's to have an opening play, in any dialect,
  one save does both, along with that hour's other opening plays as far as `plays` allows. If it's over its
  number, rule 3 comes first: it's brought down, and keeps one old play for each replacement meanwhile.
  If a conflict or a failure follows that save, the dialect's plays in later hours may stay as repeats.
- A swapped-in play needn't keep the interval, since it's its dialect's first. An urgent one makes room
  as any opening play does, so it can cost an ordinary announcement its only play.
- A dialect that comes out to air sooner keeps a play, but the community's order still holds. If `plays`
  allows both, a dialect that had none can take the sooner place, and the one that came out can end up
  where it was, or later.
- A first play goes in the earliest place. While an announcement outlasts the published hours, a repeat
  takes the earliest place that's at least one interval, start to start, from each of its other plays.
  Saved plays don't come out for being close. A repeat isn't the earliest play for its own interval, and
  repeats don't wait for an hour that's missing between two published ones.
- Once the published hours reach the expiry, repeats aim for even spacing over 24 hours, night included,
  or up to the expiry if that's sooner. They go closer, even back to back, rather than be left out.
- A play goes at the start of a stretch of filler, or on one of the hour's ten-minute marks after at
  least five minutes of music. Filler may be cut at any second.
- Each play uses the requested dialect that has had the fewest, unless that recording fits nowhere.
- Every ordinary announcement has a turn for one play before any has a second, in the order weather,
  travel, family, and then earliest expiry. Booking by expiry alone, or without the ten-minute marks, is
  used instead if that fits more and costs none of them a play. Urgent repeats are planned in the same
  way among themselves. A person might find a tighter fit.
  With room at 10:00 and 11:00, a storm's two plays can take both, and a notice due by 10:30 gets none.
- A recording is 1 to 3,600 seconds long. A play that's added ends before the next hour is due, which
  is at most 60 minutes after its own begins. So filler that overruns isn't used.
- An announcement outlasts the published hours if it expires after the hour that follows the last of
  them is due. Its plays that don't fit are listed under "Waiting for later hours".
- A run reads the station again after a conflict or a change to the file, after taking plays out, and
  after adding plays if a swap may still be due. It gives up if ten reads aren't enough.
- Any change to the file's bytes counts, up to the moment of the report. If an entry is deleted after the
  run took its play out, "Taken out" names it by its id alone.
- Each read takes the whole log and then the hours, of any size, for as long as they keep arriving. A reply
  that breaks off, or stalls for ten seconds, is asked for again, and the third ends the run. Nothing is
  planned from part of one. The time that the hours take to arrive comes out of the two minutes before air.
