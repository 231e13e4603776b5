# Notes

## Open questions
- **May a saved play be moved to make room?** It isn't, since a host may have placed it. So a greeting
  that could air at any time can hold the only filler before a new blizzard warning expires, and the
  warning is listed under "Couldn't fit".
- **How late can a play air?** It's assumed to be up to ten minutes past its hour. So one that's missed
  at 10:05 isn't made up before 11:10, which is too late for a short warning. If a host plays it by hand
  meanwhile, both count, and a later repeat may be taken out. A tighter limit would help with both, but
  a play that airs past the limit is repeated.
- **Is one message's first play worth another's repeat?** Not if the other had its turn first. With room
  at 10:00 and 11:00, a storm's two plays take both, and a flight notice that expires at 10:30 gets none.
- **Should a host's deletion stick?** It doesn't. The next run may put the play back in the same place.
- **What is the broadcast server's real API?** SPEC.md gives none, so README.md defines one. Rule 3
  needs two things of it: one revision for the whole schedule, and a log that says how far it's
  complete. With a revision for each hour, two runs could put the same play in different hours. Each
  run also reads the whole log, with no limit on its size, so a way to ask for less would help.
- **Can the server air an item twice?** It's assumed that it can, if the item first airs more than two
  minutes ahead of its place. If it can't, such a play counts twice until ten minutes after its hour. A
  later repeat may then be taken out, and is only booked again if there's still room before the expiry.
- **Where do the requests come from?** SPEC.md only reads the hours and the log from the server, so
  the announcements and each community's dialects come from a file.
- **Is the number requested for each dialect, or for all together?** It's taken as the total, which
  exceeds neither reading. So with fewer plays than dialects, a dialect goes unheard.
- **May filler music be cut at any second?** It's assumed that the server fades it. Otherwise few
  hours could keep their exact length.

## Rules that must always hold
1. A saved hour is exactly as long as it was, to the second.
2. The news stays where it was, and so does all else that isn't filler or one of our announcements.
3. No play is added that takes aired and scheduled plays past the number requested. A missed play
   is made up, and one that aired is never made up.
4. No announcement is scheduled to end after it expires.
5. No announcement is scheduled in a dialect that its community didn't request.
6. A host's edit is never overwritten by a plan that was made before it.
7. After a finished run, each play of the file's announcements that's two minutes or more from air is a
   whole recording from the file.
8. While an announcement outlasts the published hours, no repeat is added closer than its interval to
   another of its plays.
9. The report names every requested dialect of an unexpired, uncancelled announcement: as aired,
   scheduled or left out.

## Other rules
- Times follow the server's clock, and are printed in UTC.
- The hour that's on air can be changed, but nothing in the next two minutes is, by the clock that
  was last read. A play there stays and counts, even if it breaks a rule.
- An unlogged play is missed once the log is complete to ten minutes past the end of its hour. Until
  then it counts as scheduled, and is marked "not in the aired log yet".
- A log entry stands for a scheduled play if it has the same id and announcement, and is at most two
  minutes early. So an item that a host airs sooner than that counts both there and in its place. A play
  that's more than two minutes from air counts as scheduled, whatever the log says.
- A coming play becomes filler, whoever placed or trimmed it, if it would end after expiry, is in an
  unrequested dialect, has no recording, isn't its recording's length or is over the number. "Taken out"
  gives the first of those reasons. Of the plays over the number, the latest go.
- A play that a host deletes is scheduled again.
- A first play goes in the earliest place. While an announcement outlasts the published hours, a repeat
  takes the earliest place that's at least one interval, start to start, from each of its other plays.
  Saved plays don't come out for being close.
- Once the published hours reach the expiry, repeats aim for even spacing over 24 hours, night included,
  or up to the expiry if that's sooner. They go closer, even back to back, rather than be left out.
- A play goes at the start of a stretch of filler, or on one of the hour's ten-minute marks after at
  least five minutes of music.
- Each play uses the requested dialect that has had the fewest, unless that recording fits nowhere.
- Every announcement has a turn for one play before any has a second, in the order weather, travel,
  family, and then earliest expiry. Booking by expiry alone, or without the ten-minute marks, is used
  instead if the whole plan then fits more and costs nobody a play. A person might find a tighter fit.
- A recording is 1 to 3,600 seconds long. A play that's added ends before the next hour is due, which
  is at most 60 minutes after its own begins. So filler that overruns isn't used.
- An announcement outlasts the published hours if it expires after the hour that follows the last of
  them is due. Its plays that don't fit are listed under "Waiting for later hours".
- A run reads the station again after a conflict, and after taking plays out. It gives up if ten reads
  aren't enough.
- The log is read for as long as it keeps arriving. A reply that breaks off, or stalls for ten seconds,
  is asked for again. After three such replies the run ends. Nothing is planned from part of a log.
