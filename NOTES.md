# Notes

README.md explains the terms that are used here.

## Rules that must always hold
1. A saved hour is exactly as long as it was, to the second. The news stays where it was, and so does all
   else that isn't filler or one of our announcements.
2. No play is added that takes aired and scheduled plays past the number requested. A missed play
   is made up, and one that aired is never made up.
3. No announcement is scheduled to end after it expires, or in a dialect that its community didn't request.
4. A host's edit is never overwritten by a plan that was made before it.
5. A run never sends a save that it planned from a file that has since changed.
6. After a finished run, each play of the file's announcements that's two minutes or more from air is a
   whole recording from the file.
7. While an announcement outlasts the published hours, no repeat is added closer than its interval to
   another of its plays.
8. After a finished run, each requested, recorded dialect of an urgent announcement has aired or is
   scheduled, unless `plays` is used up, or it couldn't fit before expiry even with every play gone
   that may give way.
9. Only an ordinary play that an urgent one is planned to overlap comes out to make room. Urgent plays,
   plays that aren't in the file and plays less than two minutes from air never give way.
10. After a finished run, no requested, recorded dialect is left out while its announcement has a spare
    repeat that it could take. A swap leaves the old dialect with a play that has aired or is still to come.
11. An urgent play that's replaced by an opening play within its own hour is never gone before that one
    is there. This doesn't cover a repeat: if a corrected dialect has aired, its coming plays come out
    before they're booked again.
12. The report names every requested dialect of an unexpired, uncancelled announcement: as aired,
    scheduled or left out.
13. A second run, with nothing changed, saves nothing.

## Other rules

### Reading
- A file is wrong if it repeats a community, an id or one announcement's recording in a dialect, or names a
  community that it doesn't list with that very spelling. That goes for a cancelled entry or an unrequested
  dialect too.
- Any change to the file's bytes counts as a change, up to the moment of the report.
- A run reads the station again after a conflict or a change to the file, after taking plays out, and
  after adding plays if a swap may still be due.
- Each read takes the whole log and then the hours, of any size. A reply that breaks off, or stalls for ten
  seconds, is asked for again, and the third ends the run. Nothing is planned from part of one.

### Counting
- A log entry stands for a scheduled play only if it has the same id and announcement, and is at most two
  minutes early. Any other airing counts as well as the play, whether a host played it by hand or aired the
  item sooner. A play that's more than two minutes from air counts as scheduled, whatever the log says.
- A play that a host deletes is owed again, and may be booked in the same place.

### Booking
- Opening plays are planned first, then urgent repeats, and then ordinary announcements. The same run may
  book a place that it has just made, at the end of a new play or in the seconds that a swap leaves.
- Every ordinary announcement has a turn for one play before any has a second, in the order weather,
  travel, family, and then earliest expiry. Booking by expiry alone, or without the ten-minute marks below,
  is used instead if that fits more and costs none of them a play. Urgent repeats are planned in the same
  way among themselves. A person might find a tighter fit: with room at 10:00 and 11:00, a storm's two
  plays can take both, and a notice due by 10:30 gets none.
- A play goes at the start of a stretch of filler, or on one of the hour's ten-minute marks after at
  least five minutes of music. Filler may be cut at any second.
- The next hour is due when it begins, or 60 minutes after this one begins if that's sooner. A new play
  ends by then, so filler that overruns isn't used. An announcement outlasts the published hours if it
  expires after the hour that follows the last of them is due, so no repeat waits for an hour that's
  missing between two published ones.
- Each play uses the requested dialect that has had the fewest, unless that recording fits nowhere.
- A first play goes in the earliest place. While an announcement outlasts the published hours, a repeat
  takes the earliest place that keeps its interval, start to start. A repeat isn't the earliest play for
  its own interval. Opening plays and swapped-in plays needn't keep it.
- Once the published hours reach the expiry, repeats aim for even spacing over 24 hours, night included,
  or up to the expiry if that's sooner.

### Opening plays
- Urgent announcements take turns for one opening play each: by kind, then earliest expiry, then the file's
  order. Each one's dialects go in the community's order, and one that fits nowhere is skipped.
- To an urgent play, the plays that it may displace count as filler, whoever placed them, even if there's
  free filler later. An overlapped play comes out whole, and its spare seconds become filler.
- A dialect can air sooner only if, in its turn, an opening play could start ten minutes or more before its
  first scheduled play, without running into it.
- A run reserves one of `plays` for a dialect that comes out to air sooner, is swapped in, or has a
  corrected recording that still fits. If `plays` is short, a corrected one has it last. Another run knows
  nothing of this, so after a kill between two saves, what's owed is booked in the community's order.
- A reserved dialect still waits for its turn. So if `plays` allows both, a dialect that had none can take
  the sooner place, and the one that came out can end up where it was, or later. It goes ahead of the turns
  only if they'd leave it no place. If it's a corrected one, whether others can air sooner is then judged on
  what's left.
- A corrected recording fits where a play was if it fits in the whole stretch of filler around that play,
  with ordinary plays counted as filler. Of two that want the same seconds, one that can start when it did
  wins.
- If a swap's opening play would take the only place of another, that one is saved first. "Taken out" may
  then list plays that the same run added.

### Taking plays out
- A play two minutes or more from air becomes filler, whoever placed or trimmed it, if it would end after
  expiry, is in an unrequested dialect, has no recording, isn't its recording's length or is over the number.
  "Taken out" gives the first of those reasons. They rank before airing sooner and making room, and a swap
  ranks last.
- A saved play doesn't come out for being close to another, or to make room for an ordinary announcement.
  So a greeting can hold the only filler before a blizzard warning expires, unless that's marked urgent.
- A play that makes room, or is swapped out of an ordinary announcement, comes out in the save that adds
  the new one. "It made room for" names the earliest urgent play over it in that save.
- If an urgent announcement loses a play in an hour in which it's to have an opening play, in any dialect,
  rule 11's one save also adds that hour's other opening plays, as far as `plays` allows. If it's over its
  number, rule 2 comes first: it's brought down, and keeps one old play for each replacement meanwhile.
  If a conflict or a failure follows that save, the dialect's plays in later hours may stay as repeats.
- If an entry is deleted after the run took its play out, "Taken out" names it by its id alone.
