# Reviews

## 2027-01-08, at 491a518

Two bugs, both in the swaps of urgent announcements. Neither broke a rule of SPEC.md.

**Tried,** on the built command, against a fake server written for this review:
- About 16,000 generated schedules, with late recordings and changes of urgency, length and `plays`. Each
  was judged on the number, expiry, dialects, interval, swaps left undone, "Taken out" and a second run.
- About 2,600 more with a running clock, a host's edit, a lost reply, or overfilled hours and empty items.
- Four runs at once, a save that hangs, and a server that fails between two saves.
- Files that are cut short, doubled or wrongly typed, time zones, syllabics, repeated dialects, the
  server's own fields, and an address with a path.
- A week of hours with 200 announcements, or 11,000 plays, which took under 3 s. The slowest run was 9 s,
  for 100 urgent announcements that each gained three recordings.

The cases below use the ticket's schedule unless they say otherwise. It's 08:00 on 2027-03-01, UTC, with an
empty log. The hours from 08:00 to 11:00 are each news 300, show 1380, filler 120, show 1680, filler 120.
Announcements are weather for Igloolik, which requests NB and Aivilik.

### Bugs

**1. An urgent warning loses its last play to a swap that never happens.**
- Input: `storm` is urgent, has 2 plays, expires at 09:00 and is 120 seconds in NB. A run books 08:28 and
  08:58, and the first airs. Add Aivilik, also 120 seconds. Run at 08:56:00, with the server's clock at
  08:56:01 after the first save. Starting at 08:55:45, with a save that takes 20 seconds, does the same.
- Right: 08:58 has a play of `storm`. With the clock stopped at 08:56:00 it's in Aivilik, and at 08:56:01
  it stays in NB. README.md says that if the dialect would fit nowhere, no repeat comes out. An ordinary
  `storm` gets Aivilik with the same running clock.
- Seen: 08:58 becomes music, and nothing is scheduled. "Taken out" says `it was swapped for Aivilik`, though
  Aivilik is under "Dialects left out". The lost play is put down to `no room was left in the filler`. It
  exits with 3. This needs the dialect's only place to come within two minutes of air during the run.

**2. With nobody else editing, a run fails, says that the schedule changed, and prints no report.**
- Input: Igloolik requests NB, Aivilik and Natsilik. These five are urgent, in this order. Run with just
  the NB recordings. Then add the other two, and run again. The clock is stopped, and no save is refused.

  | id | plays | expires | NB | Aivilik | Natsilik |
  |-|-|-|-|-|-|
  | w1 | 8 | 14:00 | 60 | 100 | 60 |
  | w2 | 3 | 15:00 | 50 | 120 | 100 |
  | w3 | 2 | 14:00 | 40 | 50 | 20 |
  | w4 | 8 | 11:00 | 60 | 70 | 20 |
  | w5 | 3 | 13:00 | 20 | 20 | 45 |

- Right: the report, with what was taken out, and exit 3, since w1, w2 and w3 have no Aivilik play.
  NOTES.md lets a run give up after ten reads, but this one met no conflict and had done all of its work.
- Seen: ten reads and twelve accepted saves, and then `the schedule changed before an hour could be saved`,
  which is untrue, and exit 1. A third run saves nothing and exits with 3, so no report ever lists the
  plays that came out. It also happened in 4 of 7,674 generated schedules of up to 30 announcements, and
  with the 100 urgent ones above.

### For the owner to decide

Each was seen, and each follows a rule in NOTES.md or a ticket. The limits that you've settled are left out.

1. **Should a play that's overdue in the log make a later one spare?** `storm` has 2 plays of 45 seconds in
   NB, at 08:28 and 08:58, and expires at 09:00. The first is missed. At 08:40, with the log complete until
   then, add Aivilik. It takes 08:58, so NB is never heard, though it would have been without the swap. The
   run exits with 0, even if `storm` is urgent, and NB isn't under "Dialects left out". Rule 13 asks for
   this swap, but it does the harm that rule 14 is there to stop.
2. **May a failure leave an urgent warning with no play at all?** In the ticket's case 7, have the server
   answer 503 after the first save. `ice` has lost its only play, and the run exits with 1 without saying
   so. The next run books 09:28 in NB, where it had 08:58 in Aivilik.
3. **Should a missed urgent play wait for the end of its hour?** An urgent `storm` that expires at 09:15
   misses its two plays, at 08:28 and 08:28:45. A run at 08:40 leaves the 08:58 filler unused, and exits
   with 0. By 09:10 there's no room. Once it has expired, runs exit with 0 again.
4. **May "it can air sooner" delay a dialect by hours?** This is NOTES.md's third question. Igloolik requests
   NB, Natsilik and Aivilik. An urgent `ice` has 3 plays, all in Aivilik, at 08:58, 11:28 and 11:58, and
   every recording is 45 seconds. The only filler is 50 seconds at 08:28. Once the other two are recorded,
   all three plays come out with `it's urgent and can air sooner`, and Aivilik is first heard at 11:28.
5. **May an urgent swap cost an ordinary announcement its only play?** This is NOTES.md's second question.
   An urgent `storm` has 08:28 and 10:28 in NB, and `flight`, of 60 seconds and due by 08:30, has 08:28:45.
   Add 45 seconds of Aivilik to `storm`. `flight` never airs, and the run exits with 0.
6. **Should lowering `plays` take a dialect's only play?** `storm` has 45 seconds of NB at 08:28 and 08:58,
   each with a show straight after, and 60 seconds of Aivilik at 09:28. Lower `plays` to 2. Both NB plays
   stay, and Aivilik is left out.
7. **Should a play that's pushed out of its hour still count?** An urgent `ice` has its only play at 08:58,
   and a host lengthens the show before it by 20 minutes. It's listed as scheduled at 09:18, in the middle
   of the next hour's show, where no play would be added. Nothing is saved, and the run exits with 0.

## 2027-01-08, second review, at 8aad1ef

Three more bugs. The code hasn't changed since the review above, so its two are still open.

**Tried,** on the built command, against a new fake server:
- The file replaced during a run, reached through links, piped in, or with a byte-order mark, UTF-16,
  control characters, a repeated key, a huge `plays`, or an expiry in the year 0 or 9999.
- Slow links, stalls, five ways for each read to break off, redirects, Retry-After, unexpected statuses,
  and odd tokens and addresses. I didn't try https.
- About 1,500 generated stations, each followed through 50 runs, so that a run inherits what the others left.
  Hours were published late or skipped, plays were missed, the log was shuffled and up to two hours behind,
  the clock had fractions of a second, and the file kept changing. Each run was judged on NOTES.md's rules
  1 to 5, 7 and 10 to 14, the exit code, and each play under "Aired", "Scheduled" and "Taken out". Another
  470 had conflicts, lost replies or a host's edit between saves. No run broke one of those rules or panicked.
- Up to a week of hours that are nearly all music, with up to 10,000 plays requested. The slowest took 3.2 s.

The cases use the same schedule and community as the review above.

### Bugs

**1. A run that's already under way puts a cancelled warning back on the air.**
- Input: `storm` has 4 plays, expires at 12:00, is 45 seconds in each dialect, and is booked. A timed run
  starts, and its `GET /aired` takes 8 seconds. Meanwhile, do as README.md says: set `plays` to 0, and run by
  hand. That takes out all four plays, shows nothing scheduled and exits with 0. Then delete the entry.
- Right: `storm` stays off the air. README.md says that 0 cancels a message, and to run the command as often
  as you like. SPEC.md says that plays never exceed the number requested.
- Seen: the timed run then books 08:28, 09:28, 10:28 and 11:28 again, and exits with 0. Later runs leave
  them there, under "Not in the file", and exit with 0. If the entry is kept with 0 plays, they stay until the
  next run. A late recording is undone in the same way until the next run: the older run takes out the new
  Aivilik play with `it has no recording in this dialect`. This needs the two runs to overlap, and a slow
  log makes that likelier.

**2. On a slow link, the log is read but the schedule never is, so nothing is ever booked.**
- Input: publish a week of the usual hours, which is 48 KB, with 1,000 old entries in the log, which is 99 KB.
  The server sends both at a steady 4 KB a second, with no stall. `storm` is as above, but urgent and unbooked.
- Right: `storm` is booked, after 25 seconds for the log and 12 for the hours. NOTES.md only promises to wait
  for a slow log, but the hours come over the same link, and no page gives a time limit for them.
- Seen: the log is read whole. The hours are dropped after ten seconds, three times, with `the response was
  incomplete, because the call's timeout (10 s by default) ran out`. Nothing is saved, and it exits with 1
  and says that it's safe to run again. A week with 16 items an hour fails at 8 KB a second, and two days of
  those at 3.5 KB a second. The first input works at 6 KB a second.

**3. "Taken out" reports a host's deletion as the run's own swap.** Only the report is wrong.
- Input: the ticket's case 6. Just before the second run's first save, a host makes the 09:00 hour news 300
  and show 3300, which deletes the 09:28 play. That save gets a 409, and the run never saves that hour.
- Right: Aivilik gets 08:28:45 as an owed play, with no "Taken out". README.md says that the section lists
  "each play that this run removed", and this one removed none.
- Seen: the schedule is right, but "Taken out" has
  `2027-03-01T09:28:00Z  storm (urgent weather, Igloolik) in NB: it was swapped for Aivilik`.

### For the owner to decide

Each was seen, and each follows a rule in NOTES.md or a ticket. In the first two, Igloolik requests only NB.

1. **Should correcting an urgent recording put its only play at risk?** `medevac` (urgent travel, 1 play of 100
   seconds, due by 08:30) has 08:28. `ice` (urgent, 1 play of 60 seconds, due by 12:00) is added, and gets
   08:58. Trim `medevac` to 95 seconds. It comes out for its length, `ice` moves up to 08:28, and `medevac`
   gets no play, though both fitted where they were. The run exits with 3.
2. **Should one urgent message's repeats shut out another's first play?** `search` (urgent family, 8 plays of
   90 seconds, due by 12:00) takes every stretch of filler. The same `ice` is then added, and gets no play,
   while `search` keeps all eight. The run exits with 3.
3. **Should an extra airing cost another dialect its only play?** `storm` has 2 plays of 90 seconds, at 08:28 in
   NB and 08:58 in Aivilik, and expires at 09:00. The NB play airs early, at 08:25:59, and so counts twice. A run
   at 08:40 takes out Aivilik as `over the number requested`, though only one play has aired. It exits with 0,
   or with 3 if `storm` is urgent. An airing by hand in English, which nobody requested, takes it out too.
4. **Should an urgent message that expires unheard give exit 3?** An urgent `storm` is filed between two timed
   runs, and expires at 08:31. The run at 08:32 lists it with `it has expired`, and exits with 0. So no run's
   exit code ever tells of it.
