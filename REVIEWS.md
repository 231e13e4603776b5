# Reviews

## 2027-01-08, at 491a518

Two bugs, both in the swaps of urgent announcements. Neither broke a rule of SPEC.md.

**Tried,** on the built command, against a fake server written for this review:
- About 16,000 generated schedules, with late recordings and changes of urgency, length and `plays`. Each
  was judged on the number, expiry, dialects, interval, swaps left undone, "Taken out" and a second run.
- About 2,600 more with a running clock, a host's edit, a lost reply, or overfilled hours and empty items.
- Four runs at once, a save that hangs, and a server that fails between two saves.
- Files that are cut short, doubled or wrongly typed, time zones, syllabics, repeated dialects, the
  server's own fields, and an address with a path.
- A week of hours with 200 announcements, or 11,000 plays, which took under 3 s. The slowest run was 9 s,
  for 100 urgent announcements that each gained three recordings.

The cases below use the ticket's schedule unless they say otherwise. It's 08:00 on 2027-03-01, UTC, with an
empty log. The hours from 08:00 to 11:00 are each news 300, show 1380, filler 120, show 1680, filler 120.
Announcements are weather for Igloolik, which requests NB and Aivilik.

### Bugs

**1. An urgent warning loses its last play to a swap that never happens.**
- Input: `storm` is urgent, has 2 plays, expires at 09:00 and is 120 seconds in NB. A run books 08:28 and
  08:58, and the first airs. Add Aivilik, also 120 seconds. Run at 08:56:00, with the server's clock at
  08:56:01 after the first save. Starting at 08:55:45, with a save that takes 20 seconds, does the same.
- Right: 08:58 has a play of `storm`. With the clock stopped at 08:56:00 it's in Aivilik, and at 08:56:01
  it stays in NB. README.md says that if the dialect would fit nowhere, no repeat comes out. An ordinary
  `storm` gets Aivilik with the same running clock.
- Seen: 08:58 becomes music, and nothing is scheduled. "Taken out" says `it was swapped for Aivilik`, though
  Aivilik is under "Dialects left out". The lost play is put down to `no room was left in the filler`. It
  exits with 3. This needs the dialect's only place to come within two minutes of air during the run.

**2. With nobody else editing, a run fails, says that the schedule changed, and prints no report.**
- Input: Igloolik requests NB, Aivilik and Natsilik. These five are urgent, in this order. Run with just
  the NB recordings. Then add the other two, and run again. The clock is stopped, and no save is refused.

  | id | plays | expires | NB | Aivilik | Natsilik |
  |-|-|-|-|-|-|
  | w1 | 8 | 14:00 | 60 | 100 | 60 |
  | w2 | 3 | 15:00 | 50 | 120 | 100 |
  | w3 | 2 | 14:00 | 40 | 50 | 20 |
  | w4 | 8 | 11:00 | 60 | 70 | 20 |
  | w5 | 3 | 13:00 | 20 | 20 | 45 |

- Right: the report, with what was taken out, and exit 3, since w1, w2 and w3 have no Aivilik play.
  NOTES.md lets a run give up after ten reads, but this one met no conflict and had done all of its work.
- Seen: ten reads and twelve accepted saves, and then `the schedule changed before an hour could be saved`,
  which is untrue, and exit 1. A third run saves nothing and exits with 3, so no report ever lists the
  plays that came out. It also happened in 4 of 7,674 generated schedules of up to 30 announcements, and
  with the 100 urgent ones above.

### For the owner to decide

Each was seen, and each follows a rule in NOTES.md or a ticket. The limits that you've settled are left out.

1. **Should a play that's overdue in the log make a later one spare?** `storm` has 2 plays of 45 seconds in
   NB, at 08:28 and 08:58, and expires at 09:00. The first is missed. At 08:40, with the log complete until
   then, add Aivilik. It takes 08:58, so NB is never heard, though it would have been without the swap. The
   run exits with 0, even if `storm` is urgent, and NB isn't under "Dialects left out". Rule 13 asks for
   this swap, but it does the harm that rule 14 is there to stop.
2. **May a failure leave an urgent warning with no play at all?** In the ticket's case 7, have the server
   answer 503 after the first save. `ice` has lost its only play, and the run exits with 1 without saying
   so. The next run books 09:28 in NB, where it had 08:58 in Aivilik.
3. **Should a missed urgent play wait for the end of its hour?** An urgent `storm` that expires at 09:15
   misses its two plays, at 08:28 and 08:28:45. A run at 08:40 leaves the 08:58 filler unused, and exits
   with 0. By 09:10 there's no room. Once it has expired, runs exit with 0 again.
4. **May "it can air sooner" delay a dialect by hours?** This is NOTES.md's third question. Igloolik requests
   NB, Natsilik and Aivilik. An urgent `ice` has 3 plays, all in Aivilik, at 08:58, 11:28 and 11:58, and
   every recording is 45 seconds. The only filler is 50 seconds at 08:28. Once the other two are recorded,
   all three plays come out with `it's urgent and can air sooner`, and Aivilik is first heard at 11:28.
5. **May an urgent swap cost an ordinary announcement its only play?** This is NOTES.md's second question.
   An urgent `storm` has 08:28 and 10:28 in NB, and `flight`, of 60 seconds and due by 08:30, has 08:28:45.
   Add 45 seconds of Aivilik to `storm`. `flight` never airs, and the run exits with 0.
6. **Should lowering `plays` take a dialect's only play?** `storm` has 45 seconds of NB at 08:28 and 08:58,
   each with a show straight after, and 60 seconds of Aivilik at 09:28. Lower `plays` to 2. Both NB plays
   stay, and Aivilik is left out.
7. **Should a play that's pushed out of its hour still count?** An urgent `ice` has its only play at 08:58,
   and a host lengthens the show before it by 20 minutes. It's listed as scheduled at 09:18, in the middle
   of the next hour's show, where no play would be added. Nothing is saved, and the run exits with 0.
