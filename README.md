# radio-patch

Fits community announcements into a live radio schedule. It reads the coming hours and the aired log
from a broadcast server, swaps filler music for announcements in the requested dialects, spreads the
repeats through the day and makes up missed plays. If a host edits first, it plans again around the
edit. It keeps nothing between runs, so run it as often as you like, such as every 15 minutes.

While an announcement outlasts the published hours, its repeats keep an interval: the time from its
earliest aired or scheduled play to its expiry, at most 24 hours, divided by its `plays`. Those with no
such place yet are listed under "Waiting for later hours", for a later run to book. **Waiting plays are
lost if later hours never come, or have no room.** Once the published hours reach the expiry, repeats go
closer rather than be left out.

Nothing within two minutes of air is changed, by the clock that the server sends with the hours. A slow
reply is read for as long as it keeps arriving, and that time comes out of the two minutes.

## Running it

    stet release -o out/radio-patch
    BROADCAST_URL=http://localhost:8080 out/radio-patch announcements.json

If the server needs a bearer token, set `BROADCAST_TOKEN`. It's only sent over https, or to the same
machine. announcements.json looks like this:

```json
{
  "communities": [{"name": "Igloolik", "dialects": ["North Baffin", "Aivilik"]}],
  "announcements": [
    {
      "id": "blizzard-0301", "kind": "weather", "community": "Igloolik",
      "plays": 3, "expires": "2027-03-01T11:00:00Z",
      "recordings": [{"dialect": "North Baffin", "seconds": 40}, {"dialect": "Aivilik", "seconds": 45}]
    }
  ]
}
```

`kind` is weather, travel or family. `plays` is the total for all dialects, and 0 cancels a message.
Plays are counted by `id`, so give each new message a new one. If you withdraw a recording or change
its length, its coming plays are taken out, and the same run books what's then owed. Those that have
aired still count. Deleting an entry leaves its plays in the schedule, so cancel it and run first.
Spell a dialect exactly as its community does, or that recording isn't used. With the server's answers
shown below, it prints:

    Aired
      2027-03-01T08:05:00Z  blizzard-0301 (weather, Igloolik) in North Baffin
    Scheduled
      2027-03-01T10:05:00Z  blizzard-0301 (weather, Igloolik) in Aivilik
    Couldn't fit before expiring
      blizzard-0301 (weather, Igloolik), 1 of 3 plays due by 2027-03-01T11:00:00Z: no room was left in the filler

These sections follow, in this order, unless they're empty:

| Section | What it lists |
|-|-|
| Waiting for later hours | Plays that are still owed, and could go in hours that aren't published yet. |
| Taken out | Each play that this run removed, and why. |
| Dialects left out | Each requested dialect with no aired or scheduled play, and whether it lacks a recording. Expired and cancelled announcements are skipped. They're in the file's order, and then the community's. |
| Not in the file | Each play that starts now or later, of an announcement that the file doesn't have. It's left alone. |

After a report it exits with 0, or with 3 if an urgent announcement is under "Dialects left out". It
exits with 2 for a wrong file or setting, and with 1 if it couldn't finish. The hours that it saved then
stay, and it's safe to run again.

You can change the file during a run. It's read again before each save, and if it has changed, the run
plans again and reports on the new one. If it's then wrong or gone, the run saves no more and exits with
2. A piped-in file is read just once. **A save that's already on its way can't be stopped,** and may land
after the change. So before you delete a cancelled entry, let any run that's under way finish, and then
run once more.

## Urgent messages

An announcement of any kind can have `"urgent": true`. With `false`, or without the field, it's
ordinary. Any other value makes the file wrong.

```json
{
  "id": "whiteout-0301", "kind": "weather", "urgent": true, "community": "Igloolik",
  "plays": 4, "expires": "2027-03-01T18:00:00Z",
  "recordings": [{"dialect": "North Baffin", "seconds": 45}, {"dialect": "Aivilik", "seconds": 45}]
}
```

It gets an opening play in each requested, recorded dialect, as far as `plays` allows. Each takes the
earliest place, even back to back, and even if an ordinary play is there. Its repeats are spread as
usual, and only displace the plays of ordinary announcements that expire later than it does. Urgent
plays, plays that aren't in the file and plays less than two minutes from air never give way.

The same run books a displaced play again if there's room. **There may be none, so an urgent message
can cost an ordinary one its only play.**

You can mark a message urgent after it's booked. If a dialect hasn't aired, and could start ten minutes
or more sooner, its plays come out. The same run gives it an opening play, even if `plays` leaves none for
another dialect, and books the rest afresh. The report shows both kinds of change:

    Taken out
      2027-03-01T08:28:00Z  birthday-0301 (family, Igloolik) in Aivilik: it made room for whiteout-0301
      2027-03-01T10:28:00Z  whiteout-0301 (urgent weather, Igloolik) in Aivilik: it's urgent and can air sooner

If you correct the length of an urgent recording that hasn't aired, and it still fits where one of its
plays was, its dialect keeps a play, as far as `plays` allows. No other play comes out to air sooner in a
place that it needs.

## When a recording arrives late

Add it to the file, and run again. If the announcement is owed a play that can be booked now, the new
dialect gets that. Otherwise it takes a *spare repeat*: a play two minutes or more from air, whoever
placed it, in a dialect in which the announcement has aired or has an earlier play that's still to come.
So the dialect that gives up a play has another. One that's "not in the aired log yet" may have been
missed, so it makes no later play spare, even if the log is only behind.

    Taken out
      2027-03-01T09:28:00Z  blizzard-0301 (weather, Igloolik) in North Baffin: it was swapped for Aivilik

This goes for any requested, recorded dialect that would be left out. They go in the community's order,
and each takes one spare repeat, the earliest that it can. The new play starts at the same second, so a
longer recording needs filler straight after it, and still has to end by the expiry. A dialect with
nothing to take stays under "Dialects left out". If there's room, raising `plays` gives it one.

For an urgent announcement, the earliest spare repeat comes out, and the dialect gets an opening play,
which may displace an ordinary one. If it would only fit in a later repeat's place, that one comes out
instead, and if it would fit nowhere, none does.

## When an urgent play is replaced

An urgent play may come out for an opening play of its own announcement: in a swap, to air sooner, or
because its length was corrected. If both are in the same hour, one save does both, so the server always
has one or the other.

**Across hours, that can't be promised.** The old play comes out first, and the new one goes in after the
station has been read again. If the run fails in between, the message may have no play until the next
run. If the new place comes within two minutes of air meanwhile, the play is booked elsewhere, perhaps
back in the hour that it left, or is lost. If a late dialect ends up with no play, the report says so:

    Taken out
      2027-03-01T09:28:00Z  whiteout-0301 (urgent weather, Igloolik) in North Baffin: a swap for Aivilik fell through

## The server's API

A time in an address is in UTC, with a fraction of a second, and percent-encoded, as in
`/hours/2027-03-01T10%3A00%3A00.000Z`. The server has to read it as a time, and not compare it as text.

**`GET /aired`** returns the whole log. Every play that began before `complete_until` has to be in it.
`item` is the play's id in the schedule, and is left out if a host played it by hand. An item that
airs twice has two entries. One that airs from two minutes before its place onward has used that
place, and the server mustn't air it from there again.

```json
{"complete_until": "2027-03-01T09:00:00Z", "aired": [
  {"item": "17", "at": "2027-03-01T08:05:00Z", "play": {"announcement": "blizzard-0301", "dialect": "North Baffin"}}]}
```

**`GET /hours?from=TIME`** returns every published hour that ends after TIME, in order. `revision`
changes whenever any hour does.

```json
{"revision": "41", "now": "2027-03-01T09:00:02Z", "hours": [
  {"start": "2027-03-01T10:00:00Z", "items": [
    {"id": "31", "kind": "news", "seconds": 300},
    {"id": "32", "kind": "filler", "seconds": 80},
    {"id": "33", "kind": "show", "seconds": 3220}]}]}
```

Items run back to back. The server fits the music of a `filler` to its length. An `announcement` has a
`play`, as in the log, and an id that's never reused. Every other kind is fixed. Any other field
of an item or its `play` is sent back unchanged.

**`PUT /hours/START`** takes `{"revision": "41", "items": […]}`, gives ids to the new items, and returns
`{"revision": "42"}`. It has to respond with 409, and save nothing, if the revision is out of date or
the change would alter time that has already been broadcast.

## What's proved, and what's tested

**Checked before every save, by a check that's proved right.** A run stops rather than send an hour
that breaks one of these (src/promises.stet):
- The hour keeps its length, with the news and the other fixed items unchanged at the same second.
- An announcement that gains a play ends up with no more aired and scheduled plays than were requested.
  No save puts any announcement in the file over its number, or further over.
- Each added play ends by its expiry and before the next hour is due, and is in a dialect that its
  community requested.
- Each play that's added or removed is of an announcement in the file, and was two minutes or more from
  air when the schedule was read.

It's proved that the check passes exactly those hours (src/rules.stet), and that no save skips it. It's
also proved that the check is given the file's announcements, and the clock, log and hours that were
read, with this run's saves since (src/main.stet). What's sent is the hour that passed, with the
revision that it was checked against (src/broadcast.stet).

It's also proved that each time a save is sent, or sent again, the file has just been read, and still
held what the save was checked against (src/main.stet, src/broadcast.stet). That leaves out a piped-in
file. Telling a pipe from a file, and planning again after a change, are only tested.

**Checked before every save that adds a play.** It's proved that a run stops rather than break these
(src/room.stet):
- No urgent play comes out in that save, and an ordinary one only if a new urgent play overlaps it, or
  in a swap. The exception is a save in which an urgent announcement both loses and gains a play. It may
  also take out the plays that the run picked to come out, and that it picks rightly is only tested.
- In an ordinary swap, the old play's dialect has aired, or keeps an earlier play that's still to come. The
  new play starts at the same second, and is the same announcement in a dialect that had no play.

That the planned hours pass both checks is only tested. In all of this section, a missed play still counts
as scheduled until the log is complete to ten minutes past the end of its hour.

**Proved, without relying on those checks:**

| What's proved | Where the proof stops |
|-|-|
| If the file is accepted, every announcement is read as written, with its own community's dialects (src/requests.stet). | Which files are accepted is only tested. |
| A run asks for every hour whose plays may still count (src/broadcast.stet). | Spelling the addresses, reading the replies, keeping the server's own fields and refusing contradictory replies are only tested. |
| New plays are planned with no save since the server's clock was read (src/main.stet). | Reading the hours and saving them take time too, which comes out of the two minutes. |
| By the time new plays are planned, other than an urgent play's replacement in its own hour, each saved play of the file's announcements that's two minutes or more from air is a whole recording from the file, in a requested dialect, and ends by its expiry (src/main.stet). | That's for plays with an id. Refusing a schedule that has one without is only tested. |
| Plays are counted as aired, scheduled or missed just as NOTES.md says (src/stations.stet, src/counting.stet). | That this count covers all that listeners hear rests on the server, and is tested against a fake. |
| A play that's put into an hour lands at the chosen second, and taking plays out removes just the named ones. Both keep the hour's length, and leave the fixed items and the other plays unchanged at the same second (src/hours.stet). | That a play is accepted wherever there's filler, and that cut filler keeps its id and fields, are only tested. |
| Each play that the planner, a swap or a replacement writes into an hour, urgent or not, is a whole recording in a requested dialect, and ends by the expiry (src/planner.stet, src/swaps.stet, src/replacements.stet). | That it books the plays that are owed, and no more, is only tested. One too many would stop at the check. |
| Spare repeats are found just as "When a recording arrives late" describes them. With all of them gone, each one's dialect would still have aired or have a play to come (src/swaps.stet). | That an urgent swap takes one of those, which one a swap takes, and that a run leaves no swap undone, are only tested. |
| When a repeat can wait for later hours, the place that's chosen for it is at least one interval from each play that the planner knows of (src/planner.stet). | Which repeats can wait, that it knows all of their plays, that the place is the earliest, and that the finished plan keeps the interval, are only tested. |
| A play two minutes or more from air is picked to come out if it's past its expiry, in an unrequested dialect or not a whole recording from the file. So are plays of an announcement that's over its number. A picked play that has an id is gone from its new hour (src/withdrawals.stet). | That this gets it back down to its number, that no others are picked, and that a run goes on to save those hours, are only tested. |

**Only tested,** besides that last column: finding room, spreading repeats, and the order of kinds and
dialects; that each urgent dialect is booked as soon as it can be, and which plays an urgent repeat may
displace; that a dialect whose plays come out to air sooner, or for a corrected length, keeps one; that
an urgent play and its replacement in the same hour share a save; that a second run saves nothing;
planning again after a conflict; reading slow replies, and asking again for one that breaks off; the exit
codes; and the report, including that it names every requested dialect. The tests include hosts' edits,
changes to the file during a run, a log that's behind, lost replies, kills, several runs at once,
generated days of missed, late and early plays, and generated schedules of urgent and ordinary ones.

**Assumed of the server:** all that "The server's API" asks of it, and that an hour's plays air less
than ten minutes after its end, or not at all. It's the server's 409 that protects a host's edit. A play
that a host airs by hand, or ahead of its place, can only be counted once it's in the log.
