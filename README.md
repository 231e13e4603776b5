# radio-patch

radio-patch fits community announcements into a live radio schedule. It's for a station that airs
weather, travel and family messages for several communities, each of which asks for its own dialects.

You list the announcements in a file. The station's *broadcast server* holds the schedule, which it
publishes an hour at a time, and a log of what has aired. Between the news and the shows, each hour has
some music, called *filler*. The command replaces filler with *plays*, each of which is one airing of an
announcement in one dialect. It spreads the repeats through the day, makes up plays that were missed,
and works around any edit by a host. Then it prints what has aired, what's scheduled and what didn't fit.

## Try it

You need Stet and Python 3, but no broadcast server. Run these two commands in this folder:

```sh
stet build
python3 example/practice.py tmp/main example/announcements.json
```

The first builds the command, and the second runs it against a practice server. The file asks for three
plays of a blizzard warning:

```json
{
  "communities": [{"name": "Igloolik", "dialects": ["North Baffin", "Aivilik"]}],
  "announcements": [
    {
      "id": "blizzard-0301", "kind": "weather", "community": "Igloolik",
      "plays": 3, "expires": "2027-03-01T11:00:00Z",
      "recordings": [{"dialect": "North Baffin", "seconds": 40}, {"dialect": "Aivilik", "seconds": 45}]
    }
  ]
}
```

On the practice server it's always 09:00 on 1 March 2027. The warning has aired once, and the only filler
left is 80 seconds at 10:05. That holds one more play, so the command prints this report:

```text
Aired
  2027-03-01T08:05:00Z  blizzard-0301 (weather, Igloolik) in North Baffin
Scheduled
  2027-03-01T10:05:00Z  blizzard-0301 (weather, Igloolik) in Aivilik
Couldn't fit before expiring
  blizzard-0301 (weather, Igloolik), 1 of 3 plays due by 2027-03-01T11:00:00Z: no room was left in the filler
```

If you shorten the Aivilik recording to 40 seconds and try again, all three fit.

## The everyday job

### Write the file

The file lists each community with the dialects that it requests, and then the announcements.

| Field | What to write |
|-|-|
| `id` | Give each new message a new id, since its plays are counted by this. |
| `kind` | This is `weather`, `travel` or `family`. |
| `community` | Name one of the listed communities. |
| `plays` | This is the total for all dialects, so too few will leave a dialect out. |
| `expires` | Every play has to end by this time. |
| `recordings` | Give each one's dialect and its length, from 1 to 3,600 seconds. Spell the dialect exactly as its community does, or that recording isn't used. |
| `urgent` | Write `true` if the message should air as soon as it can. With `false`, or without this field, it's *ordinary*. Any other value makes the file wrong. |

### Run the command

Build a release once, and then run it with the address of your own server:

```sh
stet release -o out/radio-patch
BROADCAST_URL=http://localhost:8080 out/radio-patch announcements.json
```

If the server needs a bearer token, set `BROADCAST_TOKEN`. It's only sent over https, or to the same
machine. The command keeps nothing between runs, so run it as often as you like, such as every 15 minutes.

### Read the report

A play is *owed* if the file asks for it, but it has neither aired nor been scheduled. The report always
has the first three of these sections, and has the others unless they're empty. Its times are in UTC.

| Section | What it lists |
|-|-|
| Aired | These plays are in the server's log. |
| Scheduled | These plays are in the schedule. One whose time has passed is marked "not in the aired log yet". |
| Couldn't fit before expiring | These plays are owed, and each line says why they weren't booked. |
| Waiting for later hours | These plays are owed, and could go in hours that aren't published yet. |
| Taken out | This run removed these plays, and each line says why. |
| Dialects left out | These requested dialects have no aired or scheduled play, and each line says whether a recording is missing. They're in the file's order, and then the community's. Expired and cancelled announcements are skipped. |
| Not in the file | These plays start now or later, but the file doesn't have their announcement. They're left alone. |

| Exit code | What it means |
|-|-|
| 0 | The run finished, and printed its report. |
| 1 | The run couldn't finish. The hours that it saved stay, and it's safe to run again. |
| 2 | The file or a setting is wrong. |
| 3 | The run finished, but an urgent announcement is under "Dialects left out". |

### Change or cancel a message

Edit its entry, and run again. If you withdraw a recording or change its length, its coming plays are
taken out, and the same run books what's then owed. Plays that have aired still count.

To cancel a message, set its `plays` to 0 and run again. Deleting an entry leaves its plays in the
schedule. So before you delete a cancelled one, let any run that's under way finish, and run once more.

You can change the file during a run. It's read again before each save, and if it has changed, the run
plans again and reports on the new one. If it's then wrong or gone, the run saves no more and exits with
2. A piped-in file is read just once.

## How plays are placed

The command goes by the server's clock. It may change the hour that's on air, but nothing that's less than
two minutes from air. A play there stays and counts, even if the file no longer asks for it.

A play counts as *missed* if it isn't in the log once that's complete to ten minutes past the end of the
play's hour. It's then owed again, and until then it counts as scheduled.

While an announcement outlasts the published hours, its repeats keep an *interval* between them. That's
the time from its earliest aired or scheduled play to its expiry, at most 24 hours, divided by its `plays`.
A repeat with no such place yet waits for a later run to book it. Once the published hours reach the
expiry, repeats go closer, even back to back, rather than be left out.

### Urgent messages

An urgent announcement's first play in each dialect is called an *opening play*. It gets one in each
requested, recorded dialect, as far as `plays` allows. Each takes the earliest place, even back to back,
and even if an ordinary play has to come out to make room. The same run books that play again if it can.

An urgent announcement's repeats are spread as usual, and only displace the plays of ordinary
announcements that expire later than it does. Urgent plays, plays that aren't in the file and plays less
than two minutes from air never give way.

You can mark a message urgent after it's booked. If a dialect hasn't aired, and could start ten minutes
or more sooner, its plays come out. The same run gives it an opening play, even if `plays` leaves none for
another dialect, and books the rest afresh. The report shows both kinds of change:

    Taken out
      2027-03-01T08:28:00Z  birthday-0301 (family, Igloolik) in Aivilik: it made room for whiteout-0301
      2027-03-01T10:28:00Z  whiteout-0301 (urgent weather, Igloolik) in Aivilik: it's urgent and can air sooner

If you correct the length of an urgent recording that hasn't aired, and it still fits where one of its
plays was, its dialect keeps a play, as far as `plays` allows. No other play comes out to air sooner in a
place that it needs.

### When a recording arrives late

Add it to the file, and run again. If the announcement is owed a play that can be booked now, the new
dialect gets that. Otherwise there's a *swap*, in which another dialect gives up a *spare repeat*. That's a
play two minutes or more from air, whoever placed it, in a dialect in which the announcement has aired or
has an earlier play that's still to come. A play that's "not in the aired log yet" may have been missed, so
it makes no later play spare, even if the log is only behind.

    Taken out
      2027-03-01T09:28:00Z  blizzard-0301 (weather, Igloolik) in North Baffin: it was swapped for Aivilik

This goes for any requested, recorded dialect that would be left out. They go in the community's order,
and each takes one spare repeat, the earliest that it can. The new play starts at the same second, so a
longer recording needs filler straight after it, and still has to end by the expiry. A dialect with
nothing to take stays under "Dialects left out". If there's room, raising `plays` gives it one.

For an urgent announcement, the earliest spare repeat comes out, and the dialect gets an opening play,
which may displace an ordinary one. If it would only fit in a later repeat's place, the earliest such
repeat comes out instead, and if it would fit nowhere, none does.

### When an urgent play is replaced

An urgent play may come out for an opening play of its own announcement: in a swap, to air sooner, or
because its length was corrected. If both are in the same hour, one save does both, so the server always
has one or the other. If they're in different hours, the old play comes out first, and the new one goes
in after the schedule has been read again. If a late dialect then ends up with no play, the report says so:

    Taken out
      2027-03-01T09:28:00Z  whiteout-0301 (urgent weather, Igloolik) in North Baffin: a swap for Aivilik fell through

## Limits

A message can end up with fewer plays than you'd expect:
- Plays that wait for later hours are lost if those hours never come, or have no room.
- An urgent message can cost an ordinary one its only play, since there may be no room to book it again.
- One urgent message's repeats can shut out another's first play.
- Lowering `plays`, or an extra airing, can take a dialect's only play, even a corrected urgent one, while
  another dialect keeps its repeats.
- Even an urgent missed play isn't made up until ten minutes past its hour's end. An urgent message that
  has expired unheard gives exit 0.
- An urgent play that's replaced in a different hour is gone before its replacement is there. If the run
  fails in between, the message may have no play until the next run. If the new place comes within two
  minutes of air meanwhile, the play is booked elsewhere, perhaps back in the hour that it left, or is lost.

A run can be late, or fail to finish:
- A run reads the log and the schedule at most ten times. Many late urgent recordings at once can use up
  those reads, even though nobody else has edited anything. The run then blames a changed schedule, prints
  no report and exits with 1.
- A save that's already on its way can't be stopped, and may land after you've changed the file.
- A slow reply is read for as long as it keeps arriving. The time that the hours take to arrive comes out
  of the two minutes before air.

The counts and the report can differ from what listeners hear, or from what the run did:
- "Taken out" may list a play that a host deleted first.
- When an announcement has more plays than the file asks for, the latest come out. But where an hour
  overruns the next, the one that goes may not be the latest.
- A play that's pushed past its hour's end still counts as scheduled.
- A play that a host airs by hand, or ahead of its place, can only be counted once it's in the log.

## The server's API

A broadcast server has to answer the three calls below.

A time in an address is in UTC, with a fraction of a second, and percent-encoded, as in
`/hours/2027-03-01T10%3A00%3A00.000Z`. The server has to read it as a time, and not compare it as text.

**`GET /aired`** returns the whole log. Every play that began before `complete_until` has to be in it.
`item` is the play's id in the schedule, and is left out if a host played it by hand. An item that
airs twice has two entries. One that airs from two minutes before its place onward has used that
place, and the server mustn't air it from there again.

```json
{"complete_until": "2027-03-01T09:00:00Z", "aired": [
  {"item": "17", "at": "2027-03-01T08:05:00Z", "play": {"announcement": "blizzard-0301", "dialect": "North Baffin"}}]}
```

**`GET /hours?from=TIME`** returns every published hour that ends after TIME, in order. `revision`
changes whenever any hour does.

```json
{"revision": "41", "now": "2027-03-01T09:00:02Z", "hours": [
  {"start": "2027-03-01T10:00:00Z", "items": [
    {"id": "31", "kind": "news", "seconds": 300},
    {"id": "32", "kind": "filler", "seconds": 80},
    {"id": "33", "kind": "show", "seconds": 3220}]}]}
```

Items run back to back. The server fits the music of a `filler` to its length. An `announcement` has a
`play`, as in the log, and an id that's never reused. Every other kind is fixed. Any other field
of an item or its `play` is sent back unchanged.

**`PUT /hours/START`** takes `{"revision": "41", "items": […]}`, gives ids to the new items, and returns
`{"revision": "42"}`. It has to respond with 409, and save nothing, if the revision is out of date or
the change would alter time that has already been broadcast.

## What's proved, and what's tested

A rule that's *proved* has been shown by Stet's prover to hold for every input. One that's *only tested*
has been tried on written and generated cases. In short, it's proved that the command never sends an hour
whose length has changed, whose news has moved, or that gains a play that's too late, in the wrong dialect
or one too many. That it finds good places for the plays, and reports them rightly, is only tested.

### Checked before every save

Each hour has to pass two checks before it's sent, or the run stops. The first check is for these rules,
which src/promises.stet states:
- The hour keeps its length, with the news and the other fixed items unchanged at the same second.
- An announcement that gains a play ends up with no more aired and scheduled plays than were requested.
  No save puts any announcement in the file over its number, or further over.
- Each added play ends by its expiry and before the next hour is due, and is in a dialect that its
  community requested.
- Each play that's added or removed is of an announcement in the file, and was two minutes or more from
  air when the schedule was read.

It's proved that the check passes exactly those hours (src/rules.stet), and that no save skips it. It's
also proved that the check is given the file's announcements, and the clock, log and hours that were
read, with this run's saves since (src/main.stet). What's sent is the hour that passed, with the
revision that it was checked against (src/broadcast.stet).

It's also proved that each time a save is sent, or sent again, the file has just been read, and still
held what the save was checked against (src/main.stet, src/broadcast.stet). That leaves out a piped-in
file. Telling a pipe from a file, and planning again after a change, are only tested.

The second check is on what a save takes out when it also adds a play. It's proved that no save skips it
(src/main.stet), and that it passes exactly the hours that keep these rules (src/rules.stet):
- No urgent play comes out in that save, and an ordinary one only if a new urgent play overlaps it, or
  in a swap. The exception is a save in which an urgent announcement both loses and gains a play. It may
  also take out the plays that the run picked to come out, and that it picks rightly is only tested.
- In an ordinary swap, the old play's dialect has aired, or keeps an earlier play that's still to come. The
  new play starts at the same second, and is the same announcement in a dialect that had no play.

That the planned hours pass both checks is only tested. In all of these proofs, a play that didn't air
still counts as scheduled until the log is complete to ten minutes past the end of its hour.

### Proved without relying on those checks

| What's proved | Where the proof stops |
|-|-|
| If the file is accepted, every announcement is read as written, with its own community's dialects (src/requests.stet). | Which files are accepted is only tested. |
| A run asks for every hour whose plays may still count (src/broadcast.stet). | Spelling the addresses, reading the replies, keeping the server's own fields and refusing contradictory replies are only tested. |
| New plays are planned with no save since the server's clock was read (src/main.stet). | Reading the hours and saving them take time too, which comes out of the two minutes. |
| By the time new plays are planned, other than an urgent play's replacement in its own hour, each saved play of the file's announcements that's two minutes or more from air is a whole recording from the file, in a requested dialect, and ends by its expiry (src/main.stet). | That's for plays with an id. Refusing a schedule that has one without is only tested. |
| Plays are counted as aired, scheduled or missed just as this page and NOTES.md say (src/stations.stet, src/counting.stet). | That this count covers all that listeners hear rests on the server, and is tested against a fake. |
| A play that's put into an hour lands at the chosen second, and taking plays out removes just the named ones. Both keep the hour's length, and leave the fixed items and the other plays unchanged at the same second (src/hours.stet). | That a play is accepted wherever there's filler, and that cut filler keeps its id and fields, are only tested. |
| Each play that the planner, a swap or a replacement writes into an hour, urgent or not, is a whole recording in a requested dialect, and ends by the expiry (src/planner.stet, src/swaps.stet, src/replacements.stet). | That it books the plays that are owed, and no more, is only tested. One too many would stop at the check. |
| Spare repeats are found just as "When a recording arrives late" describes them. With all of them gone, each one's dialect would still have aired or have a play to come (src/swaps.stet). | That an urgent swap takes one of those, which one a swap takes, and that a run leaves no swap undone, are only tested. |
| When a repeat can wait for later hours, the place that's chosen for it is at least one interval from each play that the planner knows of (src/planner.stet). | Which repeats can wait, that it knows all of their plays, that the place is the earliest, and that the finished plan keeps the interval, are only tested. |
| A play two minutes or more from air is picked to come out if it's past its expiry, in an unrequested dialect or not a whole recording from the file. So are plays of an announcement that's over its number. A picked play that has an id is gone from its new hour (src/withdrawals.stet). | That this gets it back down to its number, that no others are picked, and that a run goes on to save those hours, are only tested. |

### Only tested

Besides what's in that last column, these are only tested:
- The planner finds room, spreads the repeats, and keeps the order of kinds and dialects.
- Each urgent dialect is booked as soon as it can be, and an urgent repeat displaces only what it may.
- A dialect whose plays come out to air sooner, or for a corrected length, keeps one.
- An urgent play and its replacement in the same hour share a save.
- A second run saves nothing, and a run plans again if a host edits first.
- A slow reply is read, and one that breaks off is asked for again.
- The exit code and the report are right, and the report names every requested dialect.

The tests include hosts' edits, changes to the file during a run, a log that's behind, lost replies, kills
and several runs at once. They also generate days of missed, late and early plays, and schedules of urgent
and ordinary ones.

### Assumed of the server

All of this assumes that the server does what "The server's API" asks, and that an hour's plays air less
than ten minutes after its end, or not at all. It's the server's 409 that protects a host's edit.

## Finding your way in the code

Start with src/patch.stet, which reads the station, saves one step and reads again until nothing is left
to do. src/steps.stet decides each step. It takes plays out if picks.stet finds any, and otherwise books
what's owed with planner.stet, or failing that makes the swaps in swaps.stet. openings.stet plans the
opening plays, and precedence.stet says which of them come first.

A module's own tests are beside it. Tests of whole runs are in src/main.tests and src/runs/, and the
scripts in test/ run the built command over a real socket. A change has to pass `stet prove --thorough`
and `stet test --thorough --scripts`.
