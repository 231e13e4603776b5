# radio-patch

Fits community announcements into a live radio schedule. It reads the coming hours and the aired log
from a broadcast server, swaps filler music for announcements in the requested dialects, spreads the
repeats through the day and makes up missed plays. If a host edits first, it plans again around the
edit. It keeps nothing between runs, so run it as often as you like, such as every 15 minutes.

## Running it

    stet release -o out/radio-patch
    BROADCAST_URL=http://localhost:8080 out/radio-patch announcements.json

If the server needs a bearer token, set `BROADCAST_TOKEN`. It's only sent over https, or to the same
machine. announcements.json looks like this:

```json
{
  "communities": [{"name": "Igloolik", "dialects": ["North Baffin", "Aivilik"]}],
  "announcements": [
    {
      "id": "blizzard-0301", "kind": "weather", "community": "Igloolik",
      "plays": 3, "expires": "2027-03-01T11:00:00Z",
      "recordings": [{"dialect": "North Baffin", "seconds": 40}, {"dialect": "Aivilik", "seconds": 45}]
    }
  ]
}
```

`kind` is weather, travel or family. `plays` is the total for all dialects, and 0 cancels a message.
Plays are counted by `id`, so give each new or re-recorded message a new one. With the server's
answers shown below, it prints:

    Aired
      2027-03-01T08:05:00Z  blizzard-0301 (weather, Igloolik) in North Baffin
    Scheduled
      2027-03-01T10:05:00Z  blizzard-0301 (weather, Igloolik) in Aivilik
    Couldn't fit before expiring
      blizzard-0301 (weather, Igloolik), 1 of 3 plays due by 2027-03-01T11:00:00Z: no room was left in the filler

It exits with 0 after a report, even if some plays didn't fit, and with 2 for a wrong file or setting.
It exits with 1 if it couldn't finish. The hours that it saved then stay, and it's safe to run again.

## The server's API

**`GET /aired`** returns the whole log. Every play that began before `complete_until` has to be in it.
`item` is the play's id in the schedule, and is left out if a host played it by hand. An item that
airs twice has two entries. One that airs from two minutes before its place onward has used that
place, and the server mustn't air it from there again.

```json
{"complete_until": "2027-03-01T09:00:00Z", "aired": [
  {"item": "17", "at": "2027-03-01T08:05:00Z", "play": {"announcement": "blizzard-0301", "dialect": "North Baffin"}}]}
```

**`GET /hours?from=TIME`** returns every published hour that ends after TIME, in order. `revision`
changes whenever any hour does.

```json
{"revision": "41", "now": "2027-03-01T09:00:02Z", "hours": [
  {"start": "2027-03-01T10:00:00Z", "items": [
    {"id": "31", "kind": "news", "seconds": 300},
    {"id": "32", "kind": "filler", "seconds": 80},
    {"id": "33", "kind": "show", "seconds": 3220}]}]}
```

Items run back to back. The server fits the music of a `filler` to its length. An `announcement` has a
`play`, as in the log, and an id that's never reused. Every other kind is fixed. An item's other
fields are sent back unchanged.

**`PUT /hours/START`** takes `{"revision": "41", "items": […]}`, gives ids to the new items, and returns
`{"revision": "42"}`. It has to respond with 409, and save nothing, if the revision is out of date or
the change would alter time that has already been broadcast.

## What's proved, and what's tested

**Proved:**
- Putting a play into an hour, or taking one out, keeps the hour's length, and keeps the news and the
  other fixed items unchanged at the same second (src/hours.stet).
- When the planner picks a place and a recording, the play ends by the expiry and is in a requested
  dialect (src/planner.stet). That the pick is written there is only tested.

**Checked before every save** (src/rules.stet): the length and the fixed items again, and that each added
play ends by its expiry, is in a requested dialect and keeps aired and scheduled plays within the
number requested. It's proved that no save skips this check. The check itself is only tested.

**Only tested:** telling aired, scheduled and missed plays apart; taking out plays that break a rule;
finding room and spreading repeats; reading the file; the HTTP calls; and the report. The tests include
hosts' edits, a log that's behind, lost replies, kills and several runs at once.
