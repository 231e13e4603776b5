// A broadcast server for tests. It checks SPEC.md's rules at every save, in its own way.
import json
import time
import server/scenarios { FakeResponse, PeerRequest, Peers }
import ./broadcast { SaveReply, SaveRequest, Schedule }
import ./hours { Hour, Item }
import ./requests { Announcement }
import ./stations { AiredLog, Airing }

// A play airs when its time comes, unless that time is in `missed`.
pub shared data FakeServer {
  announcements: List<Announcement> = [],
  schedule: List<Hour> = [],
  missed: List<Moment> = [],
  out_of_place: List<Airing> = [],  // These air too, as when a host plays an item early or late.
  stopped_clock: Moment? = none,
  save_duration: Duration = 0s,  // Each save moves the stopped clock on by this much.
  last_revision: Int? = none,    // Once it's reached, every call gets a 503.
  log_delay: Duration = 0s,
  save_reply_delay: Duration = 0s,
  revision: Int = 0,
  save_calls: Int = 0,
  host_edits: Map<Int, Hour> = Map(),  // Each lands just before the save call with its number.
  rejected_save: Int? = none,          // The save call with this number gets a 422.
  schedule_at_each_read: List<List<Hour>> = [],
  calls: Int = 0,
  held_call: Int? = none,  // The reply to the call with this number takes eight seconds.
  refuses_held_call: Bool = false,
}

fn timed_items(hour: Hour) -> List<(Moment, Item)> {
  List.filled_by(hour.items.size, index => {
    (hour.start + 1s * hour.items[..index].sum(item => Int(item.seconds)), hour.items[index])
  })
}

pub fn FakeServer.log_calls(self) -> Int { @schedule_at_each_read.size }

// All that listeners have heard or will hear.
pub fn FakeServer.plays(self) -> List<Airing> { airings(@schedule, @missed, @out_of_place) }

fn airings(schedule: [Hour], missed: [Moment], out_of_place: [Airing]) -> List<Airing> {
  in_place = schedule.flat_map(timed_items)
    .filter_map(((at, item)) => Airing { item: item.id, play: try item.play, at })
    .filter(airing => not missed.has(airing.at))
  (in_place + out_of_place).sorted_by(airing => airing.at)
}

fn news(hour: Hour) -> List<(Moment, Item)> {
  timed_items(hour).filter(((_, item)) => item.kind is "news" | "show")
}

fn begun(hour: Hour, now: Moment) -> List<(Moment, Item)> {
  timed_items(hour).filter(((start, item)) => start < now and item.kind != "filler")
}

fn check_save(
  announcements: [Announcement],
  before: Hour,
  after: Hour,
  plays: [Airing],
  now: Moment,
) {
  expect after.items.sum(item => Int(item.seconds)) == before.items.sum(item => Int(item.seconds))
  expect news(after) == news(before)

  for (start, item) in timed_items(after) {
    play = item.play else continue
    if timed_items(before).has((start, item)) { continue }

    request = announcements.first_where(wanted => wanted.id == play.announcement)
      else panic("nobody requested this")
    expect now <= start and start + 1s * item.seconds <= request.expires
    expect request.dialects.has(play.dialect)
    expect request.recordings.any(
      tape => tape.dialect == play.dialect and tape.seconds == item.seconds
    )
    expect plays.count(airing => airing.play.announcement == request.id) <= request.plays
  }
}

fn FakeServer.answer(edit self, request: PeerRequest) -> FakeResponse {
  if request.header("authorization") != "Bearer placeholder" { return FakeResponse { status: 401 } }

  if @revision == @last_revision { return FakeResponse { status: 503 } }

  now = @stopped_clock else request.at
  match request.route {
    ["GET", "aired"] => {
      @schedule_at_each_read.push(@schedule)
      complete_until = now - @log_delay
      aired =
        airings(@schedule, @missed, @out_of_place).filter(airing => airing.at < complete_until)
      FakeResponse { body: json.encode(AiredLog { complete_until, aired }) }
    }
    ["GET", "hours"] => {
      from = time.parse(request.query["from"]) else panic("not a time")
      coming = @schedule.filter(hour => hour.end() > from)
      reply = Schedule { revision: "{@revision}", now: now, hours: coming }
      FakeResponse { body: json.encode(reply) }
    }
    ["PUT", "hours", start] => {
      sent = json.try_decode<SaveRequest>(request.body) else panic("not a save")
      @save_calls += 1
      if @save_calls == @rejected_save { return FakeResponse { status: 422 } }
      if @host_edits.get(@save_calls) is some(edited) {
        for edit hour in @schedule {
          if hour.start == edited.start { hour = copy edited }
        }

        @revision += 1
      }

      if sent.revision != "{@revision}" { return FakeResponse { status: 409 } }

      index =
        @schedule.find_where(hour => hour.start == time.parse(start)) else panic("no such hour")
      var after = Hour { start: @schedule[index].start, items: sent.items }
      if begun(after, now) != begun(@schedule[index], now) { return FakeResponse { status: 409 } }

      @revision += 1
      for position, edit item in after.items {
        if item.id is none { item.id = "r{@revision}#{position}" }
      }

      before = replace(edit @schedule[index], after)
      check_save(@announcements, before, after, airings(@schedule, @missed, @out_of_place), now)
      @stopped_clock = @stopped_clock.map(time => time + @save_duration)
      body = json.encode(SaveReply { revision: "{@revision}" })
      FakeResponse { body, delay_ms: @save_reply_delay.ms() }
    }
    else => FakeResponse { status: 404 }
  }
}

pub FakeServer is Peers {
  fn respond(edit self, request: PeerRequest) -> FakeResponse {
    @calls += 1
    if @calls != @held_call { return @answer(request) }

    response = if @refuses_held_call { FakeResponse { status: 503 } } else { @answer(request) }
    FakeResponse { ..response, delay_ms: 8000 }
  }
}
