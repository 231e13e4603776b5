// The broadcast server's API, which README.md describes.
import backoff
import error
import io
import json { Json }
import settings
import system
import web
import ./hours { Hour, Item }
import ./request_file { RequestFile }
import ./stations { AiredLog, Change, Station }

const max_attempts = 3

pub type Server { api: web.Client }

pub data Schedule is Json { revision: Text, now: Moment, hours: List<Hour> }
pub data SaveRequest is Json { revision: Text, items: List<Item> }
pub data SaveReply is Json { revision: Text }

// The schedule has changed since it was read, or the broadcast has reached the part to be changed.
pub data Conflict {}

pub Conflict is Shown {
  fn text(self) -> LogLine { "the schedule changed before an hour could be saved" }
}

pub fn configured_server() -> Server {
  url = settings.url("BROADCAST_URL") else fail error.other("BROADCAST_URL isn't set")
  var api = web.Client { site: web.site(url), retry: web.Retry { max_attempts } }
  if settings.has("BROADCAST_TOKEN") { api.auth = web.bearer_from_env("BROADCAST_TOKEN", url) }
  Server { api }
}

fn hours_from(time: Moment) -> Url { "/hours?from={time}" }

fn hour_at(start: Moment) -> Url { "/hours/{start}" }

fn whole_reply<T: Json + Owned>(edit call: web.Call) -> T {
  var body = List<u8>(), piece = List<u8>()
  while call.next(edit piece) { body.extend(piece) }
  json.decode<T>(body)
}

// A long reply may come over a slow link, so the time limit is on each wait for more of it, and not
// on the whole. The client doesn't retry such a reply once it has begun.
fn Server.read_whole<T: Json + Owned>(self, path: Url) -> T {
  claim if succeeds {
    any web.Client.open(_, asked, _, _) returned _ { asked == path }
  }

  var retries = backoff.Backoff.new(max_attempts)
  loop {
    var call = @api.open(path, web.Request { max_body: system.no_limit })
    return whole_reply<T>(edit call) catch e {
      may_have_broken_off = call.response.truncated or call.response.maybe_truncated
      if may_have_broken_off and retries.wait() { continue }
      fail e
    }
  }
}

// The log is read first, and the schedule from where the log leaves off, so that a play which airs
// between the two calls is still counted.
pub fn Server.read_station(self) -> Station {
  // It asks for every hour whose plays may still count.
  claim if succeeds {
    any web.Client.open(_, path, _, _) returned _ {
      path == hours_from(result.log.complete_until - 10m)
    }
  }

  // Any reply may be long, so none is read in a way that limits its whole time.
  claim never uses network except [Server.read_whole, web.Http.close]

  log = @read_whole<AiredLog>("/aired") catch e {
    fail error.other("can't read the aired log: {e}")
  }

  schedule = @read_whole<Schedule>(hours_from(log.settled_until())) catch e {
    fail error.other("can't read the schedule: {e}")
  }

  station = Station { revision: schedule.revision, now: schedule.now, log, hours: schedule.hours }
  if station.contradiction() is some(contradiction) { fail contradiction }
  station
}

// Sends a save once. Returns none in its place if the file has changed.
fn Server.try_save(self, path: Url, put: web.Request, file: RequestFile) -> web.SendResult? {
  claim before web.Client.send(_, _, _) {
    file.is_piped
      or (last io.read(from, _) returned latest and from == file.path and latest == file.contents)
  }

  if not file.is_unchanged() { return none }
  web.Client { ..@api, retry: none }.send(path, put)
}

// Saves the hour if the schedule is still as it is in `station`, and returns the new revision. That
// condition makes it harmless for the request to be repeated, or to arrive late. The retries are
// made here, and not by the client, since the file may change between two of them.
pub fn Server.save(self, station: Station, change: Change, file: RequestFile) -> Text {
  // What's sent is this hour, with the revision that it was planned from.
  claim before web.Client.send(_, path, call) {
    path == hour_at(change.hour.start)
      and call.body is :json(sent)
      and sent == json.encode(SaveRequest { revision: station.revision, items: change.hour.items })
  }

  claim never uses network except [Server.try_save]
  claim before Server.try_save(_, _, _, checked) { identical(checked, file) }

  body = json.encode(SaveRequest { revision: station.revision, items: change.hour.items })
  put = web.Request { method: "PUT", body: :json(body) }
  var is_outdated = false
  answer = web.with_retries(put, web.Retry { max_attempts, keep_last_response: true }, () => {
    @try_save(hour_at(change.hour.start), put, file) else {
      is_outdated = true
      :invalid("the file has changed")
    }
  })

  if is_outdated { fail request_file.Changed {} }
  response = answer.require_success(put) catch e {
    if e.code == "409" { fail Conflict {} }
    fail e
  }

  response.parse_json<SaveReply>().revision
}
