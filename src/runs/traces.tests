// Calls the real patch.run on a station, and records what the fake server held along the way. With
// no simulated machine in between, it's quick enough for thousands of generated schedules.
import system { FakeDisk }
import web { Http }
import server/scenarios { PeerRequest, Peers }
import ../broadcast
import ../fake_server { FakeServer }
import ../patch
import ../request_file
import ../requests { Announcement }
import ../stations { Station }
import ../withdrawals { Withdrawal }
import ./entries { file_text }

// Hands each call straight to the fake server.
type DirectLine {}

DirectLine is Http {
  fn send(self, url: Url, _via: web.Route, request: web.Request) -> Http.send {
    (path, from) = Str(url).trim_prefix("https://radio.example/").cut_text("?from=")
    response = Peers.respond(PeerRequest {
      peer: "radio",
      route: "{request.method}/{path}".split('/').map(decoded),
      query: Map.of_pairs([(Text("from"), decoded(from else ""))]),
      header_text: "authorization: Bearer placeholder",
      body: request.body.data().utf8_lossy(),
      at: Clock.now(),
    })

    :ok(web.reply(u16(response.status), response.body))
  }

  forward send_listed, send_public, count_try, new_call, read, write, finish, close, socket_headers
  forward accept_socket, run_socket, receive, send_message, unsent_bytes, wait_until_sent
  forward close_socket, wait_to_retry
}

fn decoded(part: Str) -> Text { part.percent_decode() else panic("not an address") }

pub data Trace {
  after_each_read: List<Station>,  // The station, once the saves that followed each read were in.
  withdrawn: List<Withdrawal>,
  saves: Int,
}

pub fn Trace.finished(self) -> Station { @after_each_read[@after_each_read.size - 1] }

fn trace_run(announcements: [Announcement], station: Station) -> Trace {
  // Each gets a community of its own, so that their dialects can differ.
  file = file_text(announcements.map(entry => Announcement { ..entry, community: entry.id }))
  var disk = FakeDisk.new()
  disk.files["today.json"] = copy file.bytes
  server = FakeServer {
    announcements,
    schedule: station.hours,
    out_of_place: station.log.aired,
    stopped_clock: station.now,
  }

  with Fs, Disk, FileInfo, FileControl = take disk,
      Peers = take server,
      Http = web.FakeHttp {},
      Http = DirectLine {} {
    outcome = patch.run(broadcast.server(), request_file.open("today.json"))
    schedules = Peers.schedule_at_each_read[1..] + [Peers.schedule]
    Trace {
      after_each_read: schedules.map(hours => Station { ..station, hours }),
      withdrawn: outcome.withdrawn,
      saves: Peers.save_calls,
    }
  }
}

// As `trace_run`, after checking that a second run saves nothing, and ends after one read.
pub fn trace_settled_run(announcements: [Announcement], station: Station) -> Trace {
  first = trace_run(announcements, station)
  second = trace_run(announcements, first.finished())
  expect second.saves == 0 and second.after_each_read.size == 1
  first
}
