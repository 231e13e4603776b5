import system { FakeDisk }
import ./samples { airing, at, hour_of, layout, station_at }

const log_json = `{"complete_until": "2027-03-01T09:00:00Z", "aired": [{"item": "a7", "at": "2027-03-01T08:05:00Z", "play": {"announcement": "storm", "dialect": "north"}}]}`

const schedule_json = `{"revision": "r1", "now": "2027-03-01T09:00:02Z", "hours": [{"start": "2027-03-01T10:00:00Z", "items": [{"id": "n", "kind": "news", "seconds": 300}]}]}`

pub fn server() -> Server {
  Server { api: web.Client { site: web.site("https://radio.example") } }
}

test "the log and the schedule are read" {
  var http = web.FakeHttp { replies: [web.reply(200, log_json), web.reply(200, schedule_json)] }
  with Http = edit http {
    station = server().read_station()
    expect station.revision == "r1" and station.now == at("09:00:02")
    expect station.log.aired == [airing("storm", "north", "08:05", "a7")]
    expect station.hours.map(layout) == ["news 300"]
  }
}

test "a log that's missing or damaged isn't taken for an empty one" {
  reply = each(
    web.reply(404),
    web.reply(200, `{"complete_until": "2027-03-01T09:00:00Z"}`),
    web.reply(200, log_json[..70]),
  )
  with Http = web.FakeHttp { replies: [reply, web.reply(200, schedule_json)] } {
    expect server().read_station() fails error.Error { .. }
  }
}

type Cut = Size
type Cuts = List<Cut> where it.size <= 4

fn cut_then_whole(body: Str, cuts: [Cut]) -> List<Text> {
  cuts.map(cut => Text(body[..cut % body.size])) + [body]
}

test "wherever replies break off, each is read whole within three tries, or not at all" (
  log_cuts: Cuts,
  schedule_cuts: Cuts,
) {
  // With no declared length, only the JSON can show that a reply was cut short.
  bodies = cut_then_whole(log_json, log_cuts) + cut_then_whole(schedule_json, schedule_cuts)
  replies = bodies.map(body => web.SendResult.response(web.Response {
    status: 200,
    body: copy body.bytes,
    maybe_truncated: true,
  }))

  with Http = web.FakeHttp { replies } {
    if log_cuts.size < 3 and schedule_cuts.size < 3 {
      station = server().read_station()
      expect station.log.aired == [airing("storm", "north", "08:05", "a7")]
      expect station.hours.map(layout) == ["news 300"]
    } else {
      expect server().read_station() fails error.Error { .. }
    }
  }
}

test "answers that contradict each other are refused" {
  ahead = log_json.replace("09:00", "11:00")
  with Http = web.FakeHttp { replies: [web.reply(200, ahead), web.reply(200, schedule_json)] } {
    expect server().read_station() fails :log_ahead_of_clock
  }
}

fn disk_with_file() -> FakeDisk {
  var disk = FakeDisk.new()
  disk.files["today.json"] = copy `{"communities": [], "announcements": []}`.bytes
  disk
}

with Fs, Disk, FileInfo, FileControl = disk_with_file()

fn save_first_hour(station: Station) -> Text {
  change = Change { index: 0, hour: station.hours[0] }
  server().save(station, change, request_file.open("today.json"))
}

test "a save returns the new revision" {
  station = station_at("09:00", [hour_of("10:00", "filler 40")])
  with Http = web.FakeHttp { replies: [web.reply(200, `{"revision": "2"}`)] } {
    expect save_first_hour(station) == "2"
  }
}

test "only a 409 is a conflict" {
  station = station_at("09:00", [hour_of("10:00", "filler 40")])
  with Http = web.FakeHttp { replies: [web.reply(409), web.reply(each(400, 403, 404))] } {
    expect save_first_hour(station) fails Conflict {}
    expect save_first_hour(station) fails error.Error { .. }
  }
}

test "an hour is sent back as it came, with a field of the server's added to any object in it" (
  value: Text,
) {
  items = """
    [\{"id":"1","kind":"news","seconds":300},\{"id":"2","kind":"filler","seconds":60},
    \{"id":"3","kind":"announcement","seconds":40,"play":\{"announcement":"a","dialect":"b"}}]
    """.replace("\n", "")
  for end, byte in items.bytes {
    if byte != '}' { continue }

    marked = "{items[..end]},\"note\":[{json.encode(value)},1.10,null]{items[end..]}"
    schedule = schedule_json.replace(`[{"id": "n", "kind": "news", "seconds": 300}]`, marked)
    var http = web.FakeHttp {
      replies: [log_json, schedule, `{"revision": "r2"}`].map(body => web.reply(200, body)),
    }

    with Http = edit http {
      station = server().read_station()
      _ = save_first_hour(station)
    }

    expect http.sent[2].body.utf8() == "\{\"revision\":\"r1\",\"items\":{marked}}"
  }
}
