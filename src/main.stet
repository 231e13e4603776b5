import cli
import io
import ./broadcast
import ./patch
import ./planner
import ./promises
import ./report
import ./replacements
import ./request_file
import ./requests
import ./rules
import ./withdrawals
import ./swaps

// No hour is sent to the server unless that very change has just passed the first check.
claim before broadcast.Server.save(_, station, change, _) {
  last rules.allows(_, station, change) returned true
}

// Every hour that's sent keeps the rules for the announcements that were parsed from the file.
claim before broadcast.Server.save(_, station, change, _) {
  last requests.parse returned announcements and promises.are_kept(announcements, station, change)
}

// Apart from the plays that were picked to come out, no urgent play is lost to make room, no
// ordinary one is lost for nothing, and none is swapped out that's its dialect's only play.
claim before broadcast.Server.save(_, station, change, _) {
  last requests.parse returned announcements
    and last rules.allows_losses(_, _, _, picked) returned true
    and promises.only_makes_room_or_swaps(announcements, station, change, picked)
}

claim before requests.parse(contents) {
  any io.read returned file { contents == file }
}

// A save is only sent while the file holds these contents, and they're what it was planned from.
claim before broadcast.Server.save(_, _, _, file) {
  last requests.parse(contents) returned _ and contents == file.contents
}

// Those rules are judged by the server's clock, and by all that its log has on the announcements.
claim before broadcast.Server.save(_, station, _, _) {
  last broadcast.Server.read_station returned seen
    and last requests.parse returned announcements
    and station.now == seen.now
    and station.log.complete_until == seen.log.complete_until
    and station.log.aired == promises.entries_for(announcements, seen.log.aired)
}

// They're judged on the hours that were read, as the saves since then have left them, and the
// revision is the one for those hours. So the server can refuse a plan that's older than an edit.
claim before broadcast.Server.save(_, station, _, _) inside patch.attempt {
  if broadcast.Server.save called {
    last broadcast.Server.save(_, earlier, change, _) returned revision
      and station.revision == revision
      and change.index < earlier.hours.size
      and identical(station.hours, earlier.hours.with_item_at(change.index, change.hour))
  } else {
    last broadcast.Server.read_station returned seen
      and station.revision == seen.revision
      and identical(station.hours, seen.hours)
  }
}

// New plays are planned straight after a read, so that no save has run down the clock since.
claim before planner.changes(_, _, _) inside patch.attempt { broadcast.Server.save never called }

claim before replacements.step_for(_, _, _) inside patch.attempt {
  broadcast.Server.save never called
}

claim before swaps.changes(_, _) inside patch.attempt { broadcast.Server.save never called }

// By the time the planner runs, no saved play that could still come out is late, unrequested or not
// a whole recording.
claim before planner.changes(announcements, station, _) {
  withdrawals.are_all_suitable(announcements, station)
}

claim never uses network except [broadcast.Server.read_station, broadcast.Server.save]

const exit_unfinished: u8 = 1
const exit_bad_input: u8 = 2
const exit_urgent_left_out: u8 = 3

// Fits the announcements in FILE into the schedule of the broadcast server at BROADCAST_URL. If the
// server needs a token, put it in BROADCAST_TOKEN.
data Options { file: cli.File }

Options is cli.Cli { file as "FILE" }

pub fn main() -> u8 {
  options = cli.read<Options>("radio-patch") catch e { return cli.report(e) }
  file = request_file.open(options.file.path()) catch e {
    return io.report(exit_bad_input, "radio-patch: {e}")
  }

  server = broadcast.configured_server() catch e {
    return io.report(exit_bad_input, "radio-patch: {e}")
  }

  patch.Outcome { announcements, station, withdrawn } = patch.run(server, file) catch e {
    if e is request_file.Unreadable(_) { return io.report(exit_bad_input, "radio-patch: {e}") }

    Log.line("radio-patch: {e}")
    return io.report(exit_unfinished, "radio-patch: didn't finish, and it's safe to run again")
  }

  io.write_stdout(report.text(announcements, station, withdrawn)) catch e {
    return io.report(exit_unfinished, "radio-patch: can't print the report: {e}")
  }

  if report.leaves_out_urgent(announcements, station) { exit_urgent_left_out } else { 0 }
}
