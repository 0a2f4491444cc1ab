// What the log shows of a request: its election, and nothing that could be a code.
import logging
import system
import server/http { Order }
import ./codes
import ./state { database }

// The library's `logged_params` won't do, since it logs whatever was sent, and that may be a code.
pub data NamingElections {}

pub NamingElections is http.Order<Text> {
  fn answer(self, edit arrived: http.Arrived<Text>, steps: http.OrderSteps<Text>) -> http.Response {
    arrived.require_path()
    route = arrived.require_route()
    for (name, value) in arrived.values(route) {
      if name == "id" and database.state().elections.has(value) {
        logging.add_request_field("election", "{value}")
      }
    }

    arrived.run(steps, route)
  }
}

// The library's gate logs the name of a host that it refuses, and that may be a code too.
pub data WithoutCodes {}

pub WithoutCodes is Log {
  forward is_enabled

  fn line(self, line: LogLine) {
    if may_show_code(line) { log_omission() } else { Log.line(line) }
  }

  fn record(self, record: system.LogRecord) {
    if may_show_code(record.text()) { log_omission() } else { Log.record(record) }
  }
}

fn may_show_code(line: Str) -> Bool {
  line.starts_with("gate: ") and line.words().any(word => codes.could_be_in(word))
}

fn log_omission() {
  Log.line("gate: a line about a request is left out, since it may hold a code")
}
