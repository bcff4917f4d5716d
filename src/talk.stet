// Handles one connection. A write gets its reply only once it's on disk, and a read sees only
// what's on disk.
import error
import net
import server/listener
import server/rules
import server/store
import ./access { Caller, Tokens }
import ./commands
import ./plan { Plan }
import ./protocol { InstrumentRequest, LabRequest }
import ./queries
import ./rejection { Rejection }
import ./state { database }
import ./units { Name }

const max_line_size = 1_024

pub const options: listener.Options = listener.Options {
  request_read_timeout: 30s,
  shutdown_timeout: 4s,
  files_per_connection: 0,
}

pub fn handle_connection(edit connection: listener.Connection, plan: Plan, tokens: Tokens) {
  caller = log_in(edit connection, tokens) else return connection.send("ERR denied\n")
  connection.send("OK\n")
  connection.idle_timeout = 1h  // An instrument is silent while it measures.
  loop {
    connection.mark_idle()  // A shutdown doesn't wait for a connection that is between requests.
    line = connection.read_line(max_line_size)
    reply = respond(plan, caller, line) catch e {
      match e {
        // The client may be speaking another protocol, so its later lines mustn't run as commands.
        Rejection(:unknown) => return connection.send("ERR unknown\n")
        Rejection(reason) => "ERR {reason.name}"
        error.Error(failure) => {
          Log.line("the store failed: {failure}")
          return connection.send("ERR down\n")
        }
      }
    }

    connection.send("{reply}\n")
  }
}

fn log_in(edit connection: listener.Connection, tokens: Tokens) -> Caller? {
  connection.mark_idle()
  token = try protocol.parse_login(connection.read_line(max_line_size))
  tokens.identify(connection.socket, token)
}

fn respond(plan: Plan, caller: Caller, line: [u8]) -> Text {
  match (caller, protocol.parse(line)) {
    (:lab, :lab(request)) => respond_to_lab(request)
    (:instrument(name), :instrument(request)) => respond_to_instrument(plan, name, request)
    (:lab, :instrument(_)) | (:instrument(_), :lab(_)) => fail Rejection.forbidden
  }
}

fn respond_to_lab(request: LabRequest) -> Text {
  match request {
    :submit(name, mass, portion) => {
      database.change(
        rules.no_caller(),
        (state, _) => commands.submit(edit state, name, mass, portion),
      )
      "OK"
    }
    :query(query) => store.read_state(database.state(), state => queries.run(state, query))
  }
}

fn respond_to_instrument(plan: Plan, name: Name, request: InstrumentRequest) -> Text {
  match request {
    :next => {
      job = database.change(
        rules.no_caller(),
        (state, tx) => commands.next_job(edit state, plan, name, tx.now),
      )
      if job is some(number) { "OK job {number}" } else { "OK idle" }
    }
    :answer(job, reading) => {
      status = database.change(
        rules.no_caller(),
        (state, tx) => commands.record(edit state, plan, (name, job), reading, tx.now),
      )
      "OK {status.describe()}"
    }
    :ack(job) => {
      status = store.read_state(database.state(), state => state.job((name, job)).status)
      "OK {status.describe()}"
    }
  }
}

pub fn send_goodbye(socket: net.Conn, reason: listener.EndReason) {
  match reason {
    :full => _ = Net.write(socket, "ERR down\n")
    :too_long => _ = Net.write(socket, "ERR unknown\n")
    :draining | :idle | :stopped(_) | :closed | :aborted => {}
  }
}
