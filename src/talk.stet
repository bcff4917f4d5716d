// Handles one connection. A write gets its reply only once it's on disk, and a read sees only
// what's on disk.
import error
import net
import server/listener
import server/store
import ./access { Caller, Tokens }
import ./plan { Plan }
import ./protocol { InstrumentRequest, LabRequest, Order }
import ./queries
import ./rejection { Rejection }
import ./sessions { Session, Sessions }
import ./state { database, save_change }
import ./units { Name }
import ./commands/measuring
import ./commands/queue
import ./commands/service

const max_line_size = 1_024

pub const options: listener.Options = listener.Options {
  request_read_timeout: 30s,
  shutdown_timeout: 4s,
  files_per_connection: 0,
}

pub fn handle_connection(edit connection: listener.Connection, plan: Plan, tokens: Tokens) {
  caller = log_in(edit connection, tokens) else return connection.send("ERR denied\n")

  // This holds one of the instrument's places until the function ends.
  _session: Session? = match caller {
    :instrument(name) => Sessions.begin(name) else return connection.send("ERR down\n")
    :lab => none
  }

  connection.send("OK\n")
  connection.idle_timeout = 1h  // An instrument is silent while it measures.
  loop {
    connection.mark_idle()  // A shutdown doesn't wait for a connection that is between requests.
    line = connection.read_line(max_line_size)
    respond(edit connection, plan, tokens, caller, line) catch e {
      match e {
        // The client may be speaking another protocol, so its later lines mustn't run as commands.
        Rejection(:unknown) => return connection.send("ERR unknown\n")
        Rejection(reason) => connection.send("ERR {reason.name}\n")
        error.Error(failure) => {
          Log.line("the store failed: {failure}")
          return connection.send("ERR down\n")
        }
        listener.EndReason(reason) => fail reason
      }
    }
  }
}

fn log_in(edit connection: listener.Connection, tokens: Tokens) -> Caller? {
  connection.mark_idle()
  token = try protocol.try_parse_login(connection.read_line(max_line_size))
  tokens.identify(connection.socket, token)
}

fn respond(
  edit connection: listener.Connection,
  plan: Plan,
  tokens: Tokens,
  caller: Caller,
  line: [u8],
) {
  reply = match (caller, protocol.parse(line)) {
    (:lab, :lab(request)) => respond_to_lab(edit connection, plan, tokens, request)
    (:instrument(name), :instrument(request)) => respond_to_instrument(plan, name, request)
    (:lab, :instrument(_)) | (:instrument(_), :lab(_)) => fail Rejection.forbidden
  }

  connection.send("{reply}\n")
}

fn respond_to_lab(
  edit connection: listener.Connection,
  plan: Plan,
  tokens: Tokens,
  request: LabRequest,
) -> Text {
  match request {
    :submit(name, mass, portion) => {
      save_change((state, _) => queue.submit(edit state, name, mass, portion))
      "OK"
    }
    :rush(name) => {
      save_change((state, _) => queue.rush(edit state, name))
      "OK"
    }
    :query(query) => store.read_state(
      database.state(),
      state => queries.run(state, tokens.instrument_names, query),
    )
    :follow(after) => follow_results(edit connection, after)
    :order(name, order) => give_order(plan, tokens, name, order)
  }
}

fn give_order(plan: Plan, tokens: Tokens, name: Name, order: Order) -> Text {
  mode = save_change((state, now) => {
    state.check_known(name, tokens.instrument_names)
    match order {
      :stop => service.stop(edit state, plan, name, now)
      :park => service.park(edit state, plan, name, now)
      :resume(is_recalibrated) => service.resume(edit state, plan, name, is_recalibrated, now)
    }

    state.instrument(name).mode
  })

  "OK {mode.name}"
}

// Runs a FOLLOW, and returns its last line. It sends all the results after this one that are
// already released, whatever the client does. Then it sends each as it's released, until the client
// sends a line. They're read from the store, so a slow client holds up nobody and misses nothing.
fn follow_results(edit connection: listener.Connection, after: Int) -> Text {
  store.read_state(database.state(), state => queries.check_feed_position(state, after))
  connection.send("OK\n")

  // A follower may be silent for as long as it likes.
  usual_timeout = replace(edit connection.idle_timeout, forever)
  already_released = database.state().results.size()
  var last_sent = after
  loop {
    lines = store.read_state(database.state(), state => queries.results_after(state, last_sent))
    for line in lines { connection.send("{line}\n") }
    last_sent += lines.size
    connection.mark_idle()

    // A read would end the feed if the client has already sent a line or closed its sending side.
    if last_sent < already_released { continue }

    news = database.watch(state => state.results.has(last_sent + 1))
    if connection.read_line_or(max_line_size, news.key, () => news.is_due()) is not none { break }
  }

  connection.idle_timeout = usual_timeout
  "END"
}

fn respond_to_instrument(plan: Plan, name: Name, request: InstrumentRequest) -> Text {
  match request {
    :next => {
      assignment = save_change((state, now) => measuring.next_job(edit state, plan, name, now))
      match assignment {
        :job(number) => "OK job {number}"
        :idle => "OK idle"
        :stopped => "OK stopped"
      }
    }
    :answer(job, reading) => {
      status =
        save_change((state, now) => measuring.record(edit state, plan, (name, job), reading, now))
      "OK {status.describe()}"
    }
    :ack(job) => {
      status = store.read_state(database.state(), state => state.job((name, job)).status)
      "OK {status.describe()}"
    }
  }
}

pub fn send_goodbye(socket: net.Conn, reason: listener.EndReason) {
  match reason {
    :full => _ = Net.write(socket, "ERR down\n")
    :too_long => _ = Net.write(socket, "ERR unknown\n")
    :draining | :idle | :stopped(_) | :closed | :aborted => {}
  }
}
