// These tests run the real main on a simulated network, disk and clock.
import tasks
import server/scenarios { power_loss, start, write_bytes }

with scenarios

fn with_server(scenario: fn()) {
  scenarios.run(main, settings: ["--listen", "127.0.0.1:8090", "--data", "data"], scenario)
}

// Sends a request on the named connection, which stays open. Returns the reply, which is empty if
// there wasn't one.
fn send(connection: Str, request: Str) -> Text {
  write_bytes(connection, "{request}\n", 10s).bytes().utf8_lossy().trim_end()
}

test "a submitted sample survives a power failure" {
  with_server(() => {
    expect send("before", "SUBMIT S-1 30 2.5") == "OK"
    power_loss()
    start([])
    expect send("after", "SAMPLE S-1") == "OK waiting 30.000"
  })
}

test "a rejected request is told why, and changes nothing" {
  with_server(() => {
    expect send("lab", "SUBMIT S-1 10 10") == "OK"
    for (request, rejection) in [
      ("SUBMIT S-1 20 10", "exists"),
      ("SUBMIT S-2 9.999 10", "insufficient"),
      ("SUBMIT S-2 10", "bad"),
      ("SUBMIT S-2 10 0", "bad"),
      ("SUBMIT S-2 -1 1", "bad"),
      ("SUBMIT S-2 1000000.001 1", "bad"),
      ("SUBMIT S-2 10 0.0015", "bad"),
      ("SUBMIT S/2 10 1", "bad"),
      ("SAMPLE S-2", "missing"),
    ] {
      expect send("lab", request) == "ERR {rejection}"
    }

    expect send("lab", "SAMPLE S-1") == "OK waiting 10.000"
  })
}

test "a line that isn't a command closes the connection, and the lines after it aren't run" {
  with_server(() => {
    for line in ["EHLO", "x".repeat(2_000)] {
      reply = write_bytes("stranger-{line.size}", "{line}\nSUBMIT S-1 10 1\n", 1s)
      expect reply.bytes() == "ERR unknown\n"
      expect reply.is_closed()
    }

    expect send("lab", "SAMPLE S-1") == "ERR missing"
  })
}

test "when two clients submit the same name at once, only one succeeds" {
  with_server(() => {
    replies = simulate(only: [], () => tasks.map_index(2, i => send("lab-{i}", "SUBMIT S-1 10 1")))
    expect replies.sorted() == ["ERR exists", "OK"]
  })
}
