// Submitting a sample, and the requests that are rejected.
import tasks
import server/scenarios { write_bytes }
import ./helpers { cut_power_and_restart, log_in, send, with_server }

with scenarios

test "a submitted sample survives a power failure" {
  with_server(() => {
    expect send("lab", "SUBMIT S-1 30 2.5") == "OK"
    cut_power_and_restart()
    expect send("lab", "SAMPLE S-1") == "OK waiting 30.000"
  })
}

test "when two clients submit the same name at once, only one succeeds" {
  with_server(() => {
    for i in 0..2 { log_in("lab-{i}", "lab") }
    replies = simulate(only: [], () => tasks.map_index(2, i => send("lab-{i}", "SUBMIT S-1 10 1")))
    expect replies.sorted() == ["ERR exists", "OK"]
  })
}

test "whatever fails, a sample that got OK is kept" {
  set_time_limit(120s)
  with_server(() => {
    reply = simulate(() => send("lab", "SUBMIT A 30 10"))
    cut_power_and_restart()
    second_reply = send("lab", "SUBMIT A 30 10")
    expect second_reply == "ERR exists" or (second_reply == "OK" and reply != "OK")
    expect send("lab", "SAMPLE A") == "OK waiting 30.000"
  })
}

test "a rejected request is told why, and changes nothing" {
  with_server(() => {
    expect send("lab", "SUBMIT S-1 10 10") == "OK"
    for (request, rejection) in [
      ("SUBMIT S-1 20 10", "exists"),
      ("SUBMIT S-2 9.999 10", "insufficient"),
      ("SUBMIT S-2 10", "bad"),
      ("SUBMIT S-2 10 0", "bad"),
      ("SUBMIT S-2 -1 1", "bad"),
      ("SUBMIT S-2 1000000.001 1", "bad"),
      ("SUBMIT S-2 10 0.0015", "bad"),
      ("SUBMIT S/2 10 1", "bad"),
      ("SAMPLE S-2", "missing"),
    ] {
      expect send("lab", request) == "ERR {rejection}"
    }

    expect send("lab", "SAMPLE S-1") == "OK waiting 10.000"
  })
}

test "a line that isn't a command closes the connection, and the lines after it aren't run" {
  with_server(() => {
    for line in ["EHLO", "x".repeat(2_000)] {
      log_in("confused-{line.size}", "lab")
      reply = write_bytes("confused-{line.size}", "{line}\nSUBMIT S-1 10 1\n", 1s)
      expect reply.bytes() == "ERR unknown\n"
      expect reply.is_closed()
    }

    expect send("lab", "SAMPLE S-1") == "ERR missing"
  })
}

test "a line may have tabs, extra spaces and a carriage return, but its command is in capitals" {
  with_server(() => {
    expect send("terminal", "LOGIN token-that-belongs-to-lab\r") == "OK"
    expect send("terminal", "  SUBMIT\tA  30 10 \r") == "OK"
    expect send("terminal", "SAMPLE A\r") == "OK waiting 30.000"

    reply = write_bytes("terminal", "sample A\n", 1s)
    expect reply.bytes() == "ERR unknown\n"
    expect reply.is_closed()
  })
}

test "a name is case-sensitive and up to 64 letters long, and a mass may have an exponent" {
  with_server(() => {
    expect send("lab", "SUBMIT a 20 10") == "OK"
    expect send("lab", "SUBMIT A 1e3 0.001") == "OK"
    expect send("lab", "SAMPLE a") == "OK waiting 20.000"
    expect send("lab", "SAMPLE A") == "OK waiting 1000.000"
    expect send("lab", "SUBMIT {"x".repeat(64)} 10 10") == "OK"
    expect send("lab", "SUBMIT {"x".repeat(65)} 10 10") == "ERR bad"
    expect send("lab", "JOBS nobody 0") == "OK 0"
    expect send("lab", "STOP ICP") == "ERR missing"
  })
}

test "each kind of client has its own commands" {
  with_server(() => {
    expect send("lab", "NEXT") == "ERR forbidden"
    for request in [
      "SUBMIT S-1 10 1",
      "RUSH S-1",
      "SAMPLE S-1",
      "BENCH",
      "RESULTS 0",
      "FOLLOW 0",
      "FLAGGED",
      "HISTORY S-1 0",
      "JOBS icp 0",
      "INSTRUMENTS",
      "SERVICE icp 0",
      "STOP xrf",
      "PARK xrf",
      "RESUME icp",
      "RESUME icp recalibrated",
    ] {
      expect send("icp", request) == "ERR forbidden"
    }
  })
}
