// Reading the results, by RESULTS and FOLLOW.
import tasks
import server/scenarios { checkpoint, send_sigterm, wait, write_bytes }
import ./helpers {
  cut_power_and_restart, log_in, measure, pass_round, reach_closing_standard, read_until_closed,
  send, submit, with_server,
}

with scenarios

fn receive(connection: Str) -> Text { write_bytes(connection, "", 1s).bytes().utf8_lossy() }

// Has icp release this many results, and returns the lines that the feed should have.
fn release_results(count: Size) -> List<Text> {
  for number in 1..=count { submit("S-{number}", 10) }
  var lines = List<Text>(), job = 0
  for number in 1..=count {
    if number % 20 == 1 {
      pass_round("icp")
      job += 2
    }

    expect measure("icp", "0.5") == "provisional"
    job += 1
    lines.push("{number} S-{number} 0.5000 icp {job}")
  }

  if count > 0 { pass_round("icp") }
  lines
}

fn as_lines(lines: [Text]) -> Text { lines.map(line => "{line}\n").join("") }

// Signs in as the lab and sends this input in one write, closes the sending side, and returns all
// that arrives until the server closes the connection.
fn pipe_as_lab(input: Str) -> Text {
  :ok(socket) = Net.connect("127.0.0.1", scenarios.port) else panic("it's listening")
  expect Net.write(socket, "LOGIN token-that-belongs-to-lab\n{input}") is :sent
  Net.shutdown(socket)
  read_until_closed(socket)
}

test "a follower gets the results that it missed, and then each one as it's released" {
  with_server(() => {
    for name in ["A", "B"] { submit(name, 10) }
    pass_round("icp")
    for reading in ["0.1", "0.2"] { expect measure("icp", reading) == "provisional" }
    pass_round("icp")

    log_in("feed", "lab")
    expect send("feed", "FOLLOW 1") == "OK\n2 B 0.2000 icp 4"
    submit("C", 10)
    expect measure("icp", "0.3") == "provisional"
    expect receive("feed") == ""
    pass_round("icp")
    expect receive("feed") == "3 C 0.3000 icp 7\n"

    wait(3h)
    expect send("feed", "") == "END"
    expect send("feed", "SAMPLE C") == "OK released 0.000"
  })
}

test "a shutdown doesn't wait for a follower" {
  with_server(() => {
    expect send("lab", "FOLLOW 0") == "OK"
    since = checkpoint()
    send_sigterm()
    expect since.exit_codes() == [0]
    expect checkpoint().at - since.at < 1_000
  })
}

test "a client that asks after a result which isn't there is told so, and may ask again" {
  with_server(() => {
    log_in("feed", "lab")
    for request in ["RESULTS 1", "FOLLOW 240"] { expect send("feed", request) == "ERR missing" }
    for request in ["RESULTS 0", "JOBS icp 9999"] { expect send("feed", request) == "OK 0" }

    reach_closing_standard()
    expect measure("icp", "1") == "passed"
    for request in ["RESULTS 2", "FOLLOW 2"] { expect send("feed", request) == "ERR missing" }
    for request in ["RESULTS 1", "HISTORY A 9999", "SERVICE icp 9999"] {
      expect send("feed", request) == "OK 0"
    }

    expect send("feed", "FOLLOW 1") == "OK"
    submit("B", 10)
    expect measure("icp", "0.3") == "provisional"
    pass_round("icp")
    expect receive("feed") == "2 B 0.3000 icp 6\n"
  })
}

test "RESULTS and FOLLOW take exactly the numbers from which no later result would be missed" {
  count = each(0, 1, 2, 21, 100)
  with_server(() => {
    feed = release_results(count)
    cut_power_and_restart()
    for after in List.filled_by(count + 3, number => number) + [1 << 56] {
      listed = send("lab", "RESULTS {after}")
      if after > count {
        expect listed == "ERR missing"
        expect send("lab", "FOLLOW {after}") == "ERR missing"
      } else {
        expect "{listed}\n" == "OK {count - after}\n{as_lines(feed[after..])}"
        expect send("lab", "FOLLOW {after}\n") == "OK\n{as_lines(feed[after..])}END"
      }
    }
  })
}

test "a FOLLOW that's ended at once still sends all 250 results" {
  with_server(() => {
    feed = release_results(250)
    expect pipe_as_lab("FOLLOW 0\n") == "OK\nOK\n{as_lines(feed)}"
    expect send("lab", "FOLLOW 20\n\nRESULTS 250") == "OK\n{as_lines(feed[20..])}END\nOK 0"
  })
}

test "however the client ends a FOLLOW, and however far behind it is, it's brought up to date first" {
  with_server(() => {
    feed = release_results(301)
    for (ending, last_replies) in [
      ("", ""),
      ("half a line", ""),
      ("\n", "END\n"),
      ("STOP icp\nRESULTS 301\n", "END\nOK 0\n"),
      ("x".repeat(2_000), "ERR unknown\n"),
    ] {
      for after in [0, 1, 2, 100, 101, 102, 200, 201, 202, 300, 301] {
        expect pipe_as_lab("FOLLOW {after}\n{ending}")
          == "OK\nOK\n{as_lines(feed[after..])}{last_replies}"
      }
    }
  })
}

test "a piped FOLLOW that races a release gets the earlier results, and the new one once at most" {
  set_time_limit(120s)
  with_server(() => {
    earlier = "OK\nOK\n{as_lines(release_results(101))}"
    submit("A", 10)
    expect measure("icp", "0.62") == "provisional"
    expect measure("icp", "0") == "passed"
    expect send("icp", "NEXT") == "OK job 118"
    (received, verdict) = simulate(
      only: [],
      () => tasks.all(() => pipe_as_lab("FOLLOW 0\n"), () => send("icp", "READING 118 1")),
    )
    expect verdict == "OK passed"
    expect received == earlier or received == "{earlier}102 A 0.6200 icp 116\n"
  })
}
