// Rounds of controls, and the stretches of ore that they release or send back.
import tasks
import server/scenarios
import ./helpers {
  cut_power_and_restart, fail_blank, list_untimed, measure, pass_round, reach_last_control,
  reconnect_everyone, send, stages, submit, with_server,
}

with scenarios

test "an instrument begins with a blank, which only the lab can tell, and keeps that job" {
  with_server(() => {
    expect send("icp", "NEXT") == "OK idle"
    expect send("lab", "SUBMIT S-1 10 1") == "OK"
    expect send("icp", "NEXT") == "OK job 1"
    cut_power_and_restart()
    expect send("icp", "NEXT") == "OK job 1"
    expect send("lab", "BENCH") == "OK 1\nicp 1 blank -"
    expect send("lab", "SAMPLE S-1") == "OK waiting 10.000"
  })
}

test "a reading is provisional until the whole of the next round has passed" {
  with_server(() => {
    submit("A", 30)
    pass_round("icp")
    expect measure("icp", "0.62") == "provisional"
    expect measure("icp", "0") == "passed"
    expect send("icp", "ACK 3") == "OK provisional"
    expect send("lab", "RESULTS 0") == "OK 0"

    cut_power_and_restart()
    expect measure("icp", "1.01") == "passed"
    expect send("icp", "ACK 3") == "OK released"
    expect send("lab", "RESULTS 0") == "OK 1\n1 A 0.6200 icp 3"
    expect send("lab", "SAMPLE A") == "OK released 20.000"
    expect send("icp", "NEXT") == "OK idle"
  })
}

test "a failed control requeues its stretch ahead of newer ore, and flags what's too small" {
  is_blank_bad = each(true, false)
  with_server(() => {
    submit("A", 19)
    submit("B", 20)
    pass_round("icp")
    for _ in 0..2 { expect measure("icp", "0.5") == "provisional" }
    expect send("icp", "NEXT") == "OK job 5"
    submit("A2", 20)
    if is_blank_bad {
      expect measure("icp", "0.2") == "failed blank"
    } else {
      expect measure("icp", "0") == "passed"
      expect measure("icp", "1.2") == "failed sudden"
    }

    expect send("icp", "ACK 3") == "OK doubted"
    expect send("lab", "SAMPLE A") == "OK flagged 9.000"
    expect send("lab", "SAMPLE B") == "OK waiting 10.000"

    pass_round("xrf")
    expect measure("xrf", "0.4") == "provisional"
    expect measure("xrf", "0.3") == "provisional"
    pass_round("xrf")
    expect send("lab", "RESULTS 0") == "OK 2\n1 B 0.4000 xrf 3\n2 A2 0.3000 xrf 4"
  })
}

test "the lab can see every reading, including those that were doubted" {
  with_server(() => {
    submit("A", 20)
    submit("B", 10)
    pass_round("xrf")
    for reading in ["0.7", "0.8"] { expect measure("xrf", reading) == "provisional" }
    expect measure("xrf", "0.2") == "failed blank"
    pass_round("icp")
    expect measure("icp", "0.5") == "provisional"
    pass_round("icp")

    cut_power_and_restart()
    expect list_untimed("HISTORY A 0")
      == ["xrf 3 ore A 0.7000 doubted", "icp 3 ore A 0.5000 released"]
    expect list_untimed("HISTORY A 1") == ["icp 3 ore A 0.5000 released"]
    expect send("lab", "HISTORY C 0") == "ERR missing"
    expect list_untimed("JOBS icp 4") == ["icp 5 standard mid 1.0000 passed"]
    expect list_untimed("JOBS xrf 3")
      == ["xrf 4 ore B 0.8000 doubted", "xrf 5 blank - 0.2000 failed blank"]
    expect send("lab", "FLAGGED") == "OK 1\nB 0.000"
    expect send("lab", "FLAGGED B") == "OK 0"
  })
}

test "flagged samples are listed in byte order, from after any name, and their names stay taken" {
  with_server(() => {
    for name in ["a", "S9", "S10"] { submit(name, 10) }
    pass_round("icp")
    for _ in 0..3 { expect measure("icp", "0.62") == "provisional" }
    fail_blank()

    expect send("lab", "FLAGGED") == "OK 3\nS10 0.000\nS9 0.000\na 0.000"
    expect send("lab", "FLAGGED S5") == "OK 2\nS9 0.000\na 0.000"
    expect send("lab", "SUBMIT S9 30 10") == "ERR exists"
  })
}

test "two instruments that ask at once don't get the same sample" {
  with_server(() => {
    submit("A", 100)
    for instrument in ["icp", "xrf"] { pass_round(instrument) }
    replies = simulate(only: [], () => tasks.map(["icp", "xrf"], name => send(name, "NEXT")))
    expect replies.sorted() == ["OK idle", "OK job 3"]
    expect send("lab", "SAMPLE A") == "OK measuring 90.000"
  })
}

test "whatever fails, asking again for a job uses only one portion" {
  set_time_limit(120s)
  with_server(() => {
    submit("A", 30)
    pass_round("icp")
    _ = simulate(() => send("icp", "NEXT"))
    reconnect_everyone()
    expect send("icp", "NEXT") == "OK job 3"
    expect send("lab", "SAMPLE A") == "OK measuring 20.000"
  })
}

test "whatever fails, a provisional reading that got OK is kept, and released once" {
  set_time_limit(120s)
  with_server(() => {
    submit("A", 30)
    pass_round("icp")
    expect send("icp", "NEXT") == "OK job 3"
    reply = simulate(() => send("icp", "READING 3 0.5"))
    cut_power_and_restart()
    status = send("icp", "ACK 3")
    expect status == "OK provisional" or (status == "OK open" and reply != "OK provisional")

    expect send("icp", "READING 3 0.5") == "OK provisional"
    pass_round("icp")
    expect send("lab", "RESULTS 0") == "OK 1\n1 A 0.5000 icp 3"
  })
}

test "whatever fails, a stretch is released whole or not at all, and only once" {
  set_time_limit(120s)
  with_server(() => {
    reach_last_control()
    reply = simulate(() => send("icp", "READING 6 1"))
    reconnect_everyone()

    released = "OK 2\n1 A 0.1000 icp 3\n2 B 0.2000 icp 4"
    results = send("lab", "RESULTS 0")
    expect results == released or (results == "OK 0" and reply != "OK passed")

    expect send("icp", "READING 6 1") == "OK passed"
    cut_power_and_restart()
    expect send("lab", "RESULTS 0") == released
  })
}

test "whatever fails, a failed control sends back its whole stretch or isn't recorded" {
  set_time_limit(120s)
  with_server(() => {
    reach_last_control()
    reply = simulate(() => send("icp", "READING 6 2"))
    reconnect_everyone()

    sent_back = "OK waiting 10.000, OK flagged 0.000"
    if send("icp", "ACK 6") == "OK open" {
      expect reply != "OK failed sudden"
      expect stages() == "OK measuring 10.000, OK measuring 0.000"
    } else {
      expect stages() == sent_back
    }

    expect send("icp", "READING 6 2") == "OK failed sudden"
    cut_power_and_restart()
    expect stages() == sent_back
    expect send("lab", "RESULTS 0") == "OK 0"
  })
}
