// STOP, PARK and RESUME, and the listings of instruments and their events.
import tasks
import server/scenarios { close, move_clock, power_loss, start, wait }
import ./helpers {
  PlanFile, cut_power_and_restart, fail_blank, list_events, list_untimed, log_in, pass_round,
  reach_last_control, reach_ore, reach_second_sample, restart_with, send, stages, standing,
  steps_of_a_stretch, submit, take_steps, time_to_first_event, with_server,
}

with scenarios

// Restarts the server with no token for xrf.
fn retire_xrf() {
  power_loss()
  start(["INSTRUMENT_TOKENS=icp:token-that-belongs-to-icp"])
  close("lab")
  log_in("lab", "lab")
}

test "STOP takes back an instrument's open job and its provisional ore" {
  with_server(() => {
    reach_second_sample()
    for _ in 0..2 { expect send("lab", "STOP icp") == "OK stopped" }
    expect send("icp", "ACK 3") == "OK doubted"
    expect send("icp", "ACK 4") == "OK expired"
    expect send("icp", "READING 4 0.5") == "ERR closed"
    expect send("icp", "READING 3 0.62") == "OK doubted"
    expect stages() == "OK waiting 20.000, OK flagged 0.000"
    expect send("lab", "BENCH") == "OK 0"
    expect standing("icp") == "stopped 0"
    expect list_events("icp") == ["icp 1 stop 4"]
  })
}

test "a stopped instrument gets nothing until it's resumed, and then a whole new round" {
  steps = each(0..=steps_of_a_stretch.size)
  with_server(() => {
    submit("A", 30)
    take_steps(steps)
    expect send("lab", "STOP icp") == "OK stopped"
    submit("B", 30)
    cut_power_and_restart()
    expect send("icp", "NEXT") == "OK stopped"

    expect send("lab", "RESUME icp") == "OK running"
    expect send("lab", "RESUME icp") == "ERR running"
    reach_ore("icp", job: steps.ceil_div(2) + 3)
  })
}

test "a STOP that races the last control comes wholly before or after the release" {
  with_server(() => {
    reach_last_control()
    replies = simulate(
      only: [],
      () => tasks.all(() => send("icp", "READING 6 1"), () => send("lab", "STOP icp")),
    )
    if replies.0 == "OK passed" {
      expect stages() == "OK released 10.000, OK released 0.000"
    } else {
      expect replies.0 == "ERR closed"
      expect stages() == "OK waiting 10.000, OK flagged 0.000"
    }

    expect replies.1 == "OK stopped"
    expect send("icp", "NEXT") == "OK stopped"
  })
}

test "whatever fails, a STOP takes back all of the work with one event, or does nothing" {
  set_time_limit(120s)
  with_server(() => {
    reach_second_sample()
    reply = simulate(() => send("lab", "STOP icp"))
    cut_power_and_restart()
    if list_events("icp").is_empty() {
      expect reply != "OK stopped"
      expect stages() == "OK measuring 20.000, OK measuring 0.000"
    } else {
      expect stages() == "OK waiting 20.000, OK flagged 0.000"
    }

    expect send("lab", "STOP icp") == "OK stopped"
    expect list_events("icp") == ["icp 1 stop 4"]
  })
}

test "a parking instrument settles its ore, takes no more, and stops with the release" {
  with_server(() => {
    reach_second_sample()
    submit("C", 30)
    for _ in 0..2 { expect send("lab", "PARK icp") == "OK parking" }
    expect send("lab", "RESUME icp") == "ERR running"

    cut_power_and_restart()
    expect standing("icp") == "parking 0"
    expect send("icp", "READING 4 0.5") == "OK provisional"
    pass_round("icp")
    expect standing("icp") == "stopped 0"
    expect stages() == "OK released 20.000, OK released 0.000"
    expect send("lab", "SAMPLE C") == "OK waiting 30.000"
    expect send("lab", "PARK icp") == "OK stopped"

    expect send("lab", "RESUME icp") == "OK running"
    reach_ore("icp", job: 9)
    expect send("lab", "BENCH") == "OK 1\nicp 9 ore C"
    expect list_events("icp") == ["icp 1 park 6", "icp 2 resume 6"]
  })
}

test "PARK stops an instrument at the first moment that it has no open job or provisional ore" {
  (steps, steps_at_stop) = each((0, 0), (1, 2), (2, 2), (3, 4), (4, 4), (5, 10), (8, 10), (10, 10))
  with_server(() => {
    submit("A", 30)
    take_steps(steps)
    expect send("lab", "PARK icp")
      == if steps == steps_at_stop { "OK stopped" } else { "OK parking" }
    for request in steps_of_a_stretch[steps..steps_at_stop] {
      expect standing("icp") == "parking 0"
      expect send("icp", request).starts_with("OK")
    }

    expect list_events("icp") == ["icp 1 park {steps_at_stop / 2}"]
    expect send("icp", "NEXT") == "OK stopped"
  })
}

test "a failure or a timeout ends parking, and is put down to strikes if it's the last allowed" {
  (limit, event) = each((1, "strikes"), (2, "park"))
  answers = each(true, false)
  with_server(() => {
    restart_with(PlanFile { timeout_minutes: "1", max_strikes: "{limit}" })
    submit("A", 30)
    pass_round("xrf")
    reach_ore("icp", job: 3)
    expect send("lab", "PARK icp") == "OK parking"
    if answers {
      expect send("icp", "READING 3 0.62") == "OK provisional"
      fail_blank()
    } else {
      wait(70s)
    }

    expect send("lab", "INSTRUMENTS") == "OK 2\nicp stopped 1\nxrf running 0"
    expect list_events("icp") == ["icp 1 {event} {if answers { 4 } else { 3 }}"]
    expect send("lab", "SAMPLE A") == "OK waiting 20.000"
  })
}

test "STOP doesn't wait for a parking instrument" {
  with_server(() => {
    reach_second_sample()
    expect send("lab", "PARK icp") == "OK parking"
    expect send("lab", "STOP icp") == "OK stopped"
    expect list_events("icp") == ["icp 1 stop 4"]
    expect stages() == "OK waiting 20.000, OK flagged 0.000"
  })
}

test "PARK gives a silent instrument no more time" {
  setback = each(0s, 24h)
  with_server(() => {
    reach_second_sample()
    move_clock(-setback)
    wait(29m)
    expect send("lab", "PARK icp") == "OK parking"
    wait(70s)
    expect standing("icp") == "stopped 1"
  })
}

test "a PARK that races NEXT either waits for that ore or keeps it in the queue" {
  with_server(() => {
    submit("A", 30)
    pass_round("icp")
    replies =
      simulate(only: [], () => tasks.all(() => send("icp", "NEXT"), () => send("lab", "PARK icp")))
    if replies.0 == "OK job 3" {
      expect replies.1 == "OK parking"
    } else {
      expect replies == ("OK stopped", "OK stopped")
      expect send("lab", "SAMPLE A") == "OK waiting 30.000"
    }
  })
}

test "an order or a SERVICE needs a known instrument, and no other words" {
  with_server(() => {
    for (request, rejection) in [
      ("STOP nobody", "missing"),
      ("STOP lab", "missing"),
      ("PARK nobody", "missing"),
      ("PARK", "bad"),
      ("RESUME nobody", "missing"),
      ("RESUME icp", "running"),
      ("RESUME icp recalibrated", "running"),
      ("RESUME icp now", "bad"),
      ("RESUME icp recalibrated now", "bad"),
      ("STOP", "bad"),
      ("STOP icp xrf", "bad"),
      ("STOP a/b", "bad"),
      ("SERVICE nobody 0", "missing"),
      ("SERVICE icp", "bad"),
      ("SERVICE icp -1", "bad"),
      ("INSTRUMENTS icp", "bad"),
    ] {
      expect send("lab", request) == "ERR {rejection}"
    }

    expect list_events("icp") == []
  })
}

test "an instrument without a token is known only if it has had a job or an event" {
  with_server(() => {
    past = each("idle", "job", "event")
    if past == "job" { submit("A", 30) }
    if past == "event" { expect send("lab", "STOP xrf") == "OK stopped" }
    expect send("xrf", "NEXT") == match past {
      "job" => "OK job 1"
      "event" => "OK stopped"
      else => "OK idle"
    }

    retire_xrf()
    expect send("lab", "INSTRUMENTS") == match past {
      "job" => "OK 2\nicp running 0\nxrf running 0"
      "event" => "OK 2\nicp running 0\nxrf stopped 0"
      else => "OK 1\nicp running 0"
    }

    if past == "idle" {
      for request in ["STOP xrf", "SERVICE xrf 0"] { expect send("lab", request) == "ERR missing" }
    } else {
      expect send("lab", "STOP xrf") == "OK stopped"
      expect list_events("xrf") == ["xrf 1 stop {if past == "job" { 1 } else { 0 }}"]
    }
  })
}

test "each instrument's events are numbered from 1, and timed as its jobs are" {
  with_server(() => {
    submit("A", 30)
    expect send("icp", "NEXT") == "OK job 1"
    for order in ["STOP icp", "STOP xrf", "RESUME icp"] { _ = send("lab", order) }

    cut_power_and_restart()
    expect list_events("icp") == ["icp 1 stop 1", "icp 2 resume 1"]
    expect list_events("xrf") == ["xrf 1 stop 0"]
    expect list_untimed("SERVICE icp 1") == ["icp 2 resume 1"]
    expect list_untimed("SERVICE icp 2") == []
    expect 0s <= time_to_first_event("icp") < 1m
  })
}

test "INSTRUMENTS lists each instrument once, in order of name" {
  with_server(() => {
    expect send("lab", "STOP icp") == "OK stopped"
    power_loss()
    start(["INSTRUMENT_TOKENS=xrf:token-1,aas:token-2,xrf:token-3,Z:token-4"])
    log_in("lab-again", "lab")
    expect send("lab-again", "INSTRUMENTS")
      == "OK 4\nZ running 0\naas running 0\nicp stopped 0\nxrf running 0"
  })
}

test "INSTRUMENTS isn't cut off at 100" {
  with_server(() => {
    power_loss()
    start(["INSTRUMENT_TOKENS=" + List.filled_by(101, n => "icp-{n}:token-{n}").join(",")])
    log_in("lab-again", "lab")
    expect send("lab-again", "INSTRUMENTS").lines().size == 1 + 101
  })
}
