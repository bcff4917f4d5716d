// What gives an instrument a strike, and when its strikes stop it.
import server/scenarios { move_clock, wait }
import ./helpers {
  PlanFile, cut_power_and_restart, fail_blank, list_events, measure, pass_round,
  reach_closing_blank, reach_ore, reach_second_sample, restart_with, send, spoil, standing,
  steps_of_a_stretch, submit, submit_500_portions, take_steps, time_to_first_event, with_server,
}

with scenarios

test "an instrument is stopped at its fifth strike, and another measures its ore" {
  with_server(() => {
    reach_closing_blank()
    for _ in 4..=7 { fail_blank() }
    expect send("icp", "READING 7 0.2") == "OK failed blank"
    expect send("lab", "INSTRUMENTS") == "OK 2\nicp running 4\nxrf running 0"

    fail_blank()
    expect send("icp", "NEXT") == "OK stopped"
    restart_with(PlanFile { max_strikes: "100" })
    expect send("icp", "READING 8 0.2") == "OK failed blank"
    expect send("icp", "NEXT") == "OK stopped"
    expect standing("icp") == "stopped 5"
    expect list_events("icp") == ["icp 1 strikes 8"]
    expect send("lab", "SAMPLE A") == "OK waiting 20.000"

    reach_ore("xrf", job: 3)
    expect send("lab", "BENCH") == "OK 1\nxrf 3 ore A"
    expect send("lab", "RESUME icp") == "OK running"
    expect standing("icp") == "running 0"
  })
}

test "a release clears an instrument's strikes, but a round that passes doesn't" {
  is_released = each(true, false)
  with_server(() => {
    restart_with(PlanFile { max_strikes: "2" })
    reach_closing_blank()
    fail_blank()
    pass_round("icp")
    expect standing("icp") == "running 1"

    expect measure("icp", "0.62") == "provisional"
    if is_released { pass_round("icp") } else { fail_blank() }
    expect standing("icp") == if is_released { "running 0" } else { "stopped 2" }
  })
}

test "a sample that won't read gives one strike, however often it's spoiled" {
  with_server(() => {
    restart_with(PlanFile { max_strikes: "2" })
    for name in ["A", "B"] { submit_500_portions(name) }
    spoil("icp", job: 3)
    cut_power_and_restart()
    for job in [6, 9] { spoil("icp", job) }
    expect send("lab", "SAMPLE A") == "OK flagged 248.500"
    expect standing("icp") == "running 1"

    spoil("icp", job: 12)
    expect standing("icp") == "stopped 2"
    expect send("lab", "SAMPLE B") == "OK waiting 249.500"

    expect send("lab", "RESUME icp") == "OK running"
    spoil("icp", job: 15)
    expect standing("icp") == "running 1"
  })
}

test "a timeout's strike wasn't given by its sample, so spoiling that sample gives another" {
  with_server(() => {
    submit_500_portions("A")
    reach_ore("icp", job: 3)
    wait(31m)
    expect standing("icp") == "running 1"
    spoil("icp", job: 6)
    expect standing("icp") == "running 2"
  })
}

test "a spoiled job gives no strike to an instrument that has provisional ore" {
  with_server(() => {
    reach_second_sample()
    expect send("icp", "FAULT 4") == "OK spoiled"
    expect standing("icp") == "running 0"
  })
}

test "a lower max_strikes stops nothing until the next strike" {
  with_server(() => {
    submit("A", 30)
    for _ in 0..2 { fail_blank() }
    restart_with(PlanFile { max_strikes: "1" })
    pass_round("icp")
    expect measure("icp", "0.62") == "provisional"
    expect standing("icp") == "running 2"
    fail_blank()
    expect standing("icp") == "stopped 3"
  })
}

test "a timeout gives one strike if it takes work back, and otherwise none" {
  steps = each(1..=steps_of_a_stretch.size)
  with_server(() => {
    restart_with(PlanFile { timeout_minutes: "1" })
    submit("A", 30)
    take_steps(steps)
    wait(3m)
    expect standing("icp") == if steps is 2 | 4 | 10 { "running 0" } else { "running 1" }
  })
}

test "a timeout that's due comes before an order, even if the watchdog hasn't looked" {
  with_server(() => {
    reach_second_sample()
    move_clock(30m)
    expect send("lab", "STOP icp") == "OK stopped"
    expect standing("icp") == "stopped 1"
  })
}

test "a stop by the watchdog is timed by the clock, and not by a deadline that's far off" {
  with_server(() => {
    restart_with(PlanFile { timeout_minutes: "525600" })
    reach_second_sample()
    restart_with(PlanFile { timeout_minutes: "1", max_strikes: "1" })
    wait(70s)
    expect list_events("icp") == ["icp 1 strikes 4"]
    expect 1m <= time_to_first_event("icp") < 5m
  })
}

test "whatever fails, the last strike and its stop are saved together, once" {
  set_time_limit(120s)
  with_server(() => {
    restart_with(PlanFile { max_strikes: "1" })
    reach_closing_blank()
    _ = simulate(() => send("icp", "READING 4 0.2"))
    cut_power_and_restart()
    is_open = send("icp", "ACK 4") == "OK open"
    expect standing("icp") == if is_open { "running 0" } else { "stopped 1" }

    expect send("icp", "READING 4 0.2") == "OK failed blank"
    expect standing("icp") == "stopped 1"
    expect list_events("icp") == ["icp 1 strikes 4"]
  })
}
