// Instruments that go silent, and the watchdog that takes back their work.
import server/scenarios { kill, move_clock, set_disk_fault, start, wait }
import ./helpers {
  PlanFile, list_untimed, measure, pass_round, reach_last_control, reconnect_everyone, restart_with,
  send, stages, standing, steps_of_a_stretch, submit, take_steps, with_server,
}

with scenarios

type Steps = Int where 1 <= it <= 10
type ShortTimeout = Int where 1 <= it <= 4
type Setback = Int where 0 <= it <= 1_000_000  // In minutes.

// Leaves icp with sample A provisional from job 3, and with a deadline that's a minute away.
fn read_ore_with_a_minute_left() {
  restart_with(PlanFile { timeout_minutes: "1" })
  submit("A", 30)
  pass_round("icp")
  expect measure("icp", "0.62") == "provisional"
}

fn expect_ore_timed_out() {
  expect send("icp", "ACK 3") == "OK doubted"
  expect send("lab", "SAMPLE A") == "OK waiting 20.000"
  expect standing("icp") == "running 1"
}

test "a silent instrument's samples go back, and its late reading is refused" {
  with_server(() => {
    submit("A", 20)
    submit("B", 10)
    pass_round("icp")
    expect measure("icp", "0.5") == "provisional"
    expect send("icp", "NEXT") == "OK job 4"

    wait(29m)
    expect send("icp", "NEXT") == "OK job 4"  // Asking again doesn't give it more time.
    expect send("lab", "SAMPLE A") == "OK measuring 10.000"

    wait(70s)
    expect send("lab", "SAMPLE A") == "OK waiting 10.000"
    expect send("lab", "SAMPLE B") == "OK flagged 0.000"
    expect send("icp", "READING 4 0.5") == "ERR closed"
    expect send("icp", "ACK 3") == "OK doubted"
    expect send("icp", "ACK 4") == "OK expired"
    pass_round("icp")
  })
}

test "a control that comes too late releases nothing, even before the watchdog has looked" {
  with_server(() => {
    submit("A", 20)
    pass_round("icp")
    expect measure("icp", "0.5") == "provisional"
    expect measure("icp", "0") == "passed"
    expect send("icp", "NEXT") == "OK job 5"
    move_clock(30m)
    expect send("icp", "READING 5 1") == "ERR closed"
    expect send("lab", "RESULTS 0") == "OK 0"
  })
}

test "an idle instrument's round is good for the timeout, and no longer" {
  (pause, next_material) = each((29m, "ore B"), (30m, "blank -"))
  with_server(() => {
    submit("A", 20)
    pass_round("icp")
    expect measure("icp", "0.5") == "provisional"
    pass_round("icp")
    move_clock(pause)
    submit("B", 20)
    expect send("icp", "NEXT") == "OK job 6"
    expect send("lab", "BENCH") == "OK 1\nicp 6 {next_material}"
  })
}

test "putting the clock back doesn't leave samples on a dead instrument" {
  with_server(() => {
    reach_last_control()
    move_clock(-24h)
    wait(31m)
    expect stages() == "OK waiting 10.000, OK flagged 0.000"
  })
}

test "a shorter timeout frees the samples of an instrument that had already died" {
  with_server(() => {
    restart_with(PlanFile { timeout_minutes: "525600" })
    reach_last_control()
    restart_with(PlanFile { timeout_minutes: "1" })
    wait(2m)
    expect stages() == "OK waiting 10.000, OK flagged 0.000"
  })
}

test "a longer timeout doesn't put off a deadline that's already set" {
  with_server(() => {
    read_ore_with_a_minute_left()
    restart_with(PlanFile { timeout_minutes: "30" })
    expect send("icp", "ACK 3") == "OK provisional"
    wait(70s)
    expect_ore_timed_out()
  })
}

test "the timeout runs while the server is down" {
  with_server(() => {
    read_ore_with_a_minute_left()
    kill()
    wait(70s)
    start([])
    reconnect_everyone()

    expect send("icp", "NEXT") == "OK job 4"
    expect send("lab", "BENCH") == "OK 1\nicp 4 blank -"
    expect_ore_timed_out()
  })
}

test "whatever the date or the earlier plan, an instrument that's silent for the timeout starts over" (
  steps: Steps,
  first: ShortTimeout,
  changed: ShortTimeout?,
  setback: Setback,
) {
  set_time_limit(120s)
  with_server(() => {
    restart_with(PlanFile { timeout_minutes: "{first}" })
    submit("A", 20)
    take_steps(steps)
    jobs = list_untimed("JOBS icp 0")
    if changed is some(minutes) { restart_with(PlanFile { timeout_minutes: "{minutes}" }) }
    move_clock(-1m * setback)

    timeout = 1m * (changed else first)
    too_soon = min(timeout, 1m * first) - 15s
    wait(too_soon)
    expect list_untimed("JOBS icp 0") == jobs

    wait(timeout + 15s - too_soon)
    expect not send("lab", "SAMPLE A").contains("measuring")
    submit("B", 20)
    expect send("icp", "NEXT") == "OK job {jobs.size + 1}"
    expect send("lab", "BENCH") == "OK 1\nicp {jobs.size + 1} blank -"
  })
}

test "an instrument that keeps working never times out, though a silent one beside it does" {
  setback = each(0s, 24h)
  with_server(() => {
    restart_with(PlanFile { timeout_minutes: "1" })
    submit("A", 20)
    expect send("xrf", "NEXT") == "OK job 1"
    for request in steps_of_a_stretch {
      expect send("icp", request).starts_with("OK")
      move_clock(-setback)
      wait(58s)
    }

    expect send("lab", "RESULTS 0") == "OK 1\n1 A 0.5000 icp 3"
    expect send("xrf", "ACK 1") == "OK expired"
  })
}

test "the watchdog spares an instrument whose answer is still being saved" {
  setback = each(0s, 24h)
  with_server(() => {
    submit("A", 20)
    pass_round("icp")
    expect send("icp", "NEXT") == "OK job 3"
    move_clock(-setback)
    wait(30m - 2s)
    set_disk_fault(:slow(15s))
    expect send("icp", "READING 3 0.5") == ""
    wait(5s)
    set_disk_fault(:ok)
    wait(1m)
    expect list_untimed("HISTORY A 0") == ["icp 3 ore A 0.5000 provisional"]
  })
}

test "the watchdog outlasts a full disk" {
  with_server(() => {
    reach_last_control()
    set_disk_fault(:full)
    wait(31m)
    expect stages() == "OK measuring 10.000, OK measuring 0.000"
    set_disk_fault(:ok)
    wait(1m)
    expect stages() == "OK waiting 10.000, OK flagged 0.000"
  })
}
