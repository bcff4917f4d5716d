// Slow drift, and what does and doesn't reset it.
import server/scenarios
import ./helpers {
  cut_power_and_restart, list_events, list_untimed, measure, pass_round, send, submit, with_server,
}

with scenarios

// Has icp pass a blank and read the standard 2.5 deviations high, and returns the verdict.
fn read_high() -> Text {
  expect measure("icp", "0") == "passed"
  measure("icp", "1.025")
}

test "slow drift fails the instrument that has it, until it reads true again" {
  with_server(() => {
    submit("A", 100)
    for instrument in ["icp", "xrf"] {
      expect measure(instrument, "0") == "passed"
      expect measure(instrument, "1.025") == "passed"
    }

    expect measure("icp", "0.5") == "provisional"
    for _ in 0..2 {
      expect measure("icp", "0") == "passed"
      expect measure("icp", "1.025") == "failed drift"
    }

    pass_round("icp")
    expect send("lab", "RESULTS 0") == "OK 0"
  })
}

test "a restart forgets neither a run of drift nor the order of the queue" {
  with_server(() => {
    for name in ["B", "A"] { submit(name, 100) }
    expect measure("icp", "0") == "passed"
    expect measure("icp", "1.025") == "passed"
    expect measure("icp", "101") == "spoiled"

    cut_power_and_restart()
    expect measure("icp", "0") == "passed"
    expect measure("icp", "1.025") == "failed drift"
    pass_round("icp")
    expect send("icp", "NEXT") == "OK job 8"
    expect send("lab", "BENCH") == "OK 1\nicp 8 ore B"
  })
}

test "a plain RESUME keeps an instrument's drift" {
  with_server(() => {
    submit("A", 30)
    expect read_high() == "passed"
    expect send("lab", "PARK icp") == "OK stopped"
    expect send("lab", "RESUME icp") == "OK running"
    expect read_high() == "failed drift"
  })
}

test "after a recalibration, only later readings count toward drift, though JOBS shows them all" {
  is_resumed_again = each(false, true)
  with_server(() => {
    submit("A", 30)
    expect read_high() == "passed"
    expect send("lab", "PARK icp") == "OK stopped"
    expect send("lab", "RESUME icp recalibrated") == "OK running"
    expect list_events("icp") == ["icp 1 park 2", "icp 2 recalibrated 2"]
    if is_resumed_again {
      expect send("lab", "STOP icp") == "OK stopped"
      expect send("lab", "RESUME icp") == "OK running"
    }

    cut_power_and_restart()
    expect read_high() == "passed"
    expect list_untimed("JOBS icp 1")[0] == "icp 2 standard mid 1.0250 passed"
    expect measure("icp", "0.62") == "provisional"
    expect read_high() == "failed drift"
  })
}
