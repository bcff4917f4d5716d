// Where RUSH puts a sample in the queue, and when it ends a stretch early.
import tasks
import server/scenarios { wait }
import ./helpers {
  PlanFile, cut_power_and_restart, fail_blank, log_in, measure, pass_round, restart_with, send,
  submit, with_server,
}

with scenarios

// Leaves icp with sample A provisional from job 3, and with B, C and D waiting.
fn reach_backlog() {
  for name in ["A", "B", "C", "D"] { submit(name, 30) }
  pass_round("icp")
  expect measure("icp", "0.62") == "provisional"
}

fn rush(name: Str) { expect send("lab", "RUSH {name}") == "OK" }

// Has an instrument take its next job, and returns its number and material, as in "4 ore D".
fn take_job(instrument: Str) -> Text {
  job = send(instrument, "NEXT").trim_prefix("OK job ")
  lines = send("lab", "BENCH").lines()
  "{job} " + lines.filter_map(line => line.strip_prefix("{instrument} {job} ")).join(", ")
}

// Expects these to be the instrument's next jobs, and reads each as 0.5.
fn read_ore(instrument: Str, jobs: [Str]) {
  for job in jobs {
    expect take_job(instrument) == job
    expect measure(instrument, "0.5") == "provisional"
  }
}

test "rushed samples go in the order that they were first rushed, even after a restart" {
  with_server(() => {
    reach_backlog()
    for name in ["D", "C", "D"] { rush(name) }
    cut_power_and_restart()
    read_ore("icp", ["4 ore D", "5 ore C"])
    expect take_job("icp") == "6 blank -"
    expect send("lab", "SAMPLE B") == "OK waiting 30.000"
  })
}

test "RUSH doesn't interrupt an open job" {
  with_server(() => {
    reach_backlog()
    expect take_job("icp") == "4 ore B"
    rush("D")
    expect send("icp", "NEXT") == "OK job 4"
    read_ore("icp", ["4 ore B", "5 ore D"])
  })
}

test "a rushed sample that's requeued is still rushed, and goes to whichever instrument asks" {
  with_server(() => {
    reach_backlog()
    pass_round("xrf")
    read_ore("xrf", ["3 ore B"])
    rush("D")
    read_ore("icp", ["4 ore D"])
    fail_blank()
    expect take_job("xrf") == "4 ore D"
    expect send("lab", "SAMPLE D") == "OK measuring 10.000"
    expect send("lab", "SAMPLE A") == "OK waiting 20.000"
  })
}

test "a requeued sample keeps its place ahead of one that was rushed while it was measuring" {
  setback = each("spoiled", "timeout", "stop")
  with_server(() => {
    reach_backlog()
    rush("D")
    expect take_job("icp") == "4 ore D"
    rush("C")
    match setback {
      "spoiled" => expect send("icp", "FAULT 4") == "OK spoiled"
      "timeout" => wait(31m)
      else => expect send("lab", "STOP icp") == "OK stopped"
    }

    pass_round("xrf")
    read_ore("xrf", ["3 ore D", "4 ore C"])
  })
}

test "RUSH needs one sample that's waiting or measuring" {
  with_server(() => {
    reach_backlog()
    expect send("lab", "RUSH nobody") == "ERR missing"
    for request in ["RUSH", "RUSH C D", "RUSH a/b"] { expect send("lab", request) == "ERR bad" }
    expect send("icp", "RUSH D") == "ERR forbidden"

    submit("E", 10)
    rush("E")
    expect take_job("icp") == "4 ore E"
    expect send("icp", "FAULT 4") == "OK spoiled"
    expect send("lab", "SAMPLE E") == "OK flagged 0.000"
    pass_round("icp")
    for name in ["A", "E"] { expect send("lab", "RUSH {name}") == "ERR closed" }
    expect take_job("icp") == "7 ore B"
  })
}

test "a rushed sample doesn't overfill a stretch, or cut a round short" {
  with_server(() => {
    restart_with(PlanFile { stretch_size: "1" })
    reach_backlog()
    rush("D")
    pass_round("icp")
    expect take_job("icp") == "6 ore D"
  })
}

test "a parking instrument doesn't get a rushed sample" {
  with_server(() => {
    reach_backlog()
    expect send("lab", "PARK icp") == "OK parking"
    rush("D")
    pass_round("icp")
    expect send("icp", "NEXT") == "OK stopped"
    expect send("lab", "SAMPLE D") == "OK waiting 30.000"
  })
}

test "two instruments that ask at once get the two samples that were rushed at once" {
  with_server(() => {
    reach_backlog()
    pass_round("xrf")
    for name in ["C", "D"] { log_in(name, "lab") }
    simulate(only: [], () => {
      expect tasks.map(["C", "D"], name => send(name, "RUSH {name}")) == ["OK", "OK"]
      expect tasks.map(["icp", "xrf"], name => send(name, "NEXT")) == ["OK job 4", "OK job 3"]
    })

    for name in ["C", "D"] { expect send("lab", "SAMPLE {name}") == "OK measuring 20.000" }
  })
}

test "whatever fails, a RUSH that got OK is kept, and so is its place" {
  set_time_limit(120s)
  with_server(() => {
    reach_backlog()
    reply = simulate(() => send("lab", "RUSH D"))
    cut_power_and_restart()
    if reply != "OK" { rush("D") }
    rush("C")
    read_ore("icp", ["4 ore D", "5 ore C"])
  })
}

test "a rushed sample's result doesn't wait for the stretch to fill, and the rest keep their order" {
  with_server(() => {
    reach_backlog()
    rush("D")
    read_ore("icp", ["4 ore D"])
    pass_round("icp")
    expect send("lab", "RESULTS 0") == "OK 2\n1 A 0.6200 icp 3\n2 D 0.5000 icp 4"
    read_ore("icp", ["7 ore B", "8 ore C"])
  })
}

test "rushing a sample that's already provisional ends its stretch" {
  with_server(() => {
    reach_backlog()
    rush("A")
    pass_round("icp")
    expect send("lab", "SAMPLE A") == "OK released 20.000"
    expect take_job("icp") == "6 ore B"
  })
}

test "a stretch ends for a rushed reading that isn't its last, or was still open at the RUSH" {
  rushed = each("A", "B")
  with_server(() => {
    reach_backlog()
    expect take_job("icp") == "4 ore B"
    rush(rushed)
    cut_power_and_restart()
    read_ore("icp", ["4 ore B"])
    expect take_job("icp") == "5 blank -"
  })
}

test "only the instrument that has the rushed reading ends its stretch" {
  with_server(() => {
    reach_backlog()
    pass_round("xrf")
    read_ore("xrf", ["3 ore B"])
    rush("D")
    read_ore("icp", ["4 ore D"])
    expect take_job("xrf") == "4 ore C"
    submit("E", 30)
    expect take_job("icp") == "5 blank -"
  })
}
