// Ore that gives no usable reading, and the limit on how often a sample may do that.
import tasks
import server/scenarios { move_clock }
import ./helpers {
  PlanFile, cut_power_and_restart, log_in, measure, pass_round, reach_ore, restart_with, send,
  spoil, submit, submit_500_portions, with_server,
}

with scenarios

test "ore with no usable reading goes back alone, and the controls come next" {
  answer = each("FAULT 4", "READING 4 100.0001", "READING 4 -0.0051")
  with_server(() => {
    for name in ["A", "B", "C"] { submit(name, 20) }
    pass_round("icp")
    expect measure("icp", "-0.005") == "provisional"
    expect send("icp", "NEXT") == "OK job 4"
    for _ in 0..2 { expect send("icp", answer) == "OK spoiled" }
    expect send("icp", "READING 4 0.5") == "ERR closed"
    expect send("lab", "SAMPLE B") == "OK waiting 10.000"

    pass_round("icp")
    expect send("lab", "RESULTS 0") == "OK 1\n1 A -0.0050 icp 3"
  })
}

test "a sample that never reads is flagged at its third spoiled job, and the next gets its turn" {
  with_server(() => {
    for name in ["A", "B"] { submit_500_portions(name) }
    spoil("icp", job: 3)
    reach_ore("icp", job: 6)
    for _ in 0..2 { expect send("icp", "READING 6 101") == "OK spoiled" }
    expect send("lab", "SAMPLE A") == "OK waiting 249.000"

    cut_power_and_restart()
    reach_ore("icp", job: 9)
    expect send("icp", "READING 9 OVER") == "OK spoiled"
    expect send("lab", "SAMPLE A") == "OK flagged 248.500"
    expect send("lab", "FLAGGED") == "OK 1\nA 248.500"

    reach_ore("icp", job: 12)
    expect send("lab", "BENCH") == "OK 1\nicp 12 ore B"
  })
}

test "a sample's spoiled jobs are counted over all instruments" {
  with_server(() => {
    restart_with(PlanFile { max_spoiled: "2" })
    submit_500_portions("A")
    for instrument in ["icp", "xrf"] { spoil(instrument, job: 3) }
    expect send("lab", "SAMPLE A") == "OK flagged 249.000"

    pass_round("xrf")  // A round follows, though no ore is left.
    expect send("xrf", "NEXT") == "OK idle"
  })
}

test "doubted jobs don't count against a sample" {
  with_server(() => {
    restart_with(PlanFile { max_spoiled: "1" })
    submit("A", 50)
    for _ in 0..4 {
      pass_round("icp")
      expect measure("icp", "0.62") == "provisional"
      expect measure("icp", "0.2") == "failed blank"
    }

    expect send("lab", "SAMPLE A") == "OK waiting 10.000"
  })
}

test "an expired job doesn't count against a sample, even if its fault comes late" {
  with_server(() => {
    restart_with(PlanFile { max_spoiled: "2" })
    submit_500_portions("A")
    reach_ore("icp", job: 3)
    move_clock(30m)
    expect send("icp", "READING 3 OVER") == "OK expired"
    spoil("icp", job: 6)
    expect send("lab", "SAMPLE A") == "OK waiting 249.000"
  })
}

test "ore that STOP takes back doesn't count toward max_spoiled" {
  with_server(() => {
    restart_with(PlanFile { max_spoiled: "2" })
    submit_500_portions("A")
    reach_ore("icp", job: 3)
    expect send("lab", "STOP icp") == "OK stopped"
    spoil("xrf", job: 3)
    expect send("lab", "SAMPLE A") == "OK waiting 249.000"
  })
}

test "a new limit flags or frees nothing until a job is spoiled" {
  with_server(() => {
    submit_500_portions("A")
    for job in [3, 6] { spoil("icp", job) }
    restart_with(PlanFile { max_spoiled: "1" })
    expect send("lab", "SAMPLE A") == "OK waiting 249.000"

    pass_round("icp")
    expect measure("icp", "0.62") == "provisional"
    expect measure("icp", "0.2") == "failed blank"
    expect send("lab", "SAMPLE A") == "OK waiting 248.500"

    spoil("icp", job: 13)
    expect send("lab", "SAMPLE A") == "OK flagged 248.000"
    restart_with(PlanFile { max_spoiled: "100" })
    expect send("lab", "SAMPLE A") == "OK flagged 248.000"
  })
}

test "a fault that's sent twice at once counts once" {
  with_server(() => {
    restart_with(PlanFile { max_spoiled: "2" })
    submit_500_portions("A")
    reach_ore("icp", job: 3)
    log_in("icp-again", "icp")
    replies = simulate(only: [], () => tasks.map(["icp", "icp-again"], it => send(it, "FAULT 3")))
    expect replies == ["OK spoiled", "OK spoiled"]
    expect send("lab", "SAMPLE A") == "OK waiting 249.500"
  })
}

test "whatever fails, a spoiled job counts exactly once" {
  set_time_limit(120s)
  with_server(() => {
    submit_500_portions("A")
    spoil("icp", job: 3)
    reach_ore("icp", job: 6)
    _ = simulate(() => send("icp", "FAULT 6"))
    cut_power_and_restart()
    expect send("icp", "FAULT 6") == "OK spoiled"
    expect send("lab", "SAMPLE A") == "OK waiting 249.000"
    spoil("icp", job: 9)
    expect send("lab", "SAMPLE A") == "OK flagged 248.500"
  })
}
