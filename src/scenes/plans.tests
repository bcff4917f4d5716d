// Which plans the server accepts, and what a new plan means for a round in progress.
import json
import server/scenarios { checkpoint, start }
import ./helpers {
  PlanFile, StandardEntry, before_start, log_in_everyone, measure, pass_round, reach_last_control,
  restart_with, send, submit, with_server,
}

with scenarios

fn plan_with(standards: [StandardEntry], sudden_sigmas: Str) -> PlanFile {
  limits = json.object().raw("blank", "0.005").raw("sudden_sigmas", sudden_sigmas).finish()
  PlanFile { standards, limits }
}

test "the server doesn't start with a plan that would weaken the controls by mistake" {
  mid = StandardEntry {}
  plan = each(
    PlanFile { standards: [] },
    PlanFile { standards: [mid, mid] },
    PlanFile { standards: [StandardEntry { sd: "0" }] },
    PlanFile { limits: `{}` },
    PlanFile { limits: `{"blank": 0.005, "suden_sigmas": 2}` },
    PlanFile { limits: `{"blank": 0.005, "drift": [{"readings": 101, "sigmas": 0}]}` },
  )
  before_start(plan, () => {
    since = checkpoint()
    start([])
    expect since.exit_codes() == [2]
  })
}

test "the server only starts if max_spoiled and max_strikes are whole numbers from 1 to 100" {
  value = each("1", "100", "0", "101", "-1", "2.5", `"3"`, "null", "true")
  plan = each(PlanFile { max_spoiled: value }, PlanFile { max_strikes: value })
  before_start(plan, () => {
    since = checkpoint()
    start([])
    expected: List<Int> = if value is "1" | "100" { [] } else { [2] }
    expect since.exit_codes() == expected
  })
}

test "a plan in which a standard could pass on zero is refused by name, before any data is made" {
  (sd, sudden_sigmas, has_low, culprit): (Str, Str, Bool, Str?) = each(
    ("2", "3", false, "CU-MID"),
    ("0.4", "3", false, "CU-MID"),
    ("0.3999", "3", false, none),
    ("0.02", "60", false, "CU-MID"),
    ("0.02", "59.99", false, none),
    ("0.02", "3", true, "CU-LOW"),
    ("1.2121", "0.99", false, none),  // Their product would be 1.2 if it were rounded.
  )
  var standards: List<StandardEntry> = [StandardEntry { name: "CU-MID", grade: "1.2", sd }]
  if has_low {
    standards.push(StandardEntry { name: "CU-LOW", grade: "0.03", sd: "0.01" })
  }

  before_start(plan_with(standards, sudden_sigmas), () => {
    scenarios.main_host().edit_disk(disk => disk.folders.clear())  // A scene begins with data/.
    since = checkpoint()
    start([])
    expect scenarios.main_host().edit_disk(disk => disk.is_folder("data")) == (culprit is none)
    if culprit is some(name) {
      expect since.exit_codes() == [2]
      expect since.was_logged("{name} could pass on a reading of zero")
    } else {
      log_in_everyone()
    }
  })
}

test "a round that has begun keeps its standards when the plan changes" {
  with_server(() => {
    reach_last_control()
    restart_with(PlanFile { standards: [StandardEntry { grade: "2" }] })
    expect send("icp", "READING 6 1") == "OK passed"

    submit("C", 10)
    expect measure("icp", "0.3") == "provisional"
    expect measure("icp", "0") == "passed"
    expect measure("icp", "1") == "failed sudden"
  })
}

test "a round that spoiled ore has called for follows the plan that's in force when it begins" {
  with_server(() => {
    for name in ["A", "B"] { submit(name, 10) }
    pass_round("icp")
    expect measure("icp", "0.1") == "provisional"
    expect measure("icp", "101") == "spoiled"
    high = StandardEntry { name: "high", grade: "5" }
    restart_with(PlanFile { standards: [StandardEntry {}, high] })

    pass_round("icp")
    expect send("icp", "ACK 3") == "OK provisional"
    expect measure("icp", "5") == "passed"
    expect send("icp", "ACK 3") == "OK released"
  })
}

// Each plan is sound, but the first one's standard is judged by the second one's limit.
test "a standard doesn't pass on zero in a round that began under another plan" {
  (reading, status, fate) = each(
    ("0", "failed sudden", "doubted"),
    ("-0.0001", "failed sudden", "doubted"),
    ("2", "passed", "released"),
  )
  with_server(() => {
    restart_with(plan_with([StandardEntry { sd: "0.3" }], sudden_sigmas: "3"))

    reach_last_control()
    restart_with(plan_with([StandardEntry { sd: "0.01" }], sudden_sigmas: "4"))

    expect measure("icp", reading) == status
    expect send("icp", "ACK 3") == "OK {fate}"
  })
}
