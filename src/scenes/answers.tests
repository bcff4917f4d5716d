// What a READING or a FAULT may say, and that a job takes only one answer.
import tasks
import server/scenarios { close, write_bytes }
import ./helpers {
  list_untimed, log_in, measure, pass_round, reach_closing_blank, reach_closing_standard,
  reach_last_control, reach_ore, send, stages, standing, submit, with_server,
}

with scenarios

test "a reading can be repeated, but not changed, nor given by another instrument" {
  with_server(() => {
    submit("A", 10)
    expect send("icp", "NEXT") == "OK job 1"
    expect send("xrf", "READING 1 0") == "ERR missing"
    expect send("icp", "READING 2 0") == "ERR missing"
    expect send("icp", "READING 1") == "ERR bad"
    for _ in 0..2 { expect send("icp", "READING 1 0.3") == "OK failed blank" }
    expect send("icp", "READING 1 0") == "ERR closed"
    expect send("icp", "ACK 1") == "OK failed blank"
  })
}

test "of two different readings that arrive at once, one is kept and the other refused" {
  with_server(() => {
    reach_last_control()
    log_in("icp-again", "icp")
    replies = simulate(
      only: [],
      () => tasks.all(() => send("icp", "READING 6 1"), () => send("icp-again", "READING 6 2")),
    )
    if replies.0 == "OK passed" {
      expect replies.1 == "ERR closed"
      expect stages() == "OK released 10.000, OK released 0.000"
    } else {
      expect replies == ("ERR closed", "OK failed sudden")
      expect stages() == "OK waiting 10.000, OK flagged 0.000"
    }
  })
}

test "a blank that's too high fails though it has five places, and gets no second try" {
  with_server(() => {
    reach_closing_blank()
    expect send("icp", "READING 4 0.20001") == "OK failed blank"
    expect send("icp", "READING 4 0") == "ERR closed"
    expect send("icp", "READING 4 0.2") == "OK failed blank"
    expect list_untimed("JOBS icp 3") == ["icp 4 blank - 0.2000 failed blank"]
    expect send("icp", "ACK 3") == "OK doubted"
    expect send("lab", "SAMPLE A") == "OK waiting 20.000"
  })
}

test "a control is judged and shown by its rounded reading" {
  (value, shown, status) = each(
    ("0.00504", "0.0050", "passed"),
    ("0.005049999999999999999999", "0.0050", "passed"),
    ("-0.00004", "0.0000", "passed"),
    ("1e-5", "0.0000", "passed"),
    ("1e-999", "0.0000", "passed"),
    ("0.00505", "0.0051", "failed blank"),
    ("-0.00505", "-0.0051", "failed blank"),
  )
  with_server(() => {
    reach_closing_blank()
    expect measure("icp", value) == status
    expect list_untimed("JOBS icp 3") == ["icp 4 blank - {shown} {status}"]
  })
}

test "ore is released with its rounded reading, which a later fault can't replace" {
  with_server(() => {
    submit("A", 30)
    pass_round("icp")
    expect measure("icp", "0.61995") == "provisional"
    expect send("icp", "READING 3 OVER") == "ERR closed"
    pass_round("icp")
    expect send("lab", "RESULTS 0") == "OK 1\n1 A 0.6200 icp 3"
  })
}

test "a control that can't be read has failed" {
  with_server(() => {
    submit("A", 20)
    pass_round("icp")
    expect measure("icp", "100") == "provisional"
    expect measure("icp", "0") == "passed"
    expect send("icp", "NEXT") == "OK job 5"
    expect send("icp", "FAULT 5") == "OK failed fault"
    expect send("lab", "SAMPLE A") == "OK waiting 10.000"
    pass_round("icp")
  })
}

test "a control whose value is overrange or isn't a number has had a fault" {
  value = each("9.9e37", "OVER", "NaN", "1e999", "0,001", "OVER RANGE")
  with_server(() => {
    reach_closing_blank()
    for request in ["READING 4", "READING x 0"] { expect send("icp", request) == "ERR bad" }
    expect send("icp", "READING 9 OVER") == "ERR missing"
    for _ in 0..2 { expect send("icp", "READING 4 {value}") == "OK failed fault" }
    expect send("icp", "FAULT 4") == "OK failed fault"
    expect send("icp", "READING 4 0") == "ERR closed"
    expect list_untimed("JOBS icp 3") == ["icp 4 blank - - failed fault"]
    expect send("lab", "SAMPLE A") == "OK waiting 20.000"
  })
}

test "a control that reports trouble has failed, whatever its words, and gets no second try" {
  line = each(
    concat(["READING 5 9.9 ", [0xb1], "0.02"]),
    concat(["READING 5 1", [0xff]]),
    concat(["FAULT 5 lamp out"]),
    concat(["FAULT 5 40", [0xb0], "C"]),
    concat(["FAULT 5 1"]),
  )
  with_server(() => {
    reach_closing_standard()
    for _ in 0..2 { expect send("icp", line) == "OK failed fault" }
    expect send("icp", "FAULT 5") == "OK failed fault"
    expect send("icp", "READING 5 1") == "ERR closed"
    expect send("icp", "ACK 3") == "OK doubted"
    expect list_untimed("JOBS icp 4") == ["icp 5 standard mid - failed fault"]
    expect send("lab", "SAMPLE A") == "OK waiting 20.000"
    expect standing("icp") == "running 1"
  })
}

test "ore whose fault comes with an explanation is spoiled" {
  with_server(() => {
    submit("A", 30)
    reach_ore("icp", job: 3)
    expect send("icp", "FAULT 3 vial cracked") == "OK spoiled"
    expect send("lab", "SAMPLE A") == "OK waiting 20.000"
    expect scenarios.count_files_containing("cracked") == 0
  })
}

test "a line that doesn't answer the open job leaves it open" {
  with_server(() => {
    reach_closing_standard()
    for line in ["READING 5", "FAULT", "FAULT x y"] { expect send("icp", line) == "ERR bad" }
    expect send("icp", "FAULT 9 lamp out") == "ERR missing"
    expect send("icp", concat(["READING 9 ", [0xb1]])) == "ERR missing"
    expect send("lab", "FAULT 5 lamp out") == "ERR forbidden"
    for line in [
      concat(["READING 5", [0xb1], " 1\n"]),
      concat(["NEXT ", [0xb1], "\n"]),
      concat(["READING 5 9.9 ", "x".repeat(1_100), "\n"]),
    ] {
      reply = write_bytes("icp", line, 1s)
      expect reply.bytes() == "ERR unknown\n"
      expect reply.is_closed()
      close("icp")
      log_in("icp", "icp")
    }

    expect send("icp", "READING 5 1") == "OK passed"
  })
}
