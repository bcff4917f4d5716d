// What the scenarios share. Each one runs the real main on a simulated network, disk and clock.
//
// A test whose title begins "whatever fails" runs many times, with a crash, a power loss or a bad
// disk at each write in turn. One that calls `simulate(only: [], …)` tries the orders of a race.
import json
import net
import time
import server/scenarios { close, power_loss, start, write_bytes, write_file }
import ../main

const lab_tokens = "LAB_TOKENS=lab:token-that-belongs-to-lab"

pub const instrument_tokens =
  "INSTRUMENT_TOKENS=icp:token-that-belongs-to-icp,xrf:token-that-belongs-to-xrf"

const server_settings: List<Str> = [
  "--listen",
  "127.0.0.1:8090",
  "--data",
  "data",
  "--plan",
  "plan.json",
  lab_tokens,
  instrument_tokens,
]

pub data StandardEntry { name: Text = "mid", grade: Text = "1", sd: Text = "0.01" }

// What plan.json holds. Its values are the text of their JSON, so that a test can give a bad one.
// One that's none is left out of the file, and gets the server's default.
pub data PlanFile {
  standards: List<StandardEntry> = [StandardEntry {}],
  limits: Text = `{"blank": 0.005}`,
  stretch_size: Text? = none,
  timeout_minutes: Text? = none,
  max_spoiled: Text? = none,
  max_strikes: Text? = none,
}

fn write_plan(plan: PlanFile) {
  standards = plan.standards.map(it => {
    json.object().text("name", it.name).raw("grade", it.grade).raw("sd", it.sd).finish()
  })

  var file = json.object().raw_list("standards", standards).raw("limits", plan.limits)
  for (field, value) in [
    ("stretch_size", plan.stretch_size),
    ("timeout_minutes", plan.timeout_minutes),
    ("max_spoiled", plan.max_spoiled),
    ("max_strikes", plan.max_strikes),
  ] {
    if value is some(given) { file = file.raw(field, given) }
  }

  write_file("plan.json", file.finish())
}

// Runs a scenario that starts the server itself, on a machine that has this plan.
pub fn before_start(plan: PlanFile, scenario: fn()) {
  scenarios.run(main.main, autostart: false, settings: server_settings, () => {
    write_plan(plan)
    scenario()
  })
}

// Starts the server with three clients signed in, on the connections "lab", "icp" and "xrf".
pub fn with_server(scenario: fn()) {
  before_start(PlanFile {}, () => {
    start([])
    log_in_everyone()
    scenario()
  })
}

pub fn log_in(connection: Str, client: Str) {
  expect send(connection, "LOGIN token-that-belongs-to-{client}") == "OK"
}

pub fn log_in_everyone() {
  for client in ["lab", "icp", "xrf"] { log_in(client, client) }
}

pub fn reconnect_everyone() {
  for client in ["lab", "icp", "xrf"] { close(client) }
  log_in_everyone()
}

pub fn cut_power_and_restart() {
  power_loss()
  start([])
  reconnect_everyone()
}

pub fn restart_with(plan: PlanFile) {
  write_plan(plan)
  cut_power_and_restart()
}

// Sends a request on the named connection, which stays open. Returns the reply, which is empty if
// there wasn't one.
pub fn send(connection: Str, request: [u8]) -> Text {
  write_bytes(connection, concat([request, "\n"]), 10s).bytes().utf8_lossy().trim_end()
}

pub fn read_until_closed(socket: net.Conn) -> Text {
  var received = List<u8>()
  while Net.read(socket, edit received, 4_096) is :ok(_) {}
  received.utf8_lossy()
}

// Each sample has a portion of 10 g.
pub fn submit(name: Str, grams: Int) { expect send("lab", "SUBMIT {name} {grams} 10") == "OK" }

pub fn submit_500_portions(name: Str) { expect send("lab", "SUBMIT {name} 250 0.5") == "OK" }

// Has an instrument take its next job and report this reading, and returns the job's status.
pub fn measure(instrument: Str, reading: Str) -> Text {
  job = send(instrument, "NEXT").trim_prefix("OK job ")
  send(instrument, "READING {job} {reading}").trim_prefix("OK ")
}

pub fn pass_round(instrument: Str) {
  expect measure(instrument, "0") == "passed"
  expect measure(instrument, "1") == "passed"
}

pub fn fail_blank() { expect measure("icp", "0.2") == "failed blank" }

// Has an instrument pass a round and take this job, which is ore.
pub fn reach_ore(instrument: Str, job: Int) {
  pass_round(instrument)
  expect send(instrument, "NEXT") == "OK job {job}"
}

pub fn spoil(instrument: Str, job: Int) {
  reach_ore(instrument, job)
  expect send(instrument, "FAULT {job}") == "OK spoiled"
}

// Takes icp through a round, one sample and another round.
pub const steps_of_a_stretch: List<Str> = [
  "NEXT", "READING 1 0", "NEXT", "READING 2 1", "NEXT", "READING 3 0.5", "NEXT", "READING 4 0",
  "NEXT", "READING 5 1",
]

pub fn take_steps(count: Int) {
  for request in steps_of_a_stretch[..count] { expect send("icp", request).starts_with("OK") }
}

// Leaves icp with sample A provisional, and with job 4 open, which has the last portion of B.
pub fn reach_second_sample() {
  submit("A", 30)
  submit("B", 10)
  pass_round("icp")
  expect measure("icp", "0.62") == "provisional"
  expect send("icp", "NEXT") == "OK job 4"
}

// Leaves icp with sample A provisional, and with job 4, the blank after it, open.
pub fn reach_closing_blank() {
  submit("A", 30)
  pass_round("icp")
  expect measure("icp", "0.62") == "provisional"
  expect send("icp", "NEXT") == "OK job 4"
}

// Leaves icp with sample A provisional, and with job 5, the standard after it, open.
pub fn reach_closing_standard() {
  reach_closing_blank()
  expect measure("icp", "0") == "passed"
  expect send("icp", "NEXT") == "OK job 5"
}

// Leaves icp with samples A and B provisional, and with job 6, the round's last control, open.
pub fn reach_last_control() {
  submit("A", 20)
  submit("B", 10)
  pass_round("icp")
  for reading in ["0.1", "0.2"] { expect measure("icp", reading) == "provisional" }
  expect measure("icp", "0") == "passed"
  expect send("icp", "NEXT") == "OK job 6"
}

// Returns the replies to SAMPLE A and SAMPLE B.
pub fn stages() -> Text {
  ["A", "B"].map(name => send("lab", "SAMPLE {name}")).join(", ")
}

// Returns the instrument's state and its strikes.
pub fn standing(instrument: Str) -> Text {
  lines = send("lab", "INSTRUMENTS").lines()
  lines[1..].filter_map(line => line.strip_prefix("{instrument} ")).join(", ")
}

// The simulated clock starts just after 09:00 UTC on 1 March 2027.
const scenario_start = Moment.from_seconds(1_803_891_600)

// Where the time is among the words of a line of JOBS, HISTORY or SERVICE.
const time_column = 4

// Returns the lines of one of those listings, each without its time.
pub fn list_untimed(request: Str) -> List<Text> {
  lines = send("lab", request).lines()
  expect lines[0] == "OK {lines.size - 1}"
  lines[1..].map(line => {
    var words = line.words().list()
    shown = time.parse(words.remove(time_column)) else panic("it's a time")
    expect scenario_start <= shown < scenario_start + 24h
    words.join(" ")
  })
}

pub fn list_events(instrument: Str) -> List<Text> { list_untimed("SERVICE {instrument} 0") }

// How long after its first job the instrument had its first event.
pub fn time_to_first_event(instrument: Str) -> Duration {
  first_time("SERVICE {instrument} 0") - first_time("JOBS {instrument} 0")
}

fn first_time(request: Str) -> Moment {
  time.parse(send("lab", request).lines()[1].words().list()[time_column]) else panic("it's a time")
}
