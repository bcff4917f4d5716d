// These tests break each rule in `State.rules` on purpose, which the commands never do.
import ./controls { Standard }
import ./jobs { Material, Status }
import ./units { Grade, Mass, Portion }

const ore: Material = :ore("A", 1)
const standard: Material = :control(:standard(Standard { name: "mid", grade: 1, sd: 0.01 }))
const assay: Assay = Assay { sample: "A", grade: 1, instrument: "icp", job: 2 }

// Returns the name of the first rule that the change breaks.
fn broken_rule(before: State, make_edit: fn(edit State)) -> Text? {
  var after = copy before, tx = saved_state.fake_tx("", Moment.epoch())
  make_edit(edit after)
  saved_state.run_rules(before, after, edit tx)
  (tx.broken_rule.map(rule => rule.text())).map(line => copy Str(line))
}

fn is_allowed(before: State, make_edit: fn(edit State)) -> Bool {
  broken_rule(before, make_edit) is none
}

fn closed_job(
  material: Material,
  status: Status,
  reading: Reading? = 1,
  started: Moment = Moment.epoch(),
) -> Job {
  var job = Job(material, started)
  job.close(reading, status)
  job
}

// Returns a State in which sample A is being measured, and icp's jobs have these statuses.
fn with_jobs(statuses: [Status]) -> State {
  var state = State {}, sample = Sample(1, 20, 10) catch _ { panic("it's large enough") }
  sample.take_portion()
  state.samples.insert("A", sample)
  for index, status in statuses {
    material = if status is :passed(_) | :failed(_) { standard } else { ore }
    state.jobs.insert(("icp", index + 1), closed_job(material, status))
  }

  state
}

fn can_publish(before: State, published: Assay = assay) -> Bool {
  is_allowed(before, state => state.results.insert(1, published))
}

test "a result needs a good round on both sides" {
  expect can_publish(with_jobs([:passed(true), :released, :passed(false), :passed(true)]))
  expect not can_publish(with_jobs([:passed(true), :released]))
  expect not can_publish(with_jobs([:passed(true), :released, :passed(false)]))
  expect not can_publish(with_jobs([:passed(true), :released, :failed(:drift), :passed(true)]))
  expect not can_publish(with_jobs([:passed(true), :released, :expired, :passed(true)]))
  expect not can_publish(with_jobs([:passed(false), :released, :passed(true)]))
  expect not can_publish(with_jobs([:failed(:sudden), :released, :passed(true)]))
}

test "another instrument's round doesn't count" {
  var state = with_jobs([:passed(true), :released])
  state.jobs.insert(("xrf", 3), closed_job(standard, :passed(true)))
  expect not can_publish(state)
}

test "a result can't have an event between its rounds, unless that's another instrument's" {
  statuses: List<Status> = [:passed(false), :passed(true), :released, :passed(false), :passed(true)]
  (last_job, instrument): (JobNumber, Name) = (each(0, 2, 3, 4, 5), each("icp", "xrf"))
  var state = with_jobs(statuses)
  for index, after_job in [0, last_job, 5] {
    event = Event { kind: :stop, last_job: after_job, time: Moment.epoch() }
    state.events.insert((instrument, index + 1), event)
  }

  expect can_publish(state, Assay { ..assay, job: 3 }) == (instrument == "xrf" or last_job is 0 | 5)
}

test "a result has to be what was read" {
  state = with_jobs([:passed(true), :released, :passed(true)])
  expect not can_publish(state, Assay { ..assay, grade: 2 })
  expect not can_publish(state, Assay { ..assay, sample: "B" })
  expect not can_publish(state, Assay { ..assay, job: 1 })
}

test "a failure can't leave ore provisional, and doubted ore has to go back" {
  var before = with_jobs([:passed(true), :provisional, :passed(false)])
  before.jobs.insert(("icp", 4), Job(standard, Moment.epoch()))
  (doubts, sends_back) = (each(true, false), each(true, false))
  was_allowed = is_allowed(before, state => {
    state.jobs.put(("icp", 4), closed_job(standard, :failed(:sudden)))
    if doubts { _ = state.jobs.update(("icp", 2), job => job.doubt()) }
    if sends_back { _ = state.samples.update("A", sample => sample.send_back()) }
  })

  expect was_allowed == (doubts and sends_back)
}

test "a reading, a result or a sample can't be rewritten or removed" {
  var before = with_jobs([:passed(true), :released, :passed(true)])
  before.results.insert(1, assay)
  expect not is_allowed(before, state => state.jobs.put(("icp", 2), closed_job(ore, :released, 2)))
  expect not is_allowed(before, state => state.jobs.remove(("icp", 2)))
  expect not is_allowed(before, state => state.results.remove(1))
  expect not is_allowed(before, state => state.samples.remove("A"))
  expect before.results.has_conflict(2, assay)
}

const reading_rule = "a reading or a verdict is never changed or removed"
const sample_rule = "a sample is kept, and loses a portion to each attempt"

fn can_replace(was: Job, job: Job) -> Bool {
  var before = with_jobs([])
  before.jobs.insert(("icp", 1), was)
  broken_rule(before, state => state.jobs.put(("icp", 1), job)) != reading_rule
}

test "the only status that changes after an answer is provisional, to released or doubted" {
  statuses: List<Status> = [
    :provisional,
    :released,
    :doubted,
    :spoiled,
    :expired,
    :passed(false),
    :passed(true),
    :failed(:drift),
    :failed(:sudden),
  ]
  for was in statuses {
    for status in statuses {
      is_settled = was is :provisional and status is :released | :doubted
      expect can_replace(closed_job(ore, was), closed_job(ore, status))
        == (status == was or is_settled)
    }

    expect not can_replace(closed_job(ore, was, none), Job(ore, Moment.epoch()))
  }
}

test "a job that closed without a reading can't gain one, and no job's time changes" {
  status: Status = each(:spoiled, :expired, :failed(:fault))
  expect not can_replace(closed_job(ore, status, none), closed_job(ore, status, 1))
  expect not can_replace(
    Job(ore, Moment.epoch()),
    closed_job(ore, status, none, Moment.epoch() + 1s),
  )
  expect can_replace(Job(ore, Moment.epoch()), closed_job(ore, status, none))
}

// Returns a sample that is being measured, on the last of these attempts.
fn measured_sample(mass: Mass, attempts: Int, portion: Portion = 10, arrival: Int = 1) -> Sample {
  var sample = Sample(arrival, mass, portion) catch _ { panic("it's large enough") }
  for attempt in 1..=attempts {
    if attempt > 1 { sample.send_back() }
    sample.take_portion()
  }

  sample
}

fn can_replace_sample(was: Sample, sample: Sample) -> Bool {
  var before = State {}
  before.samples.insert("A", was)
  broken_rule(before, state => state.samples.put("A", sample)) != sample_rule
}

test "a sample loses just one portion to an attempt, and keeps its place" {
  is_waiting = each(true, false)
  var was = measured_sample(40, attempts: 1)
  if is_waiting { was.send_back() }
  expect can_replace_sample(was, measured_sample(40, attempts: 2)) == is_waiting
  expect not can_replace_sample(was, measured_sample(50, attempts: 2))
  expect not can_replace_sample(was, measured_sample(50, attempts: 1))
  expect not can_replace_sample(was, measured_sample(40, attempts: 3))
  expect not can_replace_sample(was, measured_sample(35, attempts: 1, portion: 5))
  expect not can_replace_sample(was, measured_sample(40, attempts: 1, arrival: 2))
}

test "a waiting sample can't be measured for nothing" {
  var waiting = measured_sample(40, attempts: 1)
  waiting.send_back()
  expect can_replace_sample(waiting, measured_sample(40, attempts: 2))
  expect not can_replace_sample(waiting, measured_sample(40, attempts: 1))
}

test "a sample can't lose a portion without being handed out" {
  was = Sample(1, each(10, 40), 10)
  var sample = copy was
  sample.take_portion()
  sample.send_back()
  expect not can_replace_sample(was, sample)
}

test "a released or flagged sample stays so" {
  measuring = measured_sample(10, attempts: 1)
  var was = copy measuring
  if each(true, false) { was.release() } else { was.send_back() }
  expect not can_replace_sample(was, measuring)
}

// One name starts with the other, as the keys of an index mustn't confuse them.
type Label = a | ab
type Logged = blank | ore | standard(name: Label, grade: Grade)

fn Label.to_name(self) -> Name { Name.of(@name) else panic("it's a name") }

test "a chart is what a plain scan of the log finds" (log: List<(Label, Logged, Reading?)>) {
  var state = State {}
  var points = List<(Label, Point)>()
  for index, (instrument, logged, reading) in log {
    material: Material = match logged {
      :blank => :control(:blank)
      :ore => :ore("a", index)
      :standard(name, grade) => :control(:standard(Standard { name: name.to_name(), grade, sd: 1 }))
    }

    var job = Job(material, Moment.epoch())
    job.close(reading, if index % 2 == 0 { :passed(true) } else { :failed(:sudden) })
    state.jobs.insert((instrument.to_name(), 100 * index + 1), job)  // These span several bytes.
    if material is :control(:standard(measured)) and reading is some(value) {
      points.insert(0, (instrument, Point { standard: measured, reading: value }))
    }
  }

  for instrument in Label.all {
    for name in Label.all {
      found = points.filter(it => it.0 == instrument and it.1.standard.name == name.name)
      for size in [0, 1, 2, 99] {
        chart = state.chart(instrument.to_name(), name.to_name(), size)
        expect chart == found.first_items(size).map(it => it.1)
      }
    }
  }
}

const low: Standard = Standard { name: "low", grade: 1, sd: 0.01 }
const high: Standard = Standard { name: "high", grade: 2, sd: 0.01 }
const blank: Material = :control(:blank)

// Whether the last of these jobs may end a round, if the others have this status.
fn can_end_round(
  materials: [Material],
  planned: [Standard] = [low, high],
  earlier: Status = :passed(false),
) -> Bool {
  var before = State {}
  for index, material in materials {
    var job = Job(material, Moment.epoch(), planned)
    if index < materials.size - 1 { job.close(0, earlier) }
    before.jobs.insert(("icp", index + 1), job)
  }

  is_allowed(before, state => {
    _ = state.jobs.update(("icp", materials.size), job => job.close(0, :passed(true)))
  })
}

fn vial(measured: Standard) -> Material { :control(:standard(measured)) }

test "a round can't end until its blank and every standard that it lists have passed" {
  expect can_end_round([blank, vial(low), vial(high)])
  expect can_end_round([blank, vial(low), blank, vial(low), vial(high)])
  expect not can_end_round([blank])
  expect not can_end_round([blank, vial(low)])
  expect not can_end_round([blank, vial(high)])
  expect not can_end_round([vial(low), vial(high)])
  expect not can_end_round([blank, vial(low), vial(low)])
  expect not can_end_round([blank, vial(low), vial(Standard { ..high, sd: 1 })])
  expect not can_end_round([blank, vial(low), ore, vial(high)])
  expect not can_end_round([blank, vial(low), vial(high)], earlier: :failed(:drift))
}

test "a round whose blank was saved with no list can end, but a new blank needs one" {
  expect can_end_round([blank, vial(low)], planned: [])
  expect not can_end_round([blank], planned: [])

  listed = Job(blank, Moment.epoch(), [low])
  unlisted = Job(blank, Moment.epoch())
  expect is_allowed(State {}, state => state.jobs.insert(("icp", 1), listed))
  expect not is_allowed(State {}, state => state.jobs.insert(("icp", 1), unlisted))
  expect not can_replace(listed, unlisted)
}

// Returns a State in which A is waiting for this attempt, and any earlier ones were spoiled.
fn before_attempt(attempt: Int) -> State {
  var state = State {}, sample = Sample(1, 50, 10) catch _ { panic("it's large enough") }
  for earlier in 1..attempt {
    sample.take_portion()
    sample.send_back()
    state.jobs.insert(("xrf", earlier), closed_job(:ore("A", earlier), :spoiled, none))
  }

  state.samples.insert("A", sample)
  state
}

fn hand_out(edit state: State, instrument: Name, material: Material) {
  state.jobs.insert((instrument, 1), Job(material, Moment.epoch()))
}

test "a measuring sample has exactly one job, and a waiting one has none" {
  (attempt, takes_portion, job_count) = (each(1, 2), each(true, false), each(0, 1, 2))
  instruments: List<Name> = ["icp", "aas"]
  was_allowed = is_allowed(before_attempt(attempt), state => {
    if takes_portion {
      _ = state.samples.update("A", sample => sample.take_portion())
    }

    for name in instruments[..job_count] { hand_out(edit state, name, :ore("A", attempt)) }
  })

  expect was_allowed == (job_count == if takes_portion { 1 } else { 0 })
}

test "a sample that's on an instrument can't be sent back, or handed to another" {
  var before = before_attempt(2)
  _ = before.samples.update("A", sample => sample.take_portion())
  hand_out(edit before, "icp", :ore("A", 2))

  expect not is_allowed(before, state => { _ = state.samples.update("A", it => it.send_back()) })
  for attempt in 0..=3 {
    expect not is_allowed(before, state => hand_out(edit state, "aas", :ore("A", attempt)))
  }

  expect not is_allowed(before, state => {
    state.samples.put("A", measured_sample(50, attempts: 3))
    hand_out(edit state, "aas", :ore("A", 3))
  })
}

fn can_close_control(reading: Reading?, status: Status) -> Bool {
  var before = State {}
  hand_out(edit before, "icp", standard)
  is_allowed(before, state => {
    _ = state.jobs.update(("icp", 1), job => job.close(reading, status))
  })
}

test "a job needs a sample, and a control is never provisional or released" {
  expect not is_allowed(State {}, state => hand_out(edit state, "icp", ore))

  expect not can_close_control(1, each(:provisional, :released))
}

test "a control can't pass without a reading, or without having been handed out" {
  expect can_close_control(1, :passed(false))
  expect can_close_control(none, :failed(:fault))
  expect not can_close_control(none, :passed(false))

  passed = closed_job(standard, :passed(false))
  expect not is_allowed(State {}, state => state.jobs.insert(("icp", 1), passed))
}

test "a job, its sample and its result are released together or not at all" {
  before = with_jobs([:passed(true), :provisional, :passed(true)])
  (has_job, has_sample, has_result) = (each(true, false), each(true, false), each(true, false))
  was_allowed = is_allowed(before, state => {
    if has_job { _ = state.jobs.update(("icp", 2), job => job.release()) }
    if has_sample { _ = state.samples.update("A", sample => sample.release()) }
    if has_result { state.results.insert(1, assay) }
  })

  expect was_allowed == (has_job == has_sample and has_sample == has_result)
}

test "an event can't be rewritten or removed" {
  var before = State {}
  event = Event { kind: :stop, last_job: 0, time: Moment.epoch() }
  before.events.insert(("icp", 1), event)
  rule = "an event is never changed or removed"
  expect broken_rule(before, state => state.events.remove(("icp", 1))) == rule
  for other in [Event { ..event, last_job: 1 }, Event { ..event, time: event.time + 1s }] {
    expect broken_rule(before, state => state.events.put(("icp", 1), other)) == rule
  }
}

test "a rushed sample stays rushed, and keeps its place among the rushed" {
  ordinary = measured_sample(40, attempts: 1)
  var rushed = copy ordinary, moved = copy ordinary
  rushed.rush(1)
  moved.rush(2)
  expect can_replace_sample(ordinary, rushed)
  expect not can_replace_sample(rushed, ordinary)
  expect not can_replace_sample(rushed, moved)
}

test "a sample can't be handed out ahead of its turn" {
  names: List<Name> = ["C", "B", "A"]
  (rushed, first): (List<Name>, Name) = each(([], "C"), (["B"], "B"), (["A", "C"], "A"))
  var before = State {}
  for index, name in names {
    var sample = Sample(index + 1, 20, 10)
    if rushed.find(name) is some(place) { sample.rush(place) }
    before.samples.insert(name, sample)
  }

  for name in names {
    was_allowed = is_allowed(before, state => {
      _ = state.samples.update(name, sample => sample.take_portion())
      hand_out(edit state, "icp", :ore(name, 1))
    })

    expect was_allowed == (name == first)
  }
}
