// These tests break each rule in `State.rules` on purpose, which the commands never do.
import ./controls { Standard }
import ./jobs { Material, Status }

const ore: Material = :ore("A", 1)
const standard: Material = :control(:standard(Standard { name: "mid", grade: 1, sd: 0.01 }))
const assay: Assay = Assay { sample: "A", grade: 1, instrument: "icp", job: 2 }

fn is_allowed(before: State, make_edit: fn(edit State)) -> Bool {
  var after = copy before, tx = saved_state.fake_tx("", Moment.epoch())
  make_edit(edit after)
  saved_state.run_rules(before, after, edit tx)
  tx.broken_rule is none
}

fn closed_job(status: Status, reading: Reading = 1) -> Job {
  var job = Job(if status is :passed(_) | :failed(_) { standard } else { ore }, Moment.epoch())
  job.close(reading, status)
  job
}

// Returns a State in which sample A is being measured, and icp's jobs have these statuses.
fn with_jobs(statuses: [Status]) -> State {
  var state = State {}, sample = Sample(1, 20, 10) catch _ { panic("it's large enough") }
  sample.take_portion()
  state.samples.insert("A", sample)
  for index, status in statuses { state.jobs.insert(("icp", index + 1), closed_job(status)) }
  state
}

fn can_publish(before: State, published: Assay = assay) -> Bool {
  is_allowed(before, state => state.results.insert(1, published))
}

test "a result needs a good round on both sides" {
  expect can_publish(with_jobs([:passed(true), :released, :passed(false), :passed(true)]))
  expect not can_publish(with_jobs([:passed(true), :released]))
  expect not can_publish(with_jobs([:passed(true), :released, :passed(false)]))
  expect not can_publish(with_jobs([:passed(true), :released, :failed(:drift), :passed(true)]))
  expect not can_publish(with_jobs([:passed(true), :released, :expired, :passed(true)]))
  expect not can_publish(with_jobs([:passed(false), :released, :passed(true)]))
  expect not can_publish(with_jobs([:failed(:sudden), :released, :passed(true)]))
}

test "another instrument's round doesn't count" {
  var state = with_jobs([:passed(true), :released])
  state.jobs.insert(("xrf", 3), closed_job(:passed(true)))
  expect not can_publish(state)
}

test "a result has to be what was read" {
  state = with_jobs([:passed(true), :released, :passed(true)])
  expect not can_publish(state, Assay { ..assay, grade: 2 })
  expect not can_publish(state, Assay { ..assay, sample: "B" })
  expect not can_publish(state, Assay { ..assay, job: 1 })
}

test "a failure can't leave ore provisional, and doubted ore has to go back" {
  before = with_jobs([:passed(true), :provisional, :passed(false)])
  (doubts, sends_back) = (each(true, false), each(true, false))
  was_allowed = is_allowed(before, state => {
    state.jobs.insert(("icp", 4), closed_job(:failed(:sudden)))
    if doubts { _ = state.jobs.update(("icp", 2), job => job.doubt()) }
    if sends_back { _ = state.samples.update("A", sample => sample.send_back()) }
  })

  expect was_allowed == (doubts and sends_back)
}

test "a reading, a result or a sample can't be rewritten or removed" {
  var before = with_jobs([:passed(true), :released, :passed(true)])
  before.results.insert(1, assay)
  expect not is_allowed(before, state => state.jobs.put(("icp", 2), closed_job(:released, 2)))
  expect not is_allowed(before, state => state.jobs.remove(("icp", 2)))
  expect not is_allowed(before, state => state.results.remove(1))
  expect not is_allowed(before, state => state.samples.remove("A"))
  expect before.results.has_conflict(2, assay)
}
