// Compares the commands with a plain model of the lab, which calls none of their code. Its readings
// are whole parts per million, its limits are in tenths of a deviation, and its time is in minutes.
import random { Rng }
import server/saved_state
import ./controls { DriftRule, Limits, SigmaLimit, Sigmas, Standard }
import ./plan { Plan }
import ./rejection { Rejection }
import ./state { State }
import ./units { Grade, Grams, Name, Percent, Reading }
import ./commands/measuring { Assignment, next_job, record }
import ./commands/queue { rush, submit }
import ./commands/service { expire_if_overdue, park, resume, stop }

data ModelStandard { name: Name, grade: Int, sd: Int }

data ModelPlan {
  standards: List<ModelStandard>,
  blank: Int,
  sudden: Int,
  drift: List<(Int, Int)>,  // How many readings, and how far out.
  stretch_size: Int,
  timeout: Int,
  max_spoiled: Int,
  max_strikes: Int,
}

data ModelSample { name: Name, portions: Int, stage: Text = "waiting" }

data ModelJob {
  instrument: Name,
  material: Text,  // "blank", or the name of a standard or a sample
  standard: ModelStandard? = none,
  reading: Int? = none,
  status: Text = "open",
}

data ModelEvent { instrument: Name, kind: Text, last_job: Int, minute: Int }

data Model {
  plan: ModelPlan,
  samples: List<ModelSample> = [],
  rushed: List<Text> = [],  // In the order that they were first rushed.
  jobs: List<ModelJob> = [],
  results: List<(Text, Int?)> = [],

  // What each instrument has done since its last blank, unless it has gone wrong since.
  trails: Map<Text, List<Text>> = Map(),
  standards_at_blank: Map<Text, List<ModelStandard>> = Map(),
  deadlines: Map<Text, Int> = Map(),
  modes: Map<Text, Text> = Map(),
  events: List<ModelEvent> = [],

  // What gave each of an instrument's strikes: "control", "timeout" or the name of a sample.
  strikes: Map<Text, List<Text>> = Map(),
}

fn Model.mode(self, name: Name) -> Text { @modes.get(name) else "running" }

fn Model.strikes_of(self, name: Name) -> List<Text> { @strikes.get(name) else [] }

fn Model.has_job(self, name: Name, status: Str) -> Bool {
  @jobs.any(job => job.instrument == name and job.status == status)
}

fn Model.has_work(self, name: Name) -> Bool {
  @has_job(name, "open") or @has_job(name, "provisional")
}

fn Model.jobs_of(self, name: Name) -> List<ModelJob> { @jobs.filter(job => job.instrument == name) }

fn Model.open_job(self, name: Name) -> Int? {
  @jobs.find_where(job => job.instrument == name and job.status == "open")
}

// Returns where the sample is that's next in line.
fn Model.first_waiting(self) -> Int? {
  for name in @rushed {
    found = @samples.find_where(sample => sample.name == name and sample.stage == "waiting")
    if found is not none { return found }
  }

  @samples.find_where(sample => sample.stage == "waiting")
}

fn Model.next(edit self, name: Name, minute: Int) {
  if @open_job(name) is not none or @mode(name) == "stopped" { return }
  trail = @trails.get(name) else []
  standards = @standards_at_blank.get(name) else []
  waiting: Int? = if @mode(name) == "running" { @first_waiting() } else { none }
  has_room = trail.has("blank")
    and not trail.has("spoiled")
    and trail.count(it => it == "ore") < @plan.stretch_size
  takes_only_rushed =
    @jobs_of(name).any(it => it.status == "provisional" and @rushed.has(it.material))

  var job = ModelJob { instrument: name, material: "blank" }
  if trail.has("blank") and standards.get(trail.size - 1) is some(standard) {
    job.material = standard.name
    job.standard = standard
  } else if has_room
      and waiting is some(index)
      and (not takes_only_rushed or @rushed.has(@samples[index].name)) {
    @samples[index].portions -= 1
    @samples[index].stage = "measuring"
    job.material = @samples[index].name
  } else if waiting is not none or trail.has("ore") or trail.has("spoiled") {
    @trails[name] = []
    @standards_at_blank[name] = @plan.standards
  } else {
    return
  }

  @jobs.push(job)
  @deadlines[name] = minute + @plan.timeout
}

fn Model.assignment(self, name: Name) -> Assignment {
  if @open_job(name) is not none { return :job(@jobs_of(name).size) }
  if @mode(name) == "stopped" { :stopped } else { :idle }
}

fn ModelJob.is_ore(self) -> Bool { @material != "blank" and @standard is none }

fn Model.answer(edit self, name: Name, index: Int, reading: Int?, minute: Int) {
  @deadlines[name] = minute + @plan.timeout
  @jobs[index].reading = reading
  material = copy @jobs[index].material
  if @jobs[index].is_ore() {
    is_usable = reading is some(ppm) and -@plan.blank <= ppm <= 1_000_000
    @jobs[index].status = if is_usable { "provisional" } else { "spoiled" }
    @trails.get_or_insert(name, []).push(if is_usable { "ore" } else { "spoiled" })
    if not is_usable {
      spoiled = @jobs.count(job => job.material == material and job.status == "spoiled")
      @send_back(material, gives_up: spoiled >= @plan.max_spoiled)
      is_excused = @has_job(name, "provisional") or @strikes_of(name).has(material)
      if not is_excused { @strike(name, material, minute) }
    }

    return
  }

  @jobs[index].status = @verdict(@jobs[index])
  if @jobs[index].status != "passed" {
    @go_wrong(name)
    return @strike(name, "control", minute)
  }

  @trails.get_or_insert(name, []).push(material)
  if not @standards_at_blank[name].all(it => @trails[name].has(it.name)) { return }
  for edit job in @jobs {
    if job.instrument != name or job.status != "provisional" { continue }
    job.status = "released"
    @strikes[name] = []
    @results.push((job.material, job.reading))
    for edit sample in @samples {
      if sample.name == job.material { sample.stage = "released" }
    }
  }
}

// Whether a standard read more than this many tenths of a deviation high (1) or low (-1).
fn ModelJob.is_out(self, side: Int, tenths: Int) -> Bool {
  @standard is some(known)
    and @reading is some(ppm)
    and side * (ppm - known.grade) * 10 > tenths * known.sd
}

fn Model.verdict(self, job: ModelJob) -> Text {
  ppm = job.reading else return "failed fault"
  if job.material == "blank" {
    return if ppm.abs() > @plan.blank { "failed blank" } else { "passed" }
  }

  if [1, -1].any(side => job.is_out(side, @plan.sudden)) { return "failed sudden" }

  recalibration =
    @events.last_where(it => it.instrument == job.instrument and it.kind == "recalibrated")
  counted = @jobs_of(job.instrument)
  chart = counted[(recalibration?.last_job else 0)..].filter(it => {
    it.material == job.material and it.reading is not none
  })

  for (count, limit) in @plan.drift {
    for side in [1, -1] {
      if chart.last_items(count).count(it => it.is_out(side, limit)) == count {
        return "failed drift"
      }
    }
  }

  "passed"
}

fn Model.go_wrong(edit self, name: Name) {
  @trails[name] = []
  for index in 0..@jobs.size {
    job = copy @jobs[index]
    if job.instrument != name or job.status is not "open" | "provisional" { continue }
    @jobs[index].status = if job.status == "open" { "expired" } else { "doubted" }
    @send_back(job.material)
  }
}

fn Model.time_out(edit self, name: Name, minute: Int) {
  had_work = @has_work(name)
  @go_wrong(name)
  if had_work { @strike(name, "timeout", minute) }
  @finish_parking(name, minute)
}

fn Model.strike(edit self, name: Name, source: Str, minute: Int) {
  @strikes.get_or_insert(name, []).push(source)
  if @strikes[name].size >= @plan.max_strikes { @stop(name, "strikes", minute) }
}

fn Model.stop(edit self, name: Name, kind: Str, minute: Int) {
  if @mode(name) == "stopped" { return }
  @go_wrong(name)
  @modes[name] = "stopped"
  @note(name, kind, minute)
}

fn Model.park(edit self, name: Name) {
  if @mode(name) == "running" { @modes[name] = "parking" }
}

fn Model.finish_parking(edit self, name: Name, minute: Int) {
  if @mode(name) == "parking" and not @has_work(name) { @stop(name, "park", minute) }
}

fn Model.resume(edit self, name: Name, kind: Str, minute: Int) {
  @modes[name] = "running"
  @strikes[name] = []
  @note(name, kind, minute)
}

fn Model.note(edit self, name: Name, kind: Str, minute: Int) {
  @events.push(ModelEvent { instrument: name, kind, last_job: @jobs_of(name).size, minute })
}

fn Model.send_back(edit self, name: Str, gives_up: Bool = false) {
  for edit sample in @samples {
    if sample.name == name {
      sample.stage = if sample.portions > 0 and not gives_up { "waiting" } else { "flagged" }
    }
  }
}

const instrument_names: List<Name> = ["icp", "xrf"]

fn expect_agreement(state: State, model: Model) {
  for name in instrument_names {
    expect state.instrument(name).mode.name == model.mode(name)
    expect state.instrument(name).strikes == model.strikes_of(name).size

    events = model.events.filter(event => event.instrument == name)
    expect state.events.count_under(name) == events.size
    for index, event in events {
      saved = state.events.get((name, index + 1)) else panic("events are numbered from 1")
      expect saved.kind.name == event.kind and saved.last_job == event.last_job
      expect saved.time == to_moment(event.minute)
    }
  }

  for sample in model.samples {
    expect state.sample(sample.name).stage.name == sample.stage
    expect state.sample(sample.name).is_rushed() == model.rushed.has(sample.name)
    expect state.sample(sample.name).remaining == Grams(10 * sample.portions + 5)
  }

  results = state.results.all().values()
  expect results.map(it => (Text(it.sample), some(it.grade.units))) == model.results

  jobs = state.jobs.all().to_list().map(((key, job)) => ModelJob {
    instrument: key.0,
    material: match job.material {
      :ore(sample, _) => sample
      :control(:blank) => "blank"
      :control(:standard(standard)) => standard.name
    },
    standard: if job.material is :control(:standard(it)) {
      ModelStandard { name: it.name, grade: it.grade.units, sd: it.sd.units }
    } else {
      none
    },
    reading: job.reading?.units,
    status: job.status.describe(),
  })

  expect jobs == model.jobs.sorted_by(job => job.instrument[..])
}

fn expect_rules_kept(before: State, after: State, now: Moment) {
  var tx = saved_state.fake_tx("", now)
  saved_state.run_rules(before, after, edit tx)
  expect tx.broken_rule is none
}

fn pick<T: Copy>(edit rng: Rng, choices: [T]) -> T {
  rng.choice(choices) else panic("there's a choice")
}

// Two plans often have a standard of the same name, with a different grade or deviation.
fn draw_plan(edit rng: Rng) -> ModelPlan {
  names: List<Name> =
    pick(edit rng, [["low", "high"], ["low"], ["high", "low"], ["low", "mid", "high"]])
  ModelPlan {
    standards: names.map(name => ModelStandard {
      name,
      grade: (if name == "low" { 1_000 } else { 20_000 }) + pick(edit rng, [0, 0, 25]),
      sd: pick(edit rng, [10, 10, 7, 20]),
    }),
    blank: pick(edit rng, [30, 15, 50]),
    sudden: pick(edit rng, [30, 30, 25, 40]),
    drift: match rng.below(6) {
      5 => []
      4 => [(3, 5)]
      3 => [(6, 0), (2, 15)]
      else => [(2, 20), (4, 10), (10, 0)]
    },
    stretch_size: pick(edit rng, [3, 1, 2, 6]),
    timeout: pick(edit rng, [30, 1, 60]),
    max_spoiled: pick(edit rng, [3, 1, 2, 100]),
    max_strikes: pick(edit rng, [5, 1, 2, 3, 100]),
  }
}

fn to_moment(minute: Int) -> Moment { Moment.epoch() + 1m * minute }

fn to_grade(ppm: Int) -> Grade { Grade.of(Percent.units(ppm)) else panic("it's in range") }

fn to_sigmas(tenths: Int) -> SigmaLimit {
  SigmaLimit.of(Sigmas.units(10 * tenths)) else panic("it's in range")
}

fn ModelPlan.to_plan(self) -> Plan {
  Plan {
    standards: @standards.map(it => Standard {
      name: it.name,
      grade: to_grade(it.grade),
      sd: to_grade(it.sd),
    }),
    limits: Limits {
      blank: to_grade(@blank),
      sudden_sigmas: to_sigmas(@sudden),
      drift: @drift.map(((readings, limit)) => DriftRule { readings, sigmas: to_sigmas(limit) }),
    },
    stretch_size: @stretch_size,
    timeout_minutes: @timeout,
    max_spoiled: @max_spoiled,
    max_strikes: @max_strikes,
  }
}

// Most readings are close to the instrument's bias. A few are at a limit, wild or missing. One
// sample in five is hard to read.
fn draw_reading(edit rng: Rng, plan: ModelPlan, job: ModelJob, bias: Int) -> Int? {
  is_hard = job.material.ends_with("1") or job.material.ends_with("6")
  if is_hard and rng.below(4) > 0 {
    return if rng.below(2) == 0 { none } else { 2_000_000 }
  }

  grade = if job.is_ore() { rng.below(50_000) } else { job.standard?.grade else 0 }
  match rng.below(40) {
    39 => none
    38 => grade + pick(edit rng, [-100_000, 2_000_000])
    34..=37 => {
      beyond = rng.below(2)
      if job.is_ore() {
        return pick(edit rng, [-plan.blank - beyond, 1_000_000 + beyond])
      }

      tenths = pick(edit rng, [plan.sudden] + plan.drift.map(rule => rule.1))
      limit = if job.standard is some(known) { tenths * known.sd / 10 } else { plan.blank }
      grade + pick(edit rng, [1, -1]) * (limit + beyond)
    }
    else => grade + bias + rng.below(5) - 2
  }
}

const orders: List<Str> = ["STOP", "PARK", "PARK", "RESUME"]

// Gives one of the lab's orders to both. A stopped instrument is mostly resumed.
fn give_order(edit rng: Rng, edit state: State, edit model: Model, name: Name, minute: Int) {
  (plan, now) = (model.plan.to_plan(), to_moment(minute))
  is_stopped = model.mode(name) == "stopped"
  order = if is_stopped and rng.below(3) > 0 { "RESUME" } else { pick(edit rng, orders) }
  if order == "STOP" {
    stop(edit state, plan, name, now)
    model.stop(name, "stop", minute)
  } else if order == "PARK" {
    park(edit state, plan, name, now)
    model.park(name)
  } else if is_stopped {
    kind = pick(edit rng, ["resume", "recalibrated"])
    resume(edit state, plan, name, kind == "recalibrated", now)
    model.resume(name, kind, minute)
  } else {
    expect resume(edit state, plan, name, rng.below(2) == 0, now) fails Rejection.running
  }
}

// Rushes one of the latest samples in both, whatever its stage.
fn rush_any(edit rng: Rng, edit state: State, edit model: Model) {
  sample = rng.choice(model.samples.last_items(8)) else return
  if sample.stage is "released" | "flagged" {
    expect rush(edit state, sample.name) fails Rejection.closed
  } else {
    rush(edit state, sample.name)
    model.rushed.push_unique(sample.name)
  }
}

// Takes 250 steps in both, compares them after each, and returns the model as it ends.
fn run_lab(seed: u64) -> Model {
  var rng = random.new(seed)
  biases = [pick(edit rng, [0, 3, -3]), pick(edit rng, [0, 12, -21])]
  steps_per_plan = pick(edit rng, [1_000, 60, 15])
  steps_per_order = pick(edit rng, [1_000, 40, 12])
  steps_per_rush = pick(edit rng, [1_000, 20, 4])
  var state = State {}, model = Model { plan: draw_plan(edit rng) }, minute = 0
  var plan = model.plan.to_plan()
  for _ in 0..250 {
    if rng.below(steps_per_plan) == 1 {
      model.plan = draw_plan(edit rng)
      plan = model.plan.to_plan()
    }

    if rng.below(steps_per_rush) == 1 {
      unrushed = copy state
      rush_any(edit rng, edit state, edit model)
      expect_rules_kept(unrushed, state, to_moment(minute))
    }

    before = copy state
    which = rng.below(2)
    name = instrument_names[which]
    if rng.below(80) == 79 { minute += pick(edit rng, [1, 29, 30]) }
    now = to_moment(minute)
    if minute >= (model.deadlines.get(name) else 0) { model.time_out(name, minute) }

    if rng.below(10) == 0 {
      sample = Name.of("S{model.samples.size}") else panic("that's a name")
      portions = pick(edit rng, [1, 2, 3, 8])
      expire_if_overdue(edit state, plan, name, now)
      submit(edit state, sample, Grams(10 * portions + 5), 10)
      model.samples.push(ModelSample { name: sample, portions })
    } else if rng.below(if model.mode(name) == "stopped" { 2 } else { steps_per_order }) == 1 {
      give_order(edit rng, edit state, edit model, name, minute)
    } else if model.open_job(name) is some(index) and rng.below(10) < 9 {
      ppm = draw_reading(edit rng, model.plan, model.jobs[index], biases[which])
      reading: Reading? = if ppm is some(units) { Reading.of(Percent.units(units)) } else { none }
      status = record(edit state, plan, (name, model.jobs_of(name).size), reading, now)
      model.answer(name, index, ppm, minute)
      expect status.describe() == model.jobs[index].status
    } else {
      assignment = next_job(edit state, plan, name, now)
      model.next(name, minute)
      expect assignment == model.assignment(name)
    }

    model.finish_parking(name, minute)
    expect_rules_kept(before, state, now)
    expect_agreement(state, model)
  }

  model
}

test "the commands agree with the model, and never break a rule" (seed: u64) {
  set_time_limit(120s)
  _ = run_lab(seed)
}

// Generated seeds can repeat, so this has 200 that differ.
test "the model's runs reach every status, stage and event" {
  set_time_limit(120s)
  var reached = Set<Text>()
  for seed in 0..200 {
    model = run_lab(u64(seed))
    for job in model.jobs { reached.add(job.status) }
    for event in model.events { reached.add("{event.kind} event") }
    for sample in model.samples {
      is_set_aside = sample.stage == "flagged" and sample.portions > 0
      if model.rushed.has(sample.name) { reached.add("rushed {sample.stage}") }
      reached.add(if is_set_aside { "flagged with a portion" } else { "{sample.stage} sample" })
    }
  }

  expect reached.keys().sorted() == [
    "doubted",
    "expired",
    "failed blank",
    "failed drift",
    "failed fault",
    "failed sudden",
    "flagged sample",
    "flagged with a portion",
    "measuring sample",
    "open",
    "park event",
    "passed",
    "provisional",
    "recalibrated event",
    "released",
    "released sample",
    "resume event",
    "rushed flagged",
    "rushed measuring",
    "rushed released",
    "rushed waiting",
    "spoiled",
    "stop event",
    "strikes event",
    "waiting sample",
  ]
}
