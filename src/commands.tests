// Compares the commands with a plain model of the lab, which calls none of their code. Its readings
// are whole parts per million, and its time is in minutes.
import sim
import server/saved_state
import ./controls { Limits, Standard }
import ./units { Grams, Percent }

const lab_plan: Plan = Plan {
  standards: [
    Standard { name: "low", grade: 0.1, sd: 0.001 },
    Standard { name: "high", grade: 2, sd: 0.001 },
  ],
  limits: Limits { blank: 0.003 },
  stretch_size: 3,
}

data ModelSample { name: Name, portions: Int, stage: Text = "waiting" }

data ModelJob {
  instrument: Name,
  material: Text,  // "blank", "low", "high" or a sample's name
  reading: Int? = none,
  status: Text = "open",
}

data Model {
  samples: List<ModelSample> = [],
  jobs: List<ModelJob> = [],
  results: List<(Text, Int?)> = [],

  // What each instrument has done since it last went wrong, and when it last did anything.
  trails: Map<Text, List<Text>> = Map(),
  active_at: Map<Text, Int> = Map(),
}

fn known_grade(material: Str) -> Int? {
  match material {
    "blank" => 0
    "low" => 1_000
    "high" => 20_000
    else => none
  }
}

fn Model.jobs_of(self, name: Name) -> List<ModelJob> { @jobs.filter(job => job.instrument == name) }

fn Model.open_job(self, name: Name) -> Int? {
  @jobs.find_where(job => job.instrument == name and job.status == "open")
}

fn Model.next(edit self, name: Name, minute: Int) {
  if @open_job(name) is not none { return }
  trail = @trails.get_or_insert(name, [])[..].join(" ")
  waiting = @samples.find_where(sample => sample.stage == "waiting")
  has_room =
    trail.ends_with("high") or trail.ends_with("ore") and not trail.ends_with("ore ore ore")
  material: Text = if trail.ends_with("blank") {
    "low"
  } else if trail.ends_with("low") {
    "high"
  } else if has_room and waiting is some(index) {
    @samples[index].portions -= 1
    @samples[index].stage = "measuring"
    @samples[index].name
  } else if waiting is not none or trail.ends_with("ore") or trail.ends_with("spoiled") {
    "blank"
  } else {
    return
  }

  @jobs.push(ModelJob { instrument: name, material })
  @active_at[name] = minute
}

fn Model.answer(edit self, name: Name, index: Int, reading: Int?, minute: Int) {
  @active_at[name] = minute
  @jobs[index].reading = reading
  material = copy @jobs[index].material
  if known_grade(material) is none {
    is_usable = reading is some(ppm) and -30 <= ppm <= 1_000_000
    @jobs[index].status = if is_usable { "provisional" } else { "spoiled" }
    @trails.get_or_insert(name, []).push(if is_usable { "ore" } else { "spoiled" })
    if not is_usable { @send_back(material) }
    return
  }

  @jobs[index].status = if reading is none { "failed fault" } else { @verdict(name, material) }
  if @jobs[index].status != "passed" { return @go_wrong(name) }
  @trails.get_or_insert(name, []).push(material)
  if material != "high" { return }
  for edit job in @jobs {
    if job.instrument != name or job.status != "provisional" { continue }
    job.status = "released"
    @results.push((job.material, job.reading))
    for edit sample in @samples {
      if sample.name == job.material { sample.stage = "released" }
    }
  }
}

// Both standards have a deviation of 10 ppm.
fn Model.verdict(self, name: Name, material: Str) -> Text {
  grade = known_grade(material) else panic("it's a control")
  readings = @jobs_of(name).filter(job => job.material == material).filter_map(job => job.reading)
  errors = readings.map(ppm => ppm - grade)
  if errors[errors.size - 1].abs() > 30 {
    return if material == "blank" { "failed blank" } else { "failed sudden" }
  }

  for (count, limit) in [(2, 20), (4, 10), (10, 0)] {
    run = errors.last_items(count)
    is_drift =
      run.count(error => error > limit) == count or run.count(error => error < -limit) == count
    if material != "blank" and is_drift { return "failed drift" }
  }

  "passed"
}

fn Model.go_wrong(edit self, name: Name) {
  @trails[name] = []
  for index in 0..@jobs.size {
    job = copy @jobs[index]
    if job.instrument != name or job.status is not "open" | "provisional" { continue }
    @jobs[index].status = if job.status == "open" { "expired" } else { "doubted" }
    @send_back(job.material)
  }
}

fn Model.send_back(edit self, name: Str) {
  for edit sample in @samples {
    if sample.name == name {
      sample.stage = if sample.portions > 0 { "waiting" } else { "flagged" }
    }
  }
}

fn expect_agreement(state: State, model: Model) {
  for sample in model.samples {
    expect state.sample(sample.name).stage.name == sample.stage
    expect state.sample(sample.name).remaining == Grams(10 * sample.portions + 5)
  }

  results = state.results.all().values()
  expect results.map(it => (Text(it.sample), some(it.grade.units))) == model.results

  jobs = state.jobs.all().to_list().map(((key, job)) => ModelJob {
    instrument: key.0,
    material: match job.material {
      :ore(sample, _) => sample
      :control(:blank) => "blank"
      :control(:standard(standard)) => standard.name
    },
    reading: job.reading?.units,
    status: job.status.describe(),
  })

  expect jobs == model.jobs.sorted_by(job => job.instrument[..])
}

// Most readings are close to the instrument's bias, and a few are wild or missing.
fn draw_reading(material: Str, bias: Int) -> Int? {
  grade = known_grade(material) else Sim.below(50_000)
  match Sim.below(40) {
    39 => none
    38 => grade + sim.one_of([-31, 31, -100_000, 2_000_000])
    35..=37 => grade + sim.one_of([-30, -21, -20, 20, 21, 30])
    else => grade + bias + Sim.below(5) - 2
  }
}

test "the commands agree with the model, and never break a rule" {
  set_time_limit(120s)
  simulate(() => {
    names: List<Name> = ["icp", "xrf"]
    biases = [sim.one_of([0, 3, -3]), sim.one_of([0, 12, -21])]
    var state = State {}, model = Model {}, minute = 0
    for _ in 0..250 {
      before = copy state
      which = Sim.below(2)
      name = names[which]
      if Sim.below(80) == 79 { minute += sim.one_of([1, 29, 30]) }
      now = Moment.epoch() + 1m * minute
      if minute >= (model.active_at.get(name) else 0) + 30 { model.go_wrong(name) }

      if Sim.below(10) == 0 {
        sample = Name.of("S{model.samples.size}") else panic("that's a name")
        portions = 1 + Sim.below(3)
        expire_if_overdue(edit state, name, now)
        submit(edit state, sample, Grams(10 * portions + 5), 10)
        model.samples.push(ModelSample { name: sample, portions })
      } else if model.open_job(name) is some(index) and Sim.below(10) < 9 {
        ppm = draw_reading(model.jobs[index].material, biases[which])
        reading: Reading? = if ppm is some(units) { Reading.of(Percent.units(units)) } else { none }
        status = record(edit state, lab_plan, (name, model.jobs_of(name).size), reading, now)
        model.answer(name, index, ppm, minute)
        expect status.describe() == model.jobs[index].status
      } else {
        number = next_job(edit state, lab_plan, name, now)
        model.next(name, minute)
        expect number == model.open_job(name).map(_ => model.jobs_of(name).size)
      }

      var tx = saved_state.fake_tx("", now)
      saved_state.run_rules(before, state, edit tx)
      expect tx.broken_rule is none
      expect_agreement(state, model)
    }
  })
}
