// Checks a change against the log of jobs, as an auditor would. It doesn't consult an Instrument,
// so a mistake in that bookkeeping can't be repeated here.
import ./controls { Standard }
import ./instruments { JobNumber }
import ./jobs { Job, JobKey, Status }
import ./samples { Sample, Stage }
import ./state { Assay, State }
import ./units { Name }

// A job is answered once, and can't pass or be held without a reading. After that, all that can
// change is that provisional ore is settled.
pub fn job_may_become(was: Job, job: Job) -> Bool {
  if job.material != was.material or job.started != was.started { return false }
  if job.standards != was.standards { return false }
  match was.status {
    :open => job.reading is not none or job.status is :open | :expired | :spoiled | :failed(:fault)
    :provisional => job.reading == was.reading and job.status is :provisional | :released | :doubted
    :released | :doubted | :spoiled | :expired | :passed(_) | :failed(_) => job == was
  }
}

// A sample keeps its place, and any that it has among the rushed. It only loses material as it's
// handed out, and stays released or flagged.
pub fn sample_may_become(was: Sample, sample: Sample) -> Bool {
  if was.stage is :released | :flagged { return sample == was }
  if sample.arrival != was.arrival or sample.portion != was.portion { return false }
  if was.rush_place is not none and sample.rush_place != was.rush_place { return false }
  if sample.attempts == was.attempts {
    return sample.remaining == was.remaining
      and (was.stage is :measuring or sample.stage is :waiting)
  }

  was.stage is :waiting
    and sample.stage is :measuring
    and sample.attempts == was.attempts + 1
    and sample.remaining == was.remaining - was.portion
}

// Whether a sample that has just been handed out was due before the first that's still waiting.
pub fn went_in_turn(state: State, sample: Sample) -> Bool {
  first = state.first_in_queue() else return true
  goes_before(sample, state.known_sample(first))
}

fn goes_before(one: Sample, other: Sample) -> Bool {
  match (one.rush_place, other.rush_place) {
    (some(place), some(other_place)) => place < other_place
    (some(_), none) => true
    (none, some(_)) => false
    (none, none) => one.arrival < other.arrival
  }
}

// Whether the round that ends with this job is a blank and then just the standards that the blank
// lists, all of which passed.
pub fn is_whole_round(state: State, last: JobKey) -> Bool {
  var measured = List<Standard>()
  for number in reverse 1..=last.1 {
    job = state.jobs.get((last.0, number)) else return false
    if job.status != :passed(number == last.1) { return false }
    match job.material {
      :control(:standard(standard)) => measured.insert(0, standard)
      // A blank from before the log listed standards can only show that some were measured.
      :control(:blank) if job.standards.is_empty() => return not measured.is_empty()
      :control(:blank) => return measured == job.standards
      :ore(_, _) => return false
    }
  }

  false
}

// Whether a result is a reading that was taken of its sample, between two rounds that passed,
// with no event between those.
pub fn is_supported(state: State, assay: Assay) -> Bool {
  key: JobKey = (assay.instrument, assay.job)
  job = state.jobs.get(key) else return false
  job.material is :ore(sample, _)
    and sample == assay.sample
    and job.reading == assay.grade
    and job.status is :released
    and good_round_before(state, key) is some(opened)
    and good_round_after(state, key) is some(closed)
    and not has_event_between(state, key.0, opened, closed)
}

// This and the next return the last job of the round.
fn good_round_before(state: State, key: JobKey) -> JobNumber? {
  for row in state.jobs.all().under(key.0).before(key).reversed() {
    status = row.value().status
    if status is not :released {
      return if status is :passed(true) { row.key().1 } else { none }
    }
  }

  none
}

fn good_round_after(state: State, key: JobKey) -> JobNumber? {
  for row in state.jobs.all().under(key.0).after(key) {
    status = row.value().status
    if status is not :released | :spoiled | :passed(false) {
      return if status is :passed(true) { row.key().1 } else { none }
    }
  }

  none
}

fn has_event_between(state: State, name: Name, earlier: JobNumber, later: JobNumber) -> Bool {
  for row in state.events.all().under(name).reversed() {
    last_job = row.value().last_job
    if last_job < later { return last_job >= earlier }
  }

  false
}

// Whether a job that has just gone wrong was followed up. A failure has to doubt all the ore since
// the last good round, and ore whose reading is lost has to be requeued or flagged.
pub fn is_followed_up(state: State, key: JobKey, job: Job) -> Bool {
  if job.status is :failed(_) | :expired and not is_stretch_doubted(state, key) { return false }
  if job.status is :doubted | :spoiled | :expired and job.material is :ore(sample, _) {
    return state.samples.get(sample)?.stage is some(:waiting | :flagged)
  }

  true
}

fn is_stretch_doubted(state: State, key: JobKey) -> Bool {
  for row in state.jobs.all().under(key.0).before(key).reversed() {
    match row.value().status {
      :passed(true) => return true
      :failed(_) | :expired => return true  // What came before was checked at that time.
      :passed(false) | :doubted | :spoiled => {}
      :open | :provisional | :released => return false
    }
  }

  true
}

// Whether a sample's stage is what its latest job says, and the attempt before that is over.
pub fn sample_has_its_job(state: State, name: Name, was: Sample?, sample: Sample) -> Bool {
  if sample.attempts == 0 { return sample.stage is :waiting }
  is_retry = sample.attempts > 1 and was?.attempts != sample.attempts
  attempt_shows(state, name, sample.attempts, sample.stage)
    and (not is_retry or attempt_shows(state, name, sample.attempts - 1, :waiting))
}

fn attempt_shows(state: State, name: Name, attempt: Int, stage: Stage) -> Bool {
  jobs = state.jobs.all_with_key(it => it.history, (name, attempt)).values()
  jobs.size == 1 and goes_with(jobs[0].status, stage)
}

// Whether a job of ore is one attempt at its sample, with the stage and the result that it implies.
pub fn job_has_its_sample(state: State, key: JobKey, was: Job?, job: Job) -> Bool {
  :ore(name, attempt) =
    job.material else return job.status is :open | :expired | :passed(_) | :failed(_)

  sample = state.samples.get(name) else return false
  if not (1 <= attempt <= sample.attempts) { return false }
  if was is none and state.jobs.count_by(it => it.history, (name, attempt)) != 1 { return false }
  if attempt < sample.attempts { return goes_with(job.status, :waiting) }
  goes_with(job.status, sample.stage)
    and (job.status is not :released or has_result(state, name, key))
}

fn has_result(state: State, name: Name, key: JobKey) -> Bool {
  results = state.results.all_with_key(it => it.sample, name).values()
  results.any(assay => (assay.instrument, assay.job) == key)
}

table goes_with(status: Status, stage: Stage) -> Bool {
  :open or :provisional            | :measuring           => true
  :released                        | :released            => true
  :doubted or :spoiled or :expired | :waiting or :flagged => true
  _                                | _                    => false
}
