// The stored data, and the rules that every change to it has to follow.
import server/rules
import server/saved_state
import server/store
import ./audit
import ./controls { Point }
import ./events { Event, EventKey }
import ./instruments { Instrument, JobNumber }
import ./jobs { Job, JobKey }
import ./rejection { Rejection }
import ./samples { Sample }
import ./units { Name, Reading }
import ./specs/promises

pub data SampleIndexes {
  queue: store.Index<(Int, Int)>,
  rushed: store.Index<Int>,  // by place, until they're released or flagged
  flagged: store.Index<Name>,
}

pub SampleIndexes is store.Indexes<Name, Sample> {
  fn add_keys(edit self, name: Name, sample: Sample) {
    if sample.stage is :waiting { @queue.add(sample.turn()) }
    if sample.stage is :waiting | :measuring and sample.rush_place is some(place) {
      @rushed.add(place)
    }

    if sample.stage is :flagged { @flagged.add(name) }
  }
}

pub data JobIndexes {
  chart: store.Index<(Name, Name)>,   // by instrument and standard
  history: store.Index<(Name, Int)>,  // by sample and attempt
}

pub JobIndexes is store.Indexes<JobKey, Job> {
  fn add_keys(edit self, key: JobKey, job: Job) {
    if job.material is :ore(sample, attempt) { @history.add((sample, attempt)) }
    if job.material is :control(:standard(standard)) and job.reading is not none {
      @chart.add((key.0, standard.name))
    }
  }
}

// One line of the results feed. They're numbered from 1, in the order of their release.
pub data Assay { sample: Name, grade: Reading, instrument: Name, job: JobNumber }

pub data AssayIndexes { sample: store.Index<Name> }

pub AssayIndexes is store.Indexes<Int, Assay> {
  // No sample gets two results.
  fn add_keys(edit self, _number: Int, assay: Assay) { @sample.add_unique(assay.sample) }
}

pub type State {
  pub samples: store.Table<Name, Sample, store.OnDisk, SampleIndexes> = store.Table(),
  pub instruments: store.Table<Name, Instrument> = store.Table(),
  pub jobs: store.Table<JobKey, Job, store.OnDisk, JobIndexes> = store.Table(),
  pub results: store.Table<Int, Assay, store.OnDisk, AssayIndexes> = store.Table(),
  pub events: store.Table<EventKey, Event, store.OnDisk> = store.Table(),
}

pub State is store.Tables

pub const database = saved_state.Database<State>.new()

// Runs a command on a draft of the State, with the time, and returns its result once the draft is
// on disk. Nothing is saved if the command fails. No rule depends on who the caller is.
pub fn save_change<T: Copy + Owned, E: Copy + Owned>(
  command: fn(edit State, Moment) -> T fails E,
) -> T {
  database.change(rules.no_caller(), (state, tx) => command(edit state, tx.now))
}

pub State is saved_state.Stored {
  // This runs after every change, and nothing is saved if a rule is broken.
  fn rules(before: State, after: State, edit tx: saved_state.Tx) {
    readings_stay = after.jobs.all_changes(before.jobs, (_, old_job, new_job) => {
      was = old_job else return true
      new_job is some(job) and audit.job_may_become(was, job)
    })

    kept_readings =
      tx.keeps_rule("a reading or a verdict is never changed or removed", readings_stay)
    proved require kept_readings

    results_stay = after.results.all_old_rows(before.results, _ => false)
    kept_results = tx.keeps_rule("a result is never changed or removed", results_stay)
    proved require kept_results

    events_stay = after.events.all_old_rows(before.events, _ => false)
    kept_events = tx.keeps_rule("an event is never changed or removed", events_stay)
    proved require kept_events

    samples_stay = after.samples.all_changes(before.samples, (_, old_sample, new_sample) => {
      was = old_sample else return true
      new_sample is some(sample) and audit.sample_may_become(was, sample)
    })

    kept_samples =
      tx.keeps_rule("a sample is kept, and loses a portion to each attempt", samples_stay)
    proved require kept_samples

    jobs_begin_open = after.jobs.all_changes(before.jobs, (_, old_job, new_job) => {
      job = new_job else return true
      old_job is not none or job.status is :open
    })

    kept_openings = tx.keeps_rule("a new job is open", jobs_begin_open)
    proved require kept_openings

    rounds_are_listed = after.jobs.all_changes(before.jobs, (_, old_job, new_job) => {
      job = new_job else return true
      old_job is not none or job.material is not :control(:blank) or not job.standards.is_empty()
    })

    kept_lists = tx.keeps_rule("a new blank lists its round's standards", rounds_are_listed)
    proved require kept_lists

    rounds_are_whole = after.jobs.all_changes(
      before.jobs,
      (key, _, job) => job?.status is not some(:passed(true)) or audit.is_whole_round(after, key),
    )
    tx.guard_rule("a round that passes has left out no control", rounds_are_whole)

    are_supported = after.results.all_changes(
      before.results,
      (_, _, assay) => assay is not some(added) or audit.is_supported(after, added),
    )
    tx.guard_rule(
      "a result lies between two rounds that passed, with no event between",
      are_supported,
    )

    are_followed_up = after.jobs.all_changes(
      before.jobs,
      (key, _, job) => job is not some(changed) or audit.is_followed_up(after, key, changed),
    )
    tx.guard_rule(
      "a failure requeues or flags every sample since the last good round",
      are_followed_up,
    )

    samples_agree = after.samples.all_changes(before.samples, (name, was, sample) => {
      sample is not some(changed) or audit.sample_has_its_job(after, name, was, changed)
    })

    jobs_agree = after.jobs.all_changes(before.jobs, (key, was, job) => {
      job is not some(changed) or audit.job_has_its_sample(after, key, was, changed)
    })

    tx.guard_rule("a sample, its jobs and its result agree", samples_agree and jobs_agree)

    went_in_turn = after.samples.all_changes(before.samples, (_, was, sample) => {
      changed = sample else return true
      changed.attempts == (was?.attempts else 0) or audit.went_in_turn(after, changed)
    })

    tx.guard_rule("samples are handed out in order, with the rushed ones first", went_in_turn)

    // This is about every row, so it's proved and never run.
    if not tx.skips_proof {
      proved require promises.keeps_promises(before, after)
    }
  }
}

pub fn State.sample(self, name: Name) -> Sample { @samples.get(name) else fail Rejection.missing }

// For a sample that the stored data refers to.
pub fn State.known_sample(self, name: Name) -> Sample {
  @samples.get(name) else panic("a sample is never removed")
}

pub fn State.first_in_queue(self) -> Name? { @samples.all_by(it => it.queue).limit(1).keys().pop() }

// Returns the last place that a waiting or measuring sample has among the rushed, if any has one.
pub fn State.last_rush_place(self) -> Int? {
  @samples.all_by(it => it.rushed).reversed().limit(1).values().pop()?.rush_place
}

pub fn State.instrument(self, name: Name) -> Instrument { @instruments.get(name) else Instrument() }

// An instrument is known if it has a token now, or was ever saved, which takes a job or an event.
pub fn State.check_known(self, name: Name, with_tokens: [Name]) {
  if not @instruments.has(name) and not with_tokens.has(name) { fail Rejection.missing }
}

pub fn State.job(self, key: JobKey) -> Job { @jobs.get(key) else fail Rejection.missing }

// For a job that the stored data refers to.
pub fn State.known_job(self, key: JobKey) -> Job {
  @jobs.get(key) else panic("a job is never removed")
}

// Returns an instrument's latest readings of a standard, newest first, including those that failed.
// It leaves out any from before the instrument was last recalibrated.
pub fn State.chart(self, instrument: Name, standard: Name, size: Int) -> List<Point> {
  readings = @jobs.all_with_key(it => it.chart, (instrument, standard))
  last_excluded: JobKey = (instrument, @instrument(instrument).recalibrated_after)
  latest = readings.after(last_excluded).reversed().limit(size)
  latest.values().map(job => match (job.material, job.reading) {
    (:control(:standard(certified)), some(reading)) => Point { standard: certified, reading }
    else => panic("a chart has only readings of standards")
  })
}
