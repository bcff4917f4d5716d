// The stored data, and the rules that every change to it has to follow.
import server/rules
import server/saved_state
import server/store
import ./changes
import ./controls { Point }
import ./events { Event, EventKey }
import ./instruments { Instrument, JobNumber }
import ./jobs { Job, JobKey }
import ./rejection { Rejection }
import ./samples { Sample }
import ./units { Name, Reading }
import ./specs/promises

pub data SampleIndexes {
  queue: store.Index<(Int, Int)>,
  rushed: store.Index<Int>,  // by place, until they're released or flagged
  flagged: store.Index<Name>,
}

pub SampleIndexes is store.Indexes<Name, Sample> {
  fn add_keys(edit self, name: Name, sample: Sample) {
    if sample.stage is :waiting { @queue.add(sample.turn()) }
    if sample.stage is :waiting | :measuring and sample.rush_place is some(place) {
      @rushed.add(place)
    }

    if sample.stage is :flagged { @flagged.add(name) }
  }
}

pub data JobIndexes {
  chart: store.Index<(Name, Name)>,   // by instrument and standard
  history: store.Index<(Name, Int)>,  // by sample and attempt
}

pub JobIndexes is store.Indexes<JobKey, Job> {
  fn add_keys(edit self, key: JobKey, job: Job) {
    if job.material is :ore(sample, attempt) { @history.add((sample, attempt)) }
    if job.material is :control(:standard(standard)) and job.reading is not none {
      @chart.add((key.0, standard.name))
    }
  }
}

// One line of the results feed. They're numbered from 1, in the order of their release.
pub data Assay { sample: Name, grade: Reading, instrument: Name, job: JobNumber }

pub data AssayIndexes { sample: store.Index<Name> }

pub AssayIndexes is store.Indexes<Int, Assay> {
  // No sample gets two results.
  fn add_keys(edit self, _number: Int, assay: Assay) { @sample.add_unique(assay.sample) }
}

pub type State {
  pub samples: store.Table<Name, Sample, store.OnDisk, SampleIndexes> = store.Table(),
  pub instruments: store.Table<Name, Instrument> = store.Table(),
  pub jobs: store.Table<JobKey, Job, store.OnDisk, JobIndexes> = store.Table(),
  pub results: store.Table<Int, Assay, store.OnDisk, AssayIndexes> = store.Table(),
  pub events: store.Table<EventKey, Event, store.OnDisk> = store.Table(),
}

pub State is store.Tables

pub const database = saved_state.Database<State>.new()

// Runs a command on a draft of the State, with the time, and returns its result once the draft is
// on disk. Nothing is saved if the command fails. No rule depends on who the caller is.
pub fn save_change<T: Copy + Owned, E: Copy + Owned>(
  command: fn(edit State, Moment) -> T fails E,
) -> T {
  database.change(rules.no_caller(), (state, tx) => command(edit state, tx.now))
}

pub State is saved_state.Stored {
  // This runs after every change, and nothing is saved if a rule is broken.
  fn rules(before: State, after: State, edit tx: saved_state.Tx) {
    // First come the rules that are proved of every command, and checked as the server runs too.
    // Stet wants each one's `proved require` directly under it.
    readings_stay = tx.keeps_rule(
      "a reading or a verdict is never changed or removed",
      changes.readings_stay(before, after),
    )
    proved require readings_stay

    results_stay =
      tx.keeps_rule("a result is never changed or removed", changes.results_stay(before, after))
    proved require results_stay

    events_stay =
      tx.keeps_rule("an event is never changed or removed", changes.events_stay(before, after))
    proved require events_stay

    samples_stay = tx.keeps_rule(
      "a sample is kept, and loses a portion to each attempt",
      changes.samples_stay(before, after),
    )
    proved require samples_stay

    jobs_begin_open = tx.keeps_rule("a new job is open", changes.jobs_begin_open(before, after))
    proved require jobs_begin_open

    rounds_are_listed = tx.keeps_rule(
      "a new blank lists its round's standards",
      changes.rounds_are_listed(before, after),
    )
    proved require rounds_are_listed

    // These rules aren't proved, and are only checked as the server runs.
    tx.guard_rule(
      "a round that passes has left out no control",
      changes.rounds_are_whole(before, after),
    )
    tx.guard_rule(
      "a result lies between two rounds that passed, with no event between",
      changes.results_are_supported(before, after),
    )
    tx.guard_rule(
      "a failure requeues or flags every sample since the last good round",
      changes.failures_are_followed_up(before, after),
    )
    tx.guard_rule("a sample, its jobs and its result agree", changes.records_agree(before, after))
    tx.guard_rule(
      "samples are handed out in order, with the rushed ones first",
      changes.samples_go_in_turn(before, after),
    )

    // The promises are only proved, and never run, since they're about every row.
    if not tx.skips_proof {
      proved require promises.keeps_promises(before, after)
    }
  }
}

pub fn State.sample(self, name: Name) -> Sample { @samples.get(name) else fail Rejection.missing }

// For a sample that the stored data refers to.
pub fn State.known_sample(self, name: Name) -> Sample {
  @samples.get(name) else panic("a sample is never removed")
}

pub fn State.first_in_queue(self) -> Name? { @samples.all_by(it => it.queue).limit(1).keys().pop() }

// Returns the last place that a waiting or measuring sample has among the rushed, if any has one.
pub fn State.last_rush_place(self) -> Int? {
  @samples.all_by(it => it.rushed).reversed().limit(1).values().pop()?.rush_place
}

pub fn State.instrument(self, name: Name) -> Instrument { @instruments.get(name) else Instrument() }

// An instrument is known if it has a token now, or was ever saved, which takes a job or an event.
pub fn State.check_known(self, name: Name, with_tokens: [Name]) {
  if not @instruments.has(name) and not with_tokens.has(name) { fail Rejection.missing }
}

pub fn State.job(self, key: JobKey) -> Job { @jobs.get(key) else fail Rejection.missing }

// For a job that the stored data refers to.
pub fn State.known_job(self, key: JobKey) -> Job {
  @jobs.get(key) else panic("a job is never removed")
}

// Returns an instrument's latest readings of a standard, newest first, including those that failed.
// It leaves out any from before the instrument was last recalibrated.
pub fn State.chart(self, instrument: Name, standard: Name, size: Int) -> List<Point> {
  readings = @jobs.all_with_key(it => it.chart, (instrument, standard))
  last_excluded: JobKey = (instrument, @instrument(instrument).recalibrated_after)
  latest = readings.after(last_excluded).reversed().limit(size)
  latest.values().map(job => match (job.material, job.reading) {
    (:control(:standard(certified)), some(reading)) => Point { standard: certified, reading }
    else => panic("a chart has only readings of standards")
  })
}
