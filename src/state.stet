// The stored data, and the rules that every change to it has to follow.
import server/saved_state
import server/store
import ./instruments { Instrument }
import ./jobs { Job, JobKey }
import ./rejection { Rejection }
import ./samples { Sample }
import ./units { Name }

pub data SampleIndexes { queue: store.Index<Int> }

pub SampleIndexes is store.Indexes<Name, Sample> {
  fn add_keys(edit self, _name: Name, sample: Sample) {
    if sample.stage is :waiting { @queue.add(sample.arrival) }
  }
}

pub type State {
  pub samples: store.Table<Name, Sample, store.OnDisk, SampleIndexes> = store.Table(),
  pub instruments: store.Table<Name, Instrument> = store.Table(),
  pub jobs: store.Table<JobKey, Job, store.OnDisk> = store.Table(),
}

pub State is store.Tables

pub const database = saved_state.Database<State>.new()

pub State is saved_state.Stored {
  fn rules(_before: State, _after: State, edit _tx: saved_state.Tx) {}
}

pub fn State.sample(self, name: Name) -> Sample { @samples.get(name) else fail Rejection.missing }

pub fn State.first_in_queue(self) -> Name? { @samples.all_by(it => it.queue).limit(1).keys().pop() }

pub fn State.instrument(self, name: Name) -> Instrument { @instruments.get(name) else Instrument() }

// For a job that the stored data refers to.
pub fn State.known_job(self, key: JobKey) -> Job {
  @jobs.get(key) else panic("a job is never removed")
}
