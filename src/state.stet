// The stored data, and the rules that every change to it has to follow.
import server/saved_state
import server/store
import ./rejection { Rejection }
import ./samples { Sample }
import ./units { Name }

pub type State { pub samples: store.Table<Name, Sample, store.OnDisk> = store.Table() }

pub State is store.Tables

pub const database = saved_state.Database<State>.new()

pub State is saved_state.Stored {
  fn rules(_before: State, _after: State, edit _tx: saved_state.Tx) {}
}

pub fn State.sample(self, name: Name) -> Sample { @samples.get(name) else fail Rejection.missing }
