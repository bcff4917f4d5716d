// The commands that write. Each one edits a draft of the State, which is discarded if it fails.
import ./rejection { Rejection }
import ./samples { Sample }
import ./state { State }
import ./units { Mass, Name, Portion }

pub fn submit(edit state: State, name: Name, mass: Mass, portion: Portion) {
  if state.samples.has(name) { fail Rejection.exists }
  state.samples.insert(name, Sample(state.samples.size() + 1, mass, portion))
}
