// The commands that write. Each one edits a draft of the State, which is discarded if it fails.
import ./instruments { JobNumber }
import ./jobs { Job, Material }
import ./plan { Plan }
import ./rejection { Rejection }
import ./samples { Sample }
import ./state { State }
import ./units { Mass, Name, Portion }

pub fn submit(edit state: State, name: Name, mass: Mass, portion: Portion) {
  if state.samples.has(name) { fail Rejection.exists }
  state.samples.insert(name, Sample(state.samples.size() + 1, mass, portion))
}

// Returns the job that the instrument should measure. That stays the same until it's answered, so
// asking again after a lost reply uses no more material.
pub fn next_job(edit state: State, plan: Plan, name: Name, now: Moment) -> JobNumber? {
  var instrument = state.instrument(name)
  if instrument.is_busy { return instrument.last_job }

  first = state.first_in_queue()
  work = try instrument.start_job(plan.round(), plan.stretch_size, first is not none)
  material: Material = match work {
    :control(control) => :control(control)
    :ore => {
      sample = first else panic("ore is only chosen when some is waiting")
      edit_sample(edit state, sample, it => it.take_portion())
      :ore(sample)
    }
  }

  number = instrument.last_job
  state.jobs.insert((name, number), Job(material, now))
  state.instruments.put(name, instrument)
  number
}

fn edit_sample(edit state: State, name: Name, make_edit: fn(edit Sample)) {
  if not state.samples.update(name, make_edit) { panic("a sample is never removed") }
}
