// The steps that close a job or settle its reading. Each keeps the job's sample in step with it.
import ../instruments { JobNumber }
import ../jobs { Job, JobKey, Status }
import ../plan { Plan }
import ../samples { Sample }
import ../state { Assay, State }
import ../units { Name, Reading }
import ../specs/ledger { is_balanced }
import ../specs/spoils { spares_all, spoils_sample }
import ../specs/steps { closes, keeps_records, settles }

// Saves a job's answer. Ore that gave no usable reading goes back, unless that's once too often.
internal fn close_job(
  edit state: State,
  plan: Plan,
  key: JobKey,
  reading: Reading?,
  status: Status,
) {
  proved require status is not :released | :doubted | :expired
  proved require reading is not none or status is :spoiled | :failed(:fault)
  proved require if status is :passed(_) | :failed(_) {
    state.jobs.row(key)?.material is not some(:ore(_, _))
  }

  claim keeps_records(old state, state) and closes(old state, state, key, reading, status)
  claim if is_balanced(old state) { is_balanced(state) }
  claim if status is :spoiled and state.jobs.row(key)?.material is some(:ore(sample, _)) {
    spoils_sample(old state, state, plan, sample)
  } else {
    identical(state.samples, old state.samples)
  }

  edit_job(edit state, key, it => it.close(reading, status))
  if status is :spoiled and state.known_job(key).material is :ore(sample, _) {
    edit_sample(edit state, sample, it => it.spoil(plan.max_spoiled))
  }
}

internal fn expire_job(edit state: State, key: JobKey) {
  claim keeps_records(old state, state) and closes(old state, state, key, none, :expired)
  claim if is_balanced(old state) { is_balanced(state) }
  claim spares_all(old state, state)

  edit_job(edit state, key, it => it.close(none, :expired))
  if state.known_job(key).material is :ore(sample, _) {
    edit_sample(edit state, sample, it => it.send_back())
  }
}

internal fn release_stretch(edit state: State, name: Name, held: [JobNumber]) {
  claim keeps_records(old state, state) and settles(old state, state, name, held, :released)
  claim if is_balanced(old state) { is_balanced(state) }
  claim spares_all(old state, state)

  for done, number in held {
    invariant keeps_records(old state, state)
      and settles(old state, state, name, held[..done], :released)

    release(edit state, (name, number))
  }
}

fn release(edit state: State, key: JobKey) {
  claim keeps_records(old state, state) and settles(old state, state, key.0, [key.1], :released)
  claim if is_balanced(old state) { is_balanced(state) }
  claim spares_all(old state, state)

  (sample, grade) = held_reading(state, key)
  edit_job(edit state, key, it => it.release())
  edit_sample(edit state, sample, it => it.release())
  assay = Assay { sample, grade, instrument: key.0, job: key.1 }
  state.results.insert(state.results.size() + 1, assay)
}

internal fn doubt_stretch(edit state: State, name: Name, held: [JobNumber]) {
  claim keeps_records(old state, state) and settles(old state, state, name, held, :doubted)
  claim if is_balanced(old state) { is_balanced(state) }
  claim spares_all(old state, state)

  for done, number in held {
    invariant keeps_records(old state, state)
      and settles(old state, state, name, held[..done], :doubted)
    invariant if is_balanced(old state) { is_balanced(state) }

    (sample, _) = held_reading(state, (name, number))
    edit_job(edit state, (name, number), it => it.doubt())
    edit_sample(edit state, sample, it => it.send_back())
  }
}

internal fn held_reading(state: State, key: JobKey) -> (Name, Reading) {
  job = state.known_job(key)
  match (job.material, job.reading) {
    (:ore(sample, _), some(reading)) => (sample, reading)
    else => panic("only readings of ore are held")
  }
}

fn edit_job(edit state: State, key: JobKey, make_edit: fn(edit Job)) {
  if not state.jobs.update(key, make_edit) { panic("a job is never removed") }
}

internal fn edit_sample(edit state: State, name: Name, make_edit: fn(edit Sample)) {
  if not state.samples.update(name, make_edit) { panic("a sample is never removed") }
}
