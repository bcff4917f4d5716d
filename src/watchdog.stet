// Takes samples back from instruments that have gone silent, so that the others can measure them.
//
// A saved deadline is too far off once the clock is put back or the timeout is shortened. So this
// also times each silence itself.
import tasks
import ./instruments { Instrument, JobNumber }
import ./plan { Plan }
import ./state { database, save_change }
import ./units { Name }
import ./commands/service

// Every new job or answer changes this, so an instrument that keeps it has been silent. It leaves
// out what the lab can change, since PARK mustn't give a dead instrument more time.
data Progress { last_job: JobNumber, is_busy: Bool }

data Silence { progress: Progress, since: MonotonicTime }

pub fn run(plan: Plan) {
  var silences = Map<Name, Silence>()
  while tasks.sleep(5s) is :woke {
    for (name, instrument) in database.state().instruments.all().to_list() {
      progress = Progress { last_job: instrument.last_job, is_busy: instrument.is_busy }
      if silences.get(name)?.progress != progress {
        silences[name] = Silence { progress, since: Clock.monotonic() }
      }

      is_silent_too_long = Clock.monotonic() - silences[name].since >= plan.timeout()
      if instrument.is_overdue(Clock.now()) or (is_silent_too_long and instrument.can_time_out()) {
        time_out_if_unchanged(plan, name, instrument)
      }
    }
  }
}

// `seen` is what was on disk, and the instrument may have an answer that was still being saved.
fn time_out_if_unchanged(plan: Plan, name: Name, seen: Instrument) {
  save_change((state, now) => {
    if state.instrument(name) == seen { service.time_out(edit state, plan, name, now) }
  }) catch e {
    Log.line("can't take back the samples of {name} yet: {e}")
  }
}
