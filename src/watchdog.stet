// Takes samples back from instruments that have gone silent, so that the others can measure them.
//
// A saved deadline is too far off once the clock is put back or the timeout is shortened. So this
// also times each silence itself.
import tasks
import server/rules
import ./commands
import ./instruments { Instrument }
import ./plan { Plan }
import ./state { database }
import ./units { Name }

// Every new job or answer changes an Instrument, so one that's the same has been silent.
data Silence { instrument: Instrument, since: MonotonicTime }

pub fn run(plan: Plan) {
  var silences = Map<Name, Silence>()
  while tasks.sleep(5s) is :woke {
    for (name, instrument) in database.state().instruments.all().to_list() {
      if silences.get(name)?.instrument != instrument {
        silences[name] = Silence { instrument, since: Clock.monotonic() }
      }

      has_timed_out = Clock.monotonic() - silences[name].since >= plan.timeout()
      now = if has_timed_out { instrument.deadline } else { Clock.now() }
      if instrument.is_overdue(now) { expire_if_unchanged(plan, name, instrument) }
    }
  }
}

fn expire_if_unchanged(plan: Plan, name: Name, seen: Instrument) {
  database.change(rules.no_caller(), (state, tx) => {
    if state.instrument(name) == seen { commands.time_out(edit state, plan, name, tx.now) }
  }) catch e {
    Log.line("can't take back the samples of {name} yet: {e}")
  }
}
