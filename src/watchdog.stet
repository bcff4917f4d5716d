// Takes samples back from instruments that have gone silent, so that the others can measure them.
import tasks
import server/rules
import ./commands
import ./state { database }

pub fn run() {
  while tasks.sleep(5s) is :woke {
    for (name, instrument) in database.state().instruments.all().to_list() {
      if not instrument.is_overdue(Clock.now()) { continue }
      database.change(
        rules.no_caller(),
        (state, tx) => commands.expire_if_overdue(edit state, name, tx.now),
      ) catch e {
        Log.line("can't take back the samples of {name} yet: {e}")
      }
    }
  }
}
