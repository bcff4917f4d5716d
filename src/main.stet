// A queue of ore samples for a laboratory's instruments. README.md describes its protocol.
import cli
import net
import settings
import system
import tasks
import server/listener
import server/saved_state
import server/saved_state_disk
import ./access
import ./controls { is_near_grade }
import ./instruments { Instrument }
import ./jobs { Job }
import ./plan { Plan }
import ./samples { Sample }
import ./sessions { OpenSessions, Sessions }
import ./state { database }
import ./talk
import ./watchdog
import ./commands/measuring
import ./commands/queue
import ./commands/service

// No control passes unjudged: only these can close a job, and their claims say with what status.
claim never uses Job.close except [measuring.record, service.time_out, service.stop]

// Only an answer can flag a sample that has a portion left, and its claims say when.
claim never uses Sample.spoil except [measuring.record]

// A stopped instrument stays stopped until the lab's RESUME.
claim never uses Instrument.resume except [service.resume]

// Only the lab's RUSH moves a sample up the queue.
claim never uses Sample.rush except [queue.rush]

data Options is cli.Cli {
  listen: net.Address,  // where instruments and the lab connect
  data: cli.File,       // the folder that holds the queue and every reading
  plan: cli.File,       // the JSON file with the standards and the limits
}

fn run_listener(address: net.Address, plan: Plan, tokens: access.Tokens) {
  // No plan is used whose limits would take a dead instrument's zero for a standard's grade.
  proved require every standard in plan.standards {
    not is_near_grade(plan.limits, :standard(standard), 0)
  }

  has_listened = listener.serve(
    address.host,
    address.port,
    talk.options,
    port => Console.line("listening on {address.line_with_port(port)}"),
    connection => talk.handle_connection(edit connection, plan, tokens),
    talk.send_goodbye,
    background: () => watchdog.run(plan),
  )
  if not has_listened { tasks.quit(1) }
}

// README.md lists the exit codes.
fn main() {
  system.private_file_modes()  // so that this machine's other users can't read what it saves
  options = cli.read<Options>("assay-queue")
  plan = settings.load(() => settings.read_json<Plan>(cli.given<Options>().plan.path()))
  plan.check_standards()
  tokens = access.tokens_from_env()
  with saved_state.Store = saved_state_disk.open_in(database, options.data.path()),
      Sessions = OpenSessions() {
    database.upkeep().run(() => run_listener(options.listen, plan, tokens))
  }
}
