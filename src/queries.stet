// The commands that only read.
import ./jobs { Job, JobKey, Material }
import ./protocol { Query }
import ./rejection { Rejection }
import ./state { State }
import ./units { Name }

const page_size = 100

// Returns the reply. `with_tokens` names the instruments that have a token now.
pub fn run(state: State, with_tokens: [Name], query: Query) -> Text {
  match query {
    :sample(name) => {
      sample = state.sample(name)
      "OK {sample.stage.name} {sample.remaining}"
    }
    :bench => listing(open_jobs(state))
    :results(after) => {
      check_feed_position(state, after)
      listing(results_after(state, after))
    }
    :flagged(after) => listing(flagged_after(state, after))
    :history(sample, after) => listing(history_after(state, sample, after))
    :jobs(instrument, after) => listing(jobs_after(state, instrument, after))
    :instruments => listing(known_instruments(state, with_tokens))
    :service(instrument, after) => {
      state.check_known(instrument, with_tokens)
      listing(events_after(state, instrument, after))
    }
  }
}

fn listing(lines: [Text]) -> Text {
  var reply = "OK {lines.size}"
  for line in lines { reply.add("\n{line}") }
  reply
}

// A client that has seen more results than there are, as after the data was lost, would miss the
// next ones.
pub fn check_feed_position(state: State, last_seen: Int) {
  if last_seen > state.results.size() { fail Rejection.missing }
}

pub fn results_after(state: State, after: Int) -> List<Text> {
  state.results.all().after(after).limit(page_size).to_list().map(((number, assay)) => {
    "{number} {assay.sample} {assay.grade} {assay.instrument} {assay.job}"
  })
}

fn flagged_after(state: State, after: Name?) -> List<Text> {
  first_excluded: Text = if after is some(name) { name } else { "" }
  flagged = state.samples.all_by(it => it.flagged).after(first_excluded)
  flagged.limit(page_size).to_list().map(((name, sample)) => "{name} {sample.remaining}")
}

fn history_after(state: State, sample: Name, after: Int) -> List<Text> {
  if not state.samples.has(sample) { fail Rejection.missing }
  attempts = state.jobs.all_by(it => it.history).under(sample).after((sample, after))
  attempts.limit(page_size).to_list().map(((key, job)) => describe_job(key, job))
}

fn jobs_after(state: State, instrument: Name, after: Size) -> List<Text> {
  later = state.jobs.all().under(instrument).after((instrument, after))
  later.limit(page_size).to_list().map(((key, job)) => describe_job(key, job))
}

fn describe_job(key: JobKey, job: Job) -> Text {
  material = describe_material(job.material)
  reading: Text = if job.reading is some(value) { "{value}" } else { "-" }
  "{key.0} {key.1} {material} {job.started} {reading} {job.status.describe()}"
}

fn known_instruments(state: State, with_tokens: [Name]) -> List<Text> {
  var names = state.instruments.all().keys() + with_tokens
  names.sort()
  names.dedup()
  names.map(name => {
    instrument = state.instrument(name)
    "{name} {instrument.mode.name} {instrument.strikes}"
  })
}

fn events_after(state: State, instrument: Name, after: Size) -> List<Text> {
  later = state.events.all().under(instrument).after((instrument, after))
  later.limit(page_size).to_list().map(((key, event)) => {
    "{key.0} {key.1} {event.kind.name} {event.last_job} {event.time}"
  })
}

fn open_jobs(state: State) -> List<Text> {
  var lines = List<Text>()
  for (name, instrument) in state.instruments.all().to_list() {
    if not instrument.is_busy { continue }
    job = state.known_job((name, instrument.last_job))
    lines.push("{name} {instrument.last_job} {describe_material(job.material)}")
  }

  lines
}

fn describe_material(material: Material) -> Text {
  match material {
    :ore(sample, _) => "ore {sample}"
    :control(:blank) => "blank -"
    :control(:standard(standard)) => "standard {standard.name}"
  }
}
