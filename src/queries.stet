// The commands that only read.
import ./jobs { Material }
import ./protocol { Query }
import ./state { State }

const page_size = 100

// Returns the reply.
pub fn run(state: State, query: Query) -> Text {
  match query {
    :sample(name) => {
      sample = state.sample(name)
      "OK {sample.stage.name} {sample.remaining}"
    }
    :bench => listing(open_jobs(state))
    :results(after) => listing(results_after(state, after))
  }
}

fn listing(lines: [Text]) -> Text {
  var reply = "OK {lines.size}"
  for line in lines { reply.add("\n{line}") }
  reply
}

fn results_after(state: State, after: Int) -> List<Text> {
  state.results.all().after(after).limit(page_size).to_list().map(((number, assay)) => {
    "{number} {assay.sample} {assay.grade} {assay.instrument} {assay.job}"
  })
}

fn open_jobs(state: State) -> List<Text> {
  var lines = List<Text>()
  for (name, instrument) in state.instruments.all().to_list() {
    if not instrument.is_busy { continue }
    job = state.known_job((name, instrument.last_job))
    lines.push("{name} {instrument.last_job} {describe_material(job.material)}")
  }

  lines
}

fn describe_material(material: Material) -> Text {
  match material {
    :ore(sample) => "ore {sample}"
    :control(:blank) => "blank -"
    :control(:standard(standard)) => "standard {standard.name}"
  }
}
