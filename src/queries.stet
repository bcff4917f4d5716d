// The commands that only read.
import ./protocol { Query }
import ./state { State }

// Returns the reply.
pub fn run(state: State, query: Query) -> Text {
  match query {
    :sample(name) => {
      sample = state.sample(name)
      "OK {sample.stage.name} {sample.remaining}"
    }
  }
}
