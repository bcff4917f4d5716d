// Limits each instrument's connections, so that one which leaks them can't lock the lab out.
must only panic explicitly

import ./units { Name }

const max_sessions = 16

pub shared port Sessions = OpenSessions { begin, end }

// One signed-in connection. Its task owns this, so the cleanup runs however the connection ends.
pub unique type Session { instrument: Name, id: Int } cleanup Sessions.end(instrument, id)

// This keeps ids and not counts, since a cleanup that's interrupted runs again.
pub type OpenSessions { ids: Map<Name, Set<Int>> = Map(), last_id: Int = 0 }
  claim every _, open in @ids { open.size <= 16 }

pub fn OpenSessions.new() -> OpenSessions { OpenSessions {} }

// Returns none if the instrument has no room for another.
pub fn OpenSessions.begin(edit self, instrument: Name) -> Session? {
  claim (result is none) == (old @ids.get(instrument)?.size == 16)

  edit open = @ids.get_or_insert(instrument, Set())
  if open.size >= max_sessions { return none }
  @last_id += 1
  open.add(@last_id)
  Session { instrument, id: @last_id }
}

fn OpenSessions.end(edit self, instrument: Name, id: Int) {
  if edit @ids.get(instrument) is some(open) { open.swap_remove(id) }
}
