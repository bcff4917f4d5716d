import ./controls { Standard }

const standard: Control = :standard(Standard { name: "mid", grade: 1, sd: 0.01 })
const round: Round = [:blank, standard]

fn Instrument.next(edit self, is_ore_waiting: Bool = true) -> Work? {
  @start_job(round, 2, is_ore_waiting)
}

// Returns the jobs that the round released.
fn Instrument.pass_round(edit self) -> List<JobNumber> {
  expect @next() == :control(:blank)
  expect @pass_control().is_empty()
  expect @next() == :control(standard)
  @pass_control()
}

fn Instrument.read_ore(edit self) {
  expect @next() == :ore
  @hold_reading()
}

test "a round comes before the first ore, and after each full stretch" {
  var instrument = Instrument()
  expect instrument.pass_round().is_empty()
  for _ in 0..2 { instrument.read_ore() }
  expect instrument.pass_round() == [3, 4]
  for _ in 0..2 { instrument.read_ore() }
  expect instrument.pass_round() == [7, 8]
}

test "an empty queue closes a short stretch, and then nothing is measured" {
  var instrument = Instrument()
  expect instrument.next(is_ore_waiting: false) is none
  _ = instrument.pass_round()
  instrument.read_ore()

  expect instrument.next(is_ore_waiting: false) == :control(:blank)
  expect instrument.pass_control().is_empty()
  expect instrument.next(is_ore_waiting: false) == :control(standard)
  expect instrument.pass_control() == [3]
  expect instrument.next(is_ore_waiting: false) is none
}

test "a failure late in a round doubts the whole stretch, and the round starts again" {
  var instrument = Instrument()
  _ = instrument.pass_round()
  for _ in 0..2 { instrument.read_ore() }
  expect instrument.next() == :control(:blank)
  expect instrument.pass_control().is_empty()
  expect instrument.next() == :control(standard)

  expect instrument.distrust() == [3, 4]
  expect instrument.pass_round().is_empty()
}
