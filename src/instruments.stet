// What one instrument should measure next, and which of its readings still wait for controls.
//
// Its jobs are numbered from 1, and it has one open at a time. They alternate between a *round* of
// controls and a *stretch* of ore, so the round that closes one stretch also opens the next.
must not panic

import server/store
import ./controls { Control }
import ./units { Name }

pub type JobNumber = Size

// A blank, and then at least one standard.
pub type Round = List<Control>
  where it.size >= 2, it[0] is :blank, every i in 1..it.size { it[i] is :standard(_) }

pub type Mode =
  | running
  | parking  // It takes no new ore, and stops once its work is settled.
  | stopped

pub type Strike = failed_control | timeout | spoiled(sample: Name)

pub type Instrument {
  pub readonly last_job: JobNumber = 0,
  pub readonly is_busy: Bool = false,  // The last job is still open.
  pub readonly is_trusted: Bool = false,  // A whole round has passed, and nothing has failed since.
  pub readonly due: List<Control> = [],  // What's left of the round, from its open job on.
  pub readonly held: List<JobNumber> = [],  // The ore that it has read since that round.
  pub deadline: Moment = Moment.epoch(),  // When its last job, or its last answer, is too old.
  pub readonly mode: Mode = :running,
  pub readonly last_event: Size = 0,  // There's one for each stop, and one for each resumption.
  pub readonly strikes: Size = 0,  // Since it last released a result or was resumed.
  pub readonly struck_by: List<Name> = [],  // The samples whose spoiled jobs gave some of those.
  pub readonly recalibrated_after: JobNumber = 0,  // Only later jobs count toward drift.
}
  // Ore is only ever measured or held after a round that passed.
  claim if not @is_trusted { @held.is_empty() and not (@is_busy and @due.is_empty()) }

  // Only a control that passes can earn trust, and only a verdict lets go of a held reading.
  claim every method except [pass_control] {
    if @is_trusted { old @is_trusted }
  }
  claim every method except [pass_control, distrust] { @held.starts_with(old @held) }

  // A stopped instrument has no work, and keeps no part of a round for when it's resumed.
  claim if @mode is :stopped { not @is_busy and not @is_trusted and @due.is_empty() }
  claim every method except [resume] {
    if old @mode is :stopped { @mode is :stopped }
  }

pub Instrument is store.Row

pub fn Instrument.new() -> Instrument {
  claim not result.is_trusted and not result.is_busy and result.due.is_empty()

  Instrument {}
}

pub fn Instrument.is_measuring_ore(self) -> Bool { @is_busy and @due.is_empty() }

pub fn Instrument.is_measuring_control(self) -> Bool { @is_busy and not @due.is_empty() }

// Whether it has an open job or provisional ore.
pub fn Instrument.has_work(self) -> Bool { @is_busy or not @held.is_empty() }

// Whether a timeout would change anything. An idle instrument loses its round, since an old round
// says little about today's ore.
pub fn Instrument.can_time_out(self) -> Bool { @is_busy or @is_trusted or not @due.is_empty() }

pub fn Instrument.is_overdue(self, now: Moment) -> Bool {
  // No sample waits forever on an instrument that has gone.
  claim if now >= @deadline and (@is_busy or not @held.is_empty()) { result }
  claim if now < @deadline { not result }

  now >= @deadline and @can_time_out()
}

pub type Work = ore | control(Control)

// Opens the next job, unless there's nothing to do.
pub fn Instrument.start_job(
  edit self,
  round: Round,
  stretch_size: Size,
  is_ore_waiting: Bool,
) -> Work? {
  require @mode is not :stopped, not @is_busy, @last_job < 1 << 56

  spec is_ore_offered = is_ore_waiting and old @mode is :running
  claim (result is some(:ore))
    == (is_ore_offered
      and old @is_trusted
      and old @due.is_empty()
      and old @held.size < stretch_size)

  // Neither waiting ore nor a held reading is left stranded, and no control is wasted.
  claim (result is none) == (not is_ore_offered and old @held.is_empty() and old @due.is_empty())

  // A round begins with all of its controls, and none is skipped.
  claim if result is some(:control(control)) {
    @due == (if old @due.first() is some(:standard(_)) { old @due } else { round })
      and control == @due[0]
  }

  claim if result is some(:ore) { @is_measuring_ore() }
  claim @held == old @held
  claim if result is none {
    identical(self, old self)
  } else {
    @is_busy and @last_job == old @last_job + 1
  }

  if @due.is_empty() {
    wants_ore = is_ore_waiting and @mode is :running
    if not wants_ore and @held.is_empty() { return none }
    can_take_ore = wants_ore and @is_trusted and @held.size < stretch_size
    if not can_take_ore { @due = [:blank] }
  }

  // A round's standards are settled when its blank is handed out, since the plan may have changed.
  if @due.first() is some(:blank) { @due = round }

  @last_job += 1
  @is_busy = true
  if @due.first() is some(control) { :control(control) } else { :ore }
}

// Closes an ore job, whose reading now waits for the next round.
pub fn Instrument.hold_reading(edit self) {
  require @is_measuring_ore()
  claim @held == old @held + [old @last_job] and not @is_busy and @due.is_empty()

  @held.push(@last_job)
  @is_busy = false
}

// Closes an ore job that gave no usable reading. The stretch ends there, so the instrument has to
// pass a round before it uses up any more ore.
pub fn Instrument.spoil(edit self) {
  require @is_measuring_ore()
  claim @held == old @held and not @is_busy and @due == [:blank]

  @is_busy = false
  @due = [:blank]
}

// Closes a control that passed, and returns the jobs to release.
pub fn Instrument.pass_control(edit self) -> List<JobNumber> {
  require @is_measuring_control()

  claim @due == (old @due)[1..] and not @is_busy
  claim if @due.is_empty() {
    result == old @held and @held.is_empty() and @is_trusted
  } else {
    result.is_empty() and @held == old @held and @is_trusted == old @is_trusted
  }

  // **Release.** Nothing is released unless the round before it passed too.
  claim if not result.is_empty() { old @is_trusted }

  @is_busy = false
  _ = @due.remove(0)
  if not @due.is_empty() { return [] }
  @is_trusted = true
  if not @held.is_empty() { @clear_strikes() }
  replace(edit @held, [])
}

// Gives up on the open job and the stretch, and returns the jobs whose readings are now in doubt.
pub fn Instrument.distrust(edit self) -> List<JobNumber> {
  claim result == old @held
  claim not @is_trusted and not @is_busy and @due.is_empty()

  @is_busy = false
  @is_trusted = false
  @due.clear()
  replace(edit @held, [])
}

// Whether spoiling this sample earns a strike. It doesn't if the instrument has just read other
// ore, and one sample that won't read can't stop a sound instrument by being tried again.
pub fn Instrument.is_to_blame(self, sample: Name) -> Bool {
  @held.is_empty() and not @struck_by.has(sample)
}

pub fn Instrument.count_strike(edit self, strike: Strike) {
  require @strikes < 1 << 56

  @strikes += 1
  if strike is :spoiled(sample) { @struck_by.push(sample) }
}

fn Instrument.clear_strikes(edit self) {
  @strikes = 0
  @struck_by.clear()
}

pub fn Instrument.park(edit self) {
  require @mode is :running

  @mode = :parking
}

pub fn Instrument.stop(edit self) {
  require @mode is not :stopped, not @has_work(), @last_event < 1 << 56

  @is_trusted = false
  @due.clear()
  @mode = :stopped
  @last_event += 1
}

pub fn Instrument.resume(edit self, is_recalibrated: Bool) {
  require @mode is :stopped, @last_event < 1 << 56

  @mode = :running
  @last_event += 1
  @clear_strikes()
  if is_recalibrated { @recalibrated_after = @last_job }
}
