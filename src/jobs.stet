// One measurement, of ore or of a control. Jobs are kept forever.
must not panic

import server/store
import ./controls { Control, Failure, Standard }
import ./instruments { JobNumber }
import ./units { Name, Reading }

// An instrument's jobs sort in the order that it did them.
pub type JobKey = (Name, JobNumber)

pub type Material = ore(sample: Name, attempt: Int) | control(Control)

pub type Status =
  | open         // There's no answer yet.
  | provisional  // Ore that waits for the next round.
  | released     // Ore whose reading is in the results.
  | doubted      // Ore whose next round didn't pass, or never came.
  | spoiled      // Ore that gave no reading, or an impossible one.
  | expired      // There was no answer before a timeout or a STOP.
  | passed(ends_round: Bool)
  | failed(Failure)

pub type Job {
  pub readonly material: Material,
  pub readonly started: Moment,
  pub readonly reading: Reading? = none,
  pub readonly status: Status = :open,

  // For a blank, the plan's standards at the time, which make up the rest of its round. It's empty
  // for other jobs, and for a blank that was saved before the log recorded this.
  pub readonly standards: List<Standard> = [],
} where status is not :open or reading is none
  // A reading is never overwritten, or moved to other material.
  claim every method { @material == old @material and @standards == old @standards }
  claim every method {
    if old @status is not :open { @reading == old @reading and @status is not :open }
  }
  claim every method except [close] { @status == old @status or old @status is :provisional }

pub Job is store.Row

pub fn Job.new(take material: Material, now: Moment, planned: [Standard] = []) -> Job {
  standards: List<Standard> = if material is :control(:blank) { planned } else { [] }
  Job { material, started: now, standards }
}

pub fn Job.close(edit self, reading: Reading?, status: Status) {
  require @status is :open, status is not :open
  claim @reading == reading and @status == status

  @status = status
  @reading = reading
}

pub fn Job.release(edit self) {
  require @status is :provisional

  @status = :released
}

pub fn Job.doubt(edit self) {
  require @status is :provisional

  @status = :doubted
}

pub fn Status.describe(self) -> Text {
  match self {
    :open => "open"
    :provisional => "provisional"
    :released => "released"
    :doubted => "doubted"
    :spoiled => "spoiled"
    :expired => "expired"
    :passed(_) => "passed"
    :failed(failure) => "failed {failure.name}"
  }
}
