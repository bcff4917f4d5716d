// One measurement, of ore or of a control. Jobs are kept forever.
must not panic

import server/store
import ./controls { Control }
import ./instruments { JobNumber }
import ./units { Name }

// An instrument's jobs sort in the order that it did them.
pub type JobKey = (Name, JobNumber)

pub type Material = ore(sample: Name) | control(Control)

pub type Job { pub readonly material: Material, pub readonly started: Moment }

pub Job is store.Row

pub fn Job.new(take material: Material, now: Moment) -> Job { Job { material, started: now } }
