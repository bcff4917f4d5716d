// The record of each time that an instrument was stopped or resumed. Events are kept forever.
import server/store
import ./instruments { JobNumber }
import ./units { Name }

// Each instrument's events are numbered from 1.
pub type EventKey = (Name, Size)

pub type EventKind = strikes | stop | park | resume | recalibrated

// It happened after `last_job` had closed, and before the next job was handed out.
pub data Event { kind: EventKind, last_job: JobNumber, time: Moment }

pub Event is store.Row
