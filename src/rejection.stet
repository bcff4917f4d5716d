// Why a request was rejected. The client gets "ERR" and the case's name, as README.md lists.
pub type Rejection =
  | unknown       // There's no such command.
  | forbidden     // The command is for the other kind of client.
  | bad           // An argument is missing, extra, malformed or out of range.
  | missing       // There's no such sample, instrument or result, or the caller has no such job.
  | exists        // A sample already has that name.
  | insufficient  // The sample is too small to measure even once.
  | closed        // The job is over and has another answer, or the sample is released or flagged.
  | running       // The instrument isn't stopped, so it can't be resumed.
