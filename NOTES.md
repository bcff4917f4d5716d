# Notes

## Open questions about the spec
None.

## Rules that must always hold
1. A result is released only when the controls before and after it on the same instrument have
   passed, with no stop or recalibration between those two rounds.
2. A failed control requeues or flags every sample since the last good one.
3. A reading, a verdict, a released result or an event is never overwritten or removed. A job that
   closed without a reading never gains one.
4. A sample is never sent for measurement without enough material, and never flagged while it has
   enough, except by a spoiled job that leaves it with `max_spoiled` or more of them. One that a failed
   control, a timeout or a STOP sends back is requeued whenever a portion is left.
5. No sample is lost, and none gets two results. A measuring sample has exactly one open or
   provisional job, a waiting or flagged one has none, and a released one has its result.
6. Whatever the server has answered with OK survives a crash.
7. An answer (a FAULT, or a READING with a value) sent in time for an open job closes it, whatever bytes
   follow the job's number, so no control gets a second try. There are two exceptions: a line over
   1,024 bytes gets `ERR unknown`, and an answer that gets `ERR down` may not have been saved.
8. A stopped instrument has no open or provisional job, is given no job, and stays stopped until the
   lab resumes it.
9. No ordinary sample is handed out while a rushed one is waiting. Samples of each kind keep their order
   among themselves, even when they're requeued.
10. A standard that reads zero or less always gets `failed sudden`, whatever the limits. The server never
    starts with a plan whose limits would let a standard pass on zero.
11. A FOLLOW that the client ends has sent, once each and in order, all that it asked for that was
    released before it began.

## Other rules
**Rounds and readings**
- A stretch ends early if the queue is empty. With no ore waiting or provisional, no round is begun,
  except the one that follows a spoiled job.
- A round stops at its first failure, and starts again from the blank. Once it has passed, that
  instrument may take the requeued samples, as any other may.
- The order of controls is fixed, so an instrument can work out what a job is, though it isn't told.
- A reading that's exactly on a limit, once it's rounded, passes.
- An ore reading is impossible if it's over 100%, or further below zero than a blank may be. A
  smaller negative one is released as it was read.
- Failed readings count toward drift, and only a recalibration resets it. So an instrument that has
  drifted fails until a reading breaks the run or it's stopped.
- The plan and the tokens are read at startup. A round whose blank has been handed out keeps its
  standards, and is judged by the new limits. No earlier verdict changes.

**Deadlines**
- Each new job or answer sets a deadline on the machine's clock, and an answer is "in time" if the server
  handles it before then. An instrument also times out once the running server has seen it silent for
  today's timeout. So shortening the timeout affects work in progress, and lengthening it doesn't.
- A timeout whose deadline has gone by comes before an answer, a STOP, a PARK or a RESUME. So it still
  gives its strike, and the late answer isn't recorded. None of the lab's orders gives an instrument more
  time.
- An instrument that was idle for the timeout needs a new round, but gets no strike.

**Service**
- A sample "gave" a strike only if a spoiled job of it did, and never by a timeout.
- An event's time is when the server made the change, which for a timeout may be after the deadline.
- A parking instrument whose last work ends in a failure or a timeout has the event `park`, unless
  that was its last allowed strike. One with no provisional ore doesn't finish a round that it began.

**Connections**
- Names are case-sensitive.
- A shutdown may wait up to 4 seconds for a FOLLOW that's still catching up.
- A connection whose instrument has vanished without closing it, as in a power cut, keeps its place
  among the 16 until the server notices, which takes an hour at most.
- After 30 wrong tokens, a public address gets one try every 2 seconds, and `ERR denied` otherwise,
  even for a right one. Tokens of 16 bytes or more are exempt.

**Older data**

Data from any earlier version opens, but that version may not be able to open it again.

| If that version had no | The data opens with | That version can't open it |
|-|-|-|
| list of standards on a blank | its old blanks as they were | afterwards |
| `max_spoiled` | no spoiled job counted | once a spoiled job has been counted |
| strikes | every instrument running on 0 strikes, and its drift as it was | while it holds a strike, a parking instrument or an event |
| RUSH | nothing rushed, and the samples' indexes rebuilt at the first start | once a sample has been rushed |
