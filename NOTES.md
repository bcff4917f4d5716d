# Notes

## Open questions about the spec
None.

## Rules that must always hold
1. A result is released only when the controls before and after it on the same instrument have
   passed.
2. A failed control requeues or flags every sample since the last good one.
3. Earlier readings are never overwritten, and nor is a verdict or a released result. A job that
   closed without a reading never gains one.
4. A sample is never sent for measurement without enough material, and never flagged while it has
   enough, except by a spoiled job that leaves it with `max_spoiled` or more of them. One that a failed
   control, a timeout or a STOP sends back is requeued whenever a portion is left.
5. No sample is lost, and none gets two results. A measuring sample has exactly one open or
   provisional job, a waiting or flagged one has none, and a released one has its result.
6. Whatever the server has answered with OK survives a crash.
7. An answer (a FAULT, or a READING with a value) sent in time for an open job closes it, whatever bytes
   follow the job's number, so no control gets a second try. There are two exceptions: a line over
   1,024 bytes gets `ERR unknown`, and an answer that gets `ERR down` may not have been saved.
8. A stopped instrument has no open or provisional job, is given no job, and stays stopped until the
   lab resumes it.
9. No result is released with a stop or a recalibration between the round before it and the round
   after it.
10. An event is never changed or removed.
11. No ordinary sample is handed out while a rushed one is waiting.
12. Samples that aren't rushed keep their order among themselves.
13. The server never starts with a plan under which a standard could pass on a reading of zero.
14. A FOLLOW that the client ends has sent, once each and in order, all that it asked for that was
    released before it began.

## Other rules
- A requeued sample keeps its place, whether or not it's rushed. Any instrument may take it, including
  the one that failed, once that has passed a round.
- A rushed sample never overfills a stretch, goes to a parking instrument or goes ahead of a control
  that's due. The owner has settled this.
- A portion is used up when its job is handed out, even if no reading comes back.
- Names are case-sensitive.
- A stretch ends early if the queue is empty. With no ore waiting or provisional, no round is begun,
  except the one that follows a spoiled job.
- A round stops at its first failure, and starts again from the blank.
- A job doesn't say what it is, but the order of controls is fixed, so an instrument can work it out.
- A reading that's exactly on a limit, once it's rounded, passes.
- An ore reading is impossible if it's over 100%, or further below zero than a blank may be. A
  smaller negative one is released as it was read.
- Drift is tracked for each instrument and standard. Failed readings count, and only a recalibration
  resets it, so an instrument that has drifted fails until a reading breaks the run or it's stopped.
- Each job or answer sets a deadline on the machine's clock. An instrument also times out once the
  running server has seen it silent for today's timeout. So shortening the timeout affects work in
  progress, and lengthening it doesn't.
- An answer that comes after a timeout isn't recorded. An instrument that was idle that long needs a
  new round, but gets no strike.
- An answer is "in time" if the machine's clock is before the deadline when the server handles it.
- STOP, PARK and RESUME act after any timeout whose deadline has gone by, so that timeout still gives
  its strike. None of them gives an instrument more time.
- A sample "gave" a strike only if a spoiled job of it did, and never by a timeout. The owner has
  settled this.
- An event's time is when the server made the change, which for a timeout may be after the deadline.
- A parking instrument whose last work ends in a failure or a timeout has the event `park`, unless
  that was its last allowed strike. One with no provisional ore doesn't finish a round that it began.
- A stopped instrument keeps its strikes until it's resumed.
- A shutdown may wait up to 4 seconds for a FOLLOW that's still catching up.
- A connection whose instrument has vanished without closing it, as in a power cut, keeps its place
  among the 16 until the server notices, which takes an hour at most.
- After 30 wrong tokens, a public address gets one try every 2 seconds, and `ERR denied` otherwise,
  even for a right one. Tokens of 16 bytes or more are exempt.
- The plan and the tokens are read at startup. A round whose blank has been handed out keeps its
  standards, and is judged by the new limits. Even if those would allow it, a standard that reads zero
  or less gets `failed sudden`, for the sake of rule 13. No earlier verdict changes.
- Data from a version whose blanks didn't list their standards still opens, but that version can't
  open it again afterwards.
- Jobs that were spoiled under a version without `max_spoiled` don't count toward it. That version
  can't open the data once this one has counted a spoiled job.
- Data from a version without strikes opens with every instrument running on 0 strikes, and with its
  drift as it was. That version can't open the data while it holds a strike, a parking instrument or
  an event.
- Data from a version without RUSH opens with nothing rushed, and the first start rebuilds the samples'
  indexes. That version can't open the data once a sample has been rushed.
