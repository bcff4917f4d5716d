# Assay queue
This is a TCP server for the laboratory of a copper mine. It hands out ore samples to the lab's
instruments, and holds back each result until it has evidence that the instrument was reading true.

An **assay** measures how much copper an ore sample contains, which is the sample's **grade**. An
instrument can go wrong without anyone noticing, so the server slips **controls** in among the ore. These
are materials whose grade is already known, and there are two kinds:
- A **blank** has no copper, so it should read zero. It shows contamination.
- A **standard** has a certified grade, and should read close to it. It shows a sudden error, or a slow
  **drift** to one side.

Each measurement, of ore or of a control, is a **job**. An instrument alternates between a **round** of
controls (a blank, and then every standard) and a **stretch** of ore. An ore reading is **provisional**
until the round after it has passed, and is then **released** to the results feed. If a control fails,
the stretch goes back in the queue, and any sample with too little material left for another try is
**flagged**, which means that it gets no result. So is a sample that won't read.

Every accepted reading is kept. An instrument that keeps going wrong is stopped until the lab resumes
it, and the lab can rush a sample whose grade is needed at once.

## Running it
The lab's **plan** gives its standards, and the limits that a control has to meet. This is plan.json:

    {
      "standards": [{"name": "CU-MID", "grade": 1.2, "sd": 0.02}],
      "limits": {"blank": 0.005},
      "stretch_size": 20,
      "timeout_minutes": 30,
      "max_spoiled": 3,
      "max_strikes": 5
    }

Under it, a blank has to read within 0.005% of zero. The one standard has to read within three standard
deviations (`sd`) of 1.2%, which is from 1.14 to 1.26, and mustn't show drift.

Build the server and start it. A client signs in with a token, which says whether it's the lab or an
instrument, and which one.

    stet build
    export LAB_TOKENS=lab:example-token-for-the-lab
    export INSTRUMENT_TOKENS=icp-1:example-token-for-icp-1,icp-2:example-token-for-icp-2
    tmp/main --listen 127.0.0.1:7000 --data data --plan plan.json

For real work, use random tokens of your own, as from `openssl rand -hex 16`. There's no TLS, so keep
the server on a network that you trust. After the first start, set `DATA_THERE=1`, so that a missing data
folder stops the server and doesn't number jobs and results from 1 again.

### Releasing a result
Run `nc 127.0.0.1 7000` in two more terminals, one for the lab and one for the instrument icp-1. Type
each request below into its client's terminal. Each client has a minute to sign in. Then the lab submits a
sample of 30 g, of which each measurement uses 10 g.

    Client  Sends                            Gets
    lab     LOGIN example-token-for-the-lab  OK
    icp-1   LOGIN example-token-for-icp-1    OK
    lab     SUBMIT DH7-001 30 10             OK

The instrument has to pass a round before it gets any ore. It's only told a job's number, and the lab
uses BENCH to see what to load. Job 1 is the blank, and job 2 is the standard.

    icp-1   NEXT                             OK job 1
    lab     BENCH                            OK 1
                                             icp-1 1 blank -
    icp-1   READING 1 0.0004                 OK passed
    icp-1   NEXT                             OK job 2
    icp-1   READING 2 1.21                   OK passed

Job 3 is the ore. Its reading of 0.62% isn't a result until a second round has passed.

    icp-1   NEXT                             OK job 3
    icp-1   READING 3 0.62                   OK provisional
    lab     RESULTS 0                        OK 0
    icp-1   NEXT                             OK job 4
    icp-1   READING 4 0                      OK passed
    icp-1   NEXT                             OK job 5
    icp-1   READING 5 1.19                   OK passed
    icp-1   ACK 3                            OK released
    lab     RESULTS 0                        OK 1
                                             1 DH7-001 0.6200 icp-1 3

### When a control fails
Now icp-1 reads two more samples, but the blank after them is too high, so neither reading is released.
The first sample goes back in the queue. The second is flagged, since none of it is left.

    lab     SUBMIT DH7-002 30 10             OK
    lab     SUBMIT DH7-003 10 10             OK
    icp-1   NEXT                             OK job 6
    icp-1   READING 6 0.48                   OK provisional
    icp-1   NEXT                             OK job 7
    icp-1   READING 7 1.35                   OK provisional
    icp-1   NEXT                             OK job 8
    icp-1   READING 8 0.2                    OK failed blank
    icp-1   ACK 6                            OK doubted
    lab     SAMPLE DH7-002                   OK waiting 20.000
    lab     SAMPLE DH7-003                   OK flagged 0.000
    lab     RESULTS 1                        OK 0

### Taking an instrument out of service
The lab stops icp-1, recalibrates it and brings it back, and it starts again with a blank. For an
instrument that isn't suspect, use PARK in place of STOP. That lets it settle its ore first, so wait
until INSTRUMENTS shows it as stopped.

    lab     STOP icp-1                       OK stopped
    lab     INSTRUMENTS                      OK 2
                                             icp-1 stopped 1
                                             icp-2 running 0
    icp-1   NEXT                             OK stopped
    lab     RESUME icp-1 recalibrated        OK running
    icp-1   NEXT                             OK job 9
    lab     BENCH                            OK 1
                                             icp-1 9 blank -

## Backing up the data
Stop the server with Ctrl-C or SIGTERM, and wait for it to exit, since a copy of files that are being
written may not open. Then archive the data folder and the plan:

    tar -czf backup.tar.gz data plan.json

Start the server again, and move the archive to another machine. The instruments' timeouts run while the
server is down, so PARK them first if it will be down for long, and RESUME them afterwards.

To restore a backup, unpack it into a new folder and start the server on that:

    mkdir restored
    tar -xzf backup.tar.gz -C restored
    DATA_THERE=1 tmp/main --listen 127.0.0.1:7000 --data restored/data --plan restored/plan.json

Whatever happened after the backup is lost, and the numbers of those jobs and results are used again.

The server can't see such a backup, so its log still asks for one at each start. Once you make them
regularly, set `BACKUP_SENT=none` to stop that. The log also suggests `stet deploy backup`, which needs a
release, and hasn't been tried with this program.

## Exit codes
| Code | Means |
|-|-|
| 0 | It was shut down by Ctrl-C or SIGTERM |
| 1 | It couldn't listen on its address, or had a failure that isn't listed here |
| 2 | A flag, a token or the plan is bad, the data is missing under `DATA_THERE=1`, or this build can't keep that data |
| 3 | Another server has the data folder open |
| 4 | The data is damaged |
| 101 | It hit a bug outside any request |
| 102 | It ran out of memory |
| 143 | A shutdown interrupted a write |

## The plan
Grades are in percent copper, with up to four decimal places.

| Field | Meaning | Default |
|-|-|-|
| `standards` | 1 to 20 of `{"name", "grade", "sd"}`, where `sd` is the standard deviation, in percent copper like the grade | |
| `limits.blank` | The furthest from zero that a blank may read | |
| `limits.sudden_sigmas` | A standard fails if it's more than this many deviations from its grade | 3 |
| `limits.drift` | A list of `{"readings", "sigmas"}`. A standard fails if its last `readings` (2 to 100) on that instrument are all more than `sigmas` deviations out, on the same side | 2 beyond 2, 4 beyond 1, and 10 beyond 0 |
| `stretch_size` | The most ore samples between two rounds, up to 200 | 20 |
| `timeout_minutes` | An instrument that takes no new job and gives no answer for this long is treated as if it had failed a control | 30 |
| `max_spoiled` | A sample is flagged when a job of it is spoiled and it then has this many spoiled jobs or more, from 1 to 100 | 3 |
| `max_strikes` | An instrument is stopped when it gets a strike and then has this many or more, from 1 to 100 | 5 |

Each standard's `grade` has to be more than `sudden_sigmas` times its `sd`, or a dead instrument's zero
would be within its limits. Otherwise the server names that standard, and exits with 2 before it touches
the data.

Spoiled jobs are counted over all instruments and restarts, and needn't be in a row. Doubted and expired
jobs don't count, and changing the plan flags or frees nothing by itself. A flag is final, but the
sample keeps the material that's left, which the lab may submit under a new name.

An instrument gets a **strike** for each failed control, and for each timeout that expires a job or
doubts ore. It also gets one for a spoiled job, unless it has provisional ore, or that sample gave one
of its present strikes. Its strikes return to 0 only when it releases a result or is resumed, and not
when a round passes. Changing the plan stops or resumes nothing by itself.

## The protocol
A request is one line of words, up to 1,024 bytes. The first has to be `LOGIN token`, so a token can't
have a space in it. A name is 1 to 64 letters, digits, `-`, `_` and `.`. Masses are in grams, with up
to three decimal places, up to a million.

| An instrument sends | To |
|-|-|
| `NEXT` | Get `OK job N`, which stays the same until it's answered, or else `OK idle` or `OK stopped`, to ask again later |
| `READING job percent` | Answer a job, and get its status |
| `FAULT job` | Say that it couldn't be read, and get its status |
| `ACK job` | Get a job's status now |

A reading is in percent copper, as in `0.62`, `-.001` or `6.2E-1`, with up to three digits in any
exponent. It may have any count of decimal places, and is rounded to four, with halves away from zero.
That's the number that is judged, saved, shown and compared with a repeated answer. If what follows
the job isn't one such number, or is beyond a million percent either way once rounded, the request is
the same as `FAULT job`. So is a FAULT with further words, as in `FAULT 5 lamp out`. In both, the words
may hold any bytes, and aren't saved. A READING with no value gets `ERR bad`. Masses and the plan's
numbers are never rounded.

| A job's status | Means |
|-|-|
| `open`, `expired` | It has no answer yet, or had none before a timeout or a STOP |
| `provisional` | Ore that waits for the next round. It becomes `released` or `doubted` |
| `spoiled` | Ore that had a fault or an impossible reading. That sample is requeued or flagged, and a round is next |
| `passed`, `failed why` | A control's verdict. `why` is `blank`, `sudden`, `drift` or `fault` |

| The lab sends | To |
|-|-|
| `SUBMIT name grams portion` | Queue a sample. Each job uses up `portion` grams as it's handed out, even if no reading comes back |
| `RUSH sample` | Mark a waiting or measuring sample as rushed. A released or flagged one gets `ERR closed`, and an unknown one `ERR missing` |
| `SAMPLE name` | Get `OK stage grams-left`. It's `waiting`, `measuring` (which includes provisional), `released` or `flagged` |
| `BENCH` | List what to load for each open job, as `instrument job kind name` |
| `RESULTS after` | List the results after that number, as `number sample grade instrument job` |
| `FOLLOW after` | Get `OK`, all of those lines, and then more as they're released. Send a line to get `END` |
| `FLAGGED [after]` | List the flagged samples after that name, as `name grams-left` |
| `JOBS instrument after` | List its jobs after that number, as `instrument job kind name started reading status` |
| `HISTORY sample after` | List its jobs in the same way, skipping the first `after` |
| `STOP instrument` | Stop it at once. Its open job expires and its provisional ore is doubted, with no strike |
| `PARK instrument` | Give it no new ore, and stop it as soon as it has no open job and no provisional ore |
| `RESUME instrument` | Set a stopped one running, or else get `ERR running`. It has to pass a whole new round before any ore |
| `RESUME instrument recalibrated` | Do the same, and leave all of its earlier readings out of its drift from now on |
| `INSTRUMENTS` | List the known instruments in order of name, as `name state strikes` |
| `SERVICE instrument after` | List its events after that number, as `instrument number event last-job time` |

A listing is `OK n` and then n lines. All but BENCH and INSTRUMENTS give 100 at most, so ask again for
more. RESULTS or FOLLOW with a number greater than the count of released results gets `ERR missing`.
If you did receive that result, the server has lost data.

FOLLOW first sends every result asked for that was already released when it began. Only then is it ended
by a line, which isn't run, or by the client closing its sending side. A shutdown or a broken connection
may still cut it short, so resume from the last number received.

A **rushed** sample goes ahead of all ordinary ore, to the first instrument that asks and may take ore.
Rushed samples go in the order in which they were first rushed, and the rest in the order that they
were submitted. One that's requeued is still rushed and keeps its place, and rushing one again gets
`OK` and changes nothing. Once an instrument has a provisional reading of a rushed sample, even if
the RUSH came after the reading, it takes only rushed samples for the rest of that stretch, and ends
the stretch if none is waiting. So the result doesn't wait for the stretch to fill.

An instrument is `running`, `parking` or `stopped`, and STOP, PARK and RESUME reply with `OK` and its
new state. STOP or PARK of a stopped one changes nothing, and nor does PARK of a parking one. Failures,
timeouts, strikes and STOP still apply while it's parking. It has an **event** each time that it stops
(`strikes`, `stop` or `park`) or is resumed (`resume` or `recalibrated`), and `last-job` is its latest
job then, or 0. It's **known** if it has a token now, or has ever had a job or an event. Any other
name gets `ERR missing` from these three and from SERVICE.

An instrument may have 16 connections signed in at once, over all of its tokens. A further LOGIN gets
`ERR down`. A connection frees its place however it ends, and the lab has no such limit.

A request that's refused gets `ERR` and one of these words. It has changed nothing, unless the word is
`down`.

| Word | Means |
|-|-|
| `denied` | The first line wasn't a LOGIN with a valid token, or the address has made too many wrong guesses |
| `unknown` | The line isn't a command, is over 1,024 bytes, or isn't UTF-8 and isn't an answer to a job |
| `down` | The server is full, the instrument already has 16 connections, or the disk is failing |
| `forbidden` | The command is for the other kind of client |
| `bad` | An argument is missing, extra, malformed or out of range |
| `missing` | There's no such sample, instrument or result, or the instrument has no such job |
| `exists` | A sample already has that name |
| `insufficient` | The sample is too small to measure even once |
| `closed` | The job is over and doesn't have this answer, or the sample is released or flagged |
| `running` | The instrument isn't stopped, so it can't be resumed |

The server closes the connection after the first three, and after an hour's silence, except in FOLLOW.

After `ERR down` or no reply, send the request again: none has its effect twice, though a SUBMIT that
was saved gets `ERR exists`, and a RUSH gets `ERR closed` if its sample has since been released or
flagged. STOP, PARK and RESUME are the exception, as they act on the state as it then is. So look at
SERVICE before you repeat a RESUME, since the instrument may have been resumed and stopped again.

## Limits
**What the controls catch**
- The "last good" control of SPEC.md is a whole round. A failure sends back all the ore since the last
  round that passed whole, even if a blank or a standard has passed since.
- Blanks aren't checked for drift, so contamination that builds up slowly passes until it's over
  `limits.blank`.
- Each standard is judged by itself, so a round can pass with all of them just inside their limits on
  one side. Ore needn't be near any standard's grade.
- Drift doesn't recall results. It shows only after several rounds, and the stretches between those
  stay released.
- A control can get a second try if its answer was over 1,024 bytes, got `ERR down`, or was refused as
  late while the clock was briefly ahead.

**Changing the plan**
- Old readings keep their standard's old grade. After correcting a grade in the plan, use
  `RESUME instrument recalibrated` to leave them out of the drift.
- The log has each standard's grade and deviation, but not the plan's `limits`. Keep your old plan
  files, to audit old verdicts.

**Strikes**
- Any release clears an instrument's strikes. So a biased one keeps running for as long as it passes
  both rounds around a stretch before `max_strikes` more. Stopping it recalls no results. One that
  spoils most of its ore can keep running in the same way, and flag many samples.
- An instrument that passes its controls but spoils all its ore can still flag up to `max_strikes`
  samples before it's stopped, even rushed ones. FOLLOW shows no flags, so watch FLAGGED too.
- `max_strikes` unreadable samples in a row can stop every instrument, however sound, since one sample
  can give a strike to each that tries it.

**Rushing**
- A rushed sample still waits for an open job, and for a round that has begun or is due, as one is after
  a full stretch or a spoiled job. A parking or stopped instrument doesn't get it.
- A rush can't be undone, and no listing shows it. Ordinary samples wait for as long as rushed ones keep
  coming, and each stretch that ends early uses up a round of controls. Many rushed samples fill a
  stretch, so the first of their results waits for all of it, and later rushes wait behind them.

**Outages and lost data**
- The timeout runs while the server is down, so a long outage sends back the ore that was in progress.
  So does a long stall, or putting the clock forward. Each gives the instrument a strike, and flags a
  sample with no portion left, even one that was read well.
- Lost data restarts the numbering of results, and `ERR missing` shows that only until the new count
  reaches a client's number. A journal that's cut short after a crash loses results too, even with
  `DATA_THERE=1`.

**Clients and tokens**
- Instruments aren't told what a job is. The preparation bench signs in as the lab, and looks up the
  vials with BENCH.
- An instrument may have two tokens, so that one can be replaced, but each machine needs its own name.
  Two machines under one name count as one instrument, and each one's controls vouch for the other's
  ore.
- Wrong tokens are only limited from public addresses, so a short token is soon guessed from a local one.

## What's proved and what's only tested
All three rules of SPEC.md are proved of every change to the saved data:
1. A result is released only when the controls before and after it on the same instrument have passed.
2. A failed control requeues or flags every sample since the last good round.
3. Earlier readings are never overwritten.

The proofs of the first two cover only data that began empty under this version. On any data, the server
also checks all three as it runs, and doesn't save a change that breaks one.

It's only tested that what was saved survives a crash, that a reading is rounded correctly, that the
right earlier readings are found for drift, and that the replies and the feed show what was saved.

### In detail
A **whole round** is a blank and every standard that the blank's job lists. Rules marked † are proved
only for data that began empty under this version.

**Proved of every change to the saved data,** including those of commands that are added later
(src/specs/promises.stet, src/state.stet)
- A result is a reading of its own sample. A whole round passed on each side of it on that instrument,
  with no failure between them. †
- A failed control or an expired job requeues or flags every sample since the last good round, and none
  of those readings is ever released. †
- A measuring sample has exactly one open or provisional job, and a waiting or flagged one has none.
  A released sample has exactly one result. †
- A job begins open, and can't pass without a reading. Only an answer, a timeout or STOP can close it,
  and the last two only expire it.
- A job that has closed never changes, except from provisional to released or doubted. No result or
  event changes, and no job, result, event or sample is removed.
- A sample loses one portion each time it's handed out, and nothing otherwise. It only waits while it
  has a portion left. Released and flagged are final.
- Each spoiled job counts once against its sample, and nothing else counts. Only a spoiled job can flag
  a sample that has a portion left, so a failed control, a timeout or STOP never does.
- A stopped instrument is given no job, and has none that's open or provisional. †
- No result has an event between the round before it and the round after it, or in the middle of
  either. †
- Stopping, resuming or recalibrating an instrument always adds an event.
- A rushed sample stays rushed, and no sample's place changes except by being rushed.

**Proved of measuring** (src/commands/measuring.stet, src/protocol.stet, src/main.stet)
- The server never listens under a plan that has zero within a standard's sudden limit.
- A new sample that's large enough is queued.
- A blank's job lists all of the plan's standards.
- A FAULT, or a READING with any value, is an answer to its job, whatever bytes follow the job's number.
  Only a READING of one word can give a reading. A line that's too long is refused before that, with
  `ERR unknown`, and its job stays open.
- An answer that comes in time is saved, and closes its job. Ore is provisional exactly when its
  reading is possible.
- A control fails if it has no reading, or is beyond the blank or sudden limit. So does a standard that
  reads zero or less, even in a round that began under an earlier plan. Otherwise a blank passes, and a
  standard fails exactly when it shows drift with the earlier readings that were found. Enough are asked
  for to cover every drift rule.
- A sample whose job is spoiled keeps what's left. It's requeued if that's a portion or more and its
  count is then under `max_spoiled`, and otherwise flagged.
- The control that ends a good round releases all of that instrument's provisional ore, and an
  instrument isn't told to idle while it has any. †
- A new job, or its first answer if that's in time, sets the instrument's deadline by the plan's
  timeout. Once that has gone by, or its stretch is full, its next job isn't ore.
- An answer that comes after the deadline passes no control and releases nothing. †
- A timeout leaves the instrument no open or provisional job. †

**Proved of taking an instrument out of service** (src/commands/service.stet, src/main.stet)
- An answer in time or a timeout gives a strike as described under "The plan", and a repeated answer
  gives none. A release clears the strikes. Which samples gave the present ones is only tested.
- An answer in time or a timeout stops an instrument exactly when its strike reaches `max_strikes`, or
  else when it leaves a parking one with no work. The event says which.
- STOP leaves an instrument stopped. Unless a timeout was due, STOP gives no strike, and PARK changes no
  job, sample or result. A parking instrument gets no ore.
- Only RESUME resumes an instrument. It clears the strikes, leaves no part of a round standing, and
  marks a recalibration exactly when it's told of one.

**Proved of rushing** (src/commands/queue.stet, src/samples.stet, src/main.stet)
- Only RUSH rushes a sample, and it succeeds exactly for a waiting or measuring one. It touches no job,
  instrument, result or other sample, and uses no material. A second RUSH changes nothing.
- No ordinary sample is handed out while a rushed one is waiting, and each kind keeps its order. Only
  part of that is proved: rushed samples sort first, each kind sorts by its place, a new rush gets a
  place behind the last that was found, and the ore that's handed out is the first that was found.
  That ordinary samples get their places in the order of SUBMIT is only tested.
- A running instrument that's ready for ore gets that first sample. But once it has a provisional
  reading of a rushed sample, it gets no ordinary ore, provided that a rushed sample was found.

**Proved of connections** (src/sessions.stet)
- An instrument never holds more than 16 places, and is refused one exactly when it has 16. That each
  connection takes a place at LOGIN, and frees it when it ends, is only tested.

**Where the proofs stop**
- Wherever a rule says "found", the finding is only tested, since it uses an index on disk that a proof
  can't see into. So is leaving out the readings from before a recalibration.
- What a timeout does is proved, but that it comes at the right time is only tested. It can come before
  the saved deadline, if the clock was put back or the plan's timeout was shortened.
- That a command is given the lab's plan, the right time, the caller's own name and the request that
  was sent is only tested.
- Data from an earlier version has just the checks below in place of the rules marked †. If a blank is
  too old to list its standards, those checks ask only that its round had some standard.
- The proofs cover the calls that return, and take the store's word for what it reads and writes. A
  command that panics saves nothing.

**Checked on every change,** which isn't saved if it breaks one (src/changes.stet, src/audit.stet)
- A round that passes is a whole round, with nothing else in it.
- A result is its sample's own reading, and the instrument's log shows a round that passed on each
  side of it, with no failure or event between. No sample has two results.
- A failed control leaves nothing provisional since the last good round, and each doubted sample is
  requeued or flagged.
- A sample or a job that has changed agrees with the other, and with its result.
- A sample that's handed out was due before the next that's found in the queue. This wouldn't notice a
  sample that the index had left out.
- The proved rules on how a job begins, on what never changes or is removed, on portions and on
  places are checked as well.

**Only tested,** besides what's named above
- That no command panics or is refused by a check above. A plain model of the lab tests that, along
  with which job comes next, under varied plans that change partway.
- How a reading is rounded, and which values are faults.
- Reading the plan, sign-in, who may send which command, the rest of parsing, which instruments are
  known, the replies, the listings and the feed.
- That what was answered with OK survives a crash, a power failure or a bad disk.
