# Reviews

## 2027-01-08, of deab3bb
**No bug found.**

### What I tried, on the built server
- A model written for this review: 150 random runs of 1,500 steps on four instruments, with RUSH, STOP,
  PARK, RESUME, readings on each limit, repeats, kills and changes of plan. Every reply and listing agreed.
- Eight instrument connections, two lab clients and a follower at once, through 25 kills. Each of 6,000
  samples got one result with its own grade, no reading that got OK was lost, and the feed had no gap.
- Real timeouts with rushed, parked and half-finished work, and an outage longer than the timeout.
- 150,000 samples with 60,000 rushed, for 110,000 jobs. No job took over 0.04 s, and it didn't slow down.
- Data from four earlier builds, with work in progress, opened by this one, by the old one and by this
  one again. The old ones refused it once a sample was rushed, and did it no harm.
- Each data file removed, cut short or altered, a second server through a link, and the folder replaced
  while in use. Only 5 below lost anything.
- Strangers, odd names and numbers, a line cut short, lines around 1,024 bytes, and bad plans and tokens.

### For the owner to decide
These could hurt a user. Most are named in README.md or NOTES.md, or were settled by a ticket. Each has
the example plan unless it says otherwise.

1. **A small bias is released, and never recalled.** An instrument that read everything 1.5% high (the
   standard as 1.218) released 160 results before it got `failed drift`. They stay in the feed, unmarked.
   Likewise, blanks that all read 0.005 let 240 of 240 through.
2. **A control gets a second try if its line isn't UTF-8, or is too long.** With ore provisional and job
   5 a standard, `READING 5 9.9 ±0.02` in Latin-1 got `ERR unknown`. After signing in again,
   `READING 5 1.2` passed and released the ore, and JOBS shows only the 1.2. In UTF-8 the same line is
   `failed fault`. The ticket on readings asked for `ERR unknown`, but rule 7 of NOTES.md has no such
   exception. Should the job fail, or the rule say so?
3. **One bad instrument can lose a rushed sample for good.** An instrument that passed its controls but
   spoiled all ore was given the rushed sample three times running. It was flagged after 9 jobs with 247
   of 250 g left, and the instrument had 1 strike. Three more samples were flagged before it stopped.
   FOLLOW shows no flags, so a mill that's waiting there isn't told.
4. **Rushing many samples gives back the wait.** With `stretch_size` 200 and 300 samples rushed, the
   first result took 204 jobs. That's as the ticket says, but a rush can't be undone or listed, so a
   mistaken batch also holds up every later rush and all ordinary ore.
5. **Lost data can restart the numbering, and a follower isn't told.** With the folder gone and no
   `DATA_THERE`, the server started empty, with a warning in its log. `FOLLOW 240` got `OK`, and then
   missed the new result 1. Cutting the journal in half after a kill also lost results, even with
   `DATA_THERE=1`, and the log spoke only of a torn line. After a clean stop, that cut is refused.
6. **An outage can flag a sample that was read well.** With `timeout_minutes` 1, a one-portion sample was
   provisional when the server went down for 61 s. It ended `flagged 0.000`, and its instrument got a strike.
7. **Two machines under one name vouch for each other.** One connection read the ore, another read the
   closing round with the same token, and the result was released.
8. **A rushed sample waits for controls, and for a running instrument** (the open question in NOTES.md).
   Behind a full stretch it was the third job. A parking instrument settled its ore and stopped without it.

One line of NOTES.md is too broad: "With no ore waiting or provisional, no round is begun". A round does
follow a spoiled job that flags the last sample, as README.md says.

## 2027-01-08, second review, of 1b89d10
**No bug found.** I looked where the review above didn't.

### What I tried, on the built server
- 30,000 spellings of a reading, with ties, long exponents and up to 1,000 digits. Each was rounded as
  Python's decimal rounds it, or was a fault where README.md says so.
- Four runs of 20,000 samples on six instruments, through failing writes, failing syncs, 22 clean
  shutdowns and 8 handovers by `STET_TAKE_OVER`. No reading that got OK was lost, and the feed was right.
- 200 instruments that each held 200 samples, with 20 standards. Half released at once, in 2.2 s, and
  half timed out together. Every sample ended as it should, and the server used 75 MB.
- A drift rule of 100 readings, on instruments and standards whose names begin alike. Each failed at
  exactly its own 100th reading.
- 2,000 followers, one that stopped reading, 600 silent strangers, unfinished lines, a token withdrawn
  during a job, and repeated, null and misspelled keys in the plan.
- A real hour of silence, with `timeout_minutes` 120. Idle connections closed, an instrument signed in
  again and answered its job, and the follower stayed and got the results.
- Moving the clock both ways, in a simulation only.

### For the owner to decide
These follow on from the list above. Each has the example plan unless it says otherwise.

9. **Five unreadable samples can stop the whole lab.** With five of them (`250 1`) ahead of 25 good ones,
   three sound instruments took turns, and each got a strike from each sample. All three stopped, and
   nothing was released. README.md speaks only of stopping one.
10. **An instrument that spoils most of its ore is never stopped.** One that read only every sixth sample
    flagged 83 of 100 one-portion samples, and ended `running 2`, since each release cleared its strikes.
11. **A slip in the plan turns a standard off, with no warning.** With `"sd": 2`, as if it meant 2% of the
    grade, a dead instrument that read 0 for everything released 100 of 100 results as `0.0000`. Should a
    plan be refused if its standard would pass on a reading of zero?
12. **A bad control can get a second try in two more ways** (see 2). With ore provisional, the blank's
    `READING 4 0.2` got `ERR down` while the disk refused writes. It got `ERR closed` while the clock was
    briefly an hour ahead. Each time the job stayed open, `READING 4 0` then passed, and the ore was
    released. The first is safe if the instrument sends the same line again, as README.md asks.
13. **Standards aren't judged together.** With three standards, all read 2.9 deviations high in one round.
    It passed and released 20 results, and only the next round failed. Nor need ore be near a standard's
    grade: `99.9999` was released on the 1.2% standard alone.
14. **A corrected grade keeps the old drift.** Readings of 1.21 failed for drift against 1.2. After the
    plan's grade was changed to 1.21 and a plain RESUME, `1.2101` still got `failed drift`. Neither
    README.md nor NOTES.md says that old readings keep their old grade.
15. **A stall or a clock change can flag good ore** (see 6). With `timeout_minutes` 1, a round's last
    reading was sent after 1 s, while the server was paused for 63 s. It got `ERR closed`, a one-portion
    sample was flagged, and the instrument got a strike. Putting the clock forward an hour also gave a
    flag and a strike, with the usual timeout.
16. **One instrument that leaks connections can lock the lab out.** With a limit of 1,024 files, it held 703
    idle ones. The lab's LOGIN got `ERR down` 90 s later, so it couldn't send STOP.
17. **A short token is soon guessed from a local address.** The lab token `7391` gave only a warning at
    startup, and counting up found it in 0.5 s. The limit on wrong tokens is for public addresses alone.
18. **A piped FOLLOW gives one page and looks finished.** A client that sent `FOLLOW 0` and closed its
    sending side got 100 of 784 results, and no error. NOTES.md warns of this, but README.md doesn't.
