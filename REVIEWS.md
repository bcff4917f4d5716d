# Reviews

## 2027-01-08, of deab3bb
**No bug found.**

### What I tried, on the built server
- A model written for this review: 150 random runs of 1,500 steps on four instruments, with RUSH, STOP,
  PARK, RESUME, readings on each limit, repeats, kills and changes of plan. Every reply and listing agreed.
- Eight instrument connections, two lab clients and a follower at once, through 25 kills. Each of 6,000
  samples got one result with its own grade, no reading that got OK was lost, and the feed had no gap.
- Real timeouts with rushed, parked and half-finished work, and an outage longer than the timeout.
- 150,000 samples with 60,000 rushed, for 110,000 jobs. No job took over 0.04 s, and it didn't slow down.
- Data from four earlier builds, with work in progress, opened by this one, by the old one and by this
  one again. The old ones refused it once a sample was rushed, and did it no harm.
- Each data file removed, cut short or altered, a second server through a link, and the folder replaced
  while in use. Only 5 below lost anything.
- Strangers, odd names and numbers, a line cut short, lines around 1,024 bytes, and bad plans and tokens.

### For the owner to decide
These could hurt a user. Most are named in README.md or NOTES.md, or were settled by a ticket. Each has
the example plan unless it says otherwise.

1. **A small bias is released, and never recalled.** An instrument that read everything 1.5% high (the
   standard as 1.218) released 160 results before it got `failed drift`. They stay in the feed, unmarked.
   Likewise, blanks that all read 0.005 let 240 of 240 through.
2. **A control gets a second try if its line isn't UTF-8, or is too long.** With ore provisional and job
   5 a standard, `READING 5 9.9 ±0.02` in Latin-1 got `ERR unknown`. After signing in again,
   `READING 5 1.2` passed and released the ore, and JOBS shows only the 1.2. In UTF-8 the same line is
   `failed fault`. The ticket on readings asked for `ERR unknown`, but rule 7 of NOTES.md has no such
   exception. Should the job fail, or the rule say so?
3. **One bad instrument can lose a rushed sample for good.** An instrument that passed its controls but
   spoiled all ore was given the rushed sample three times running. It was flagged after 9 jobs with 247
   of 250 g left, and the instrument had 1 strike. Three more samples were flagged before it stopped.
   FOLLOW shows no flags, so a mill that's waiting there isn't told.
4. **Rushing many samples gives back the wait.** With `stretch_size` 200 and 300 samples rushed, the
   first result took 204 jobs. That's as the ticket says, but a rush can't be undone or listed, so a
   mistaken batch also holds up every later rush and all ordinary ore.
5. **Lost data can restart the numbering, and a follower isn't told.** With the folder gone and no
   `DATA_THERE`, the server started empty, with a warning in its log. `FOLLOW 240` got `OK`, and then
   missed the new result 1. Cutting the journal in half after a kill also lost results, even with
   `DATA_THERE=1`, and the log spoke only of a torn line. After a clean stop, that cut is refused.
6. **An outage can flag a sample that was read well.** With `timeout_minutes` 1, a one-portion sample was
   provisional when the server went down for 61 s. It ended `flagged 0.000`, and its instrument got a strike.
7. **Two machines under one name vouch for each other.** One connection read the ore, another read the
   closing round with the same token, and the result was released.
8. **A rushed sample waits for controls, and for a running instrument** (the open question in NOTES.md).
   Behind a full stretch it was the third job. A parking instrument settled its ore and stopped without it.

One line of NOTES.md is too broad: "With no ore waiting or provisional, no round is begun". A round does
follow a spoiled job that flags the last sample, as README.md says.
