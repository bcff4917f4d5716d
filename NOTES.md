# Notes

## Open questions about the spec
- **Is "a control" one vial or a set?** A blank can't show a bad calibration, and a standard can't
  show contamination. So controls come in *rounds*: a blank and then every standard. "The last good
  one" is the last round that passed whole, which sends back more ore than a vial-by-vial reading.
- **Should drift recall results?** Drift shows only after several rounds, and the stretches between
  those were released, since their controls passed. They stay released.
- **Should an instrument that keeps failing be stopped?** It isn't. It gets only controls until a
  round passes, however many tries that takes.
- **Who fills the vials?** Instruments aren't told what a job is, so we assume a preparation bench
  that signs in as the lab and looks that up.

## Rules that must always hold
1. A result is released only when the controls before and after it on the same instrument have
   passed.
2. A failed control requeues or flags every sample since the last good one.
3. Earlier readings are never overwritten, and nor is a released result.
4. A sample is never sent for measurement without enough material, and never flagged while it has
   enough.
5. No sample is lost, and none gets two results.
6. Whatever the server has answered with OK survives a crash.
