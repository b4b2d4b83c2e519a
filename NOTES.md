# Notes

## Open questions about the spec
- **Is a call that's sent again with a higher importance a retry?** Taken as no. A retry keeps its
  journey and importance. Holding the call to its old importance would give it a different decision
  from its journey's other calls at the new one, which the spec forbids.
- **Is a refusal for a deadline an admission decision?** Taken as no. Admission is the threshold's
  decision alone, and is made first. An admitted call can still run out of time, and the refusal
  says which of the two happened.
- **How does the server know that a journey has finished?** The client says so, and is believed,
  since only it knows which steps a journey needs. A journey that goes quiet counts as abandoned.

## Rules that must always hold
1. At any one threshold, calls from the same journey and importance get the same admission decision.
2. Expired work is never started.
3. If my call is refused, nothing ran for it, and nothing will.
4. Retrying never improves my call's rank.
5. A call is never shed at a threshold that admits a less important one.
6. While I stay connected and the server is up, each of my calls gets exactly one answer.
7. All work that has run is reported once: as useful, as wasted, or as part of an open journey.
