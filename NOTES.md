# Notes

## Open questions about the spec
- **Is a call that's sent again with a higher importance a retry?** Taken as no. A retry keeps its
  journey and importance. Holding the call to its old importance would give it a different decision
  from its journey's other calls at the new one, which the spec forbids.
- **Is a refusal for a deadline an admission decision?** Taken as no. Admission is the threshold's
  decision alone, and is made first. An admitted call can still run out of time, and the refusal
  says which of the two happened.
- **How does the server know that a journey has finished?** The client says so, and is believed,
  since only it knows which steps a journey needs. A journey that goes quiet counts as abandoned.
- **Are 256 ranks for each importance enough?** Taken as yes. The threshold can't split a rank, so
  the server does badly once one rank alone overloads it. With one worker, about 80% of capacity is
  useful at 100 times overload, and 40% at 500 times. More ranks would change every rank in a reply.
- **Should a last line with no newline get an error?** Taken as no. It may have been cut short, so
  it isn't run, and the connection ends with no reply to it.
- **Must the server withstand many clients that send without reading?** Taken as no, since only the
  team can connect. Each holds over 100 KB, where 20 KB is allowed for. With the line full, 100 of
  them at a limit of 16 MB, or 800 at 128 MB, cost other clients their answers. Allowing for that
  would mean far fewer connections at such limits.

## Rules that must always hold
1. At any one threshold, calls from the same journey and importance get the same admission decision.
2. Expired work is never started.
3. If my call is refused, nothing ran for it, and nothing will.
4. Retrying never improves my call's rank.
5. A call is never shed at a threshold that admits a less important one.
6. While I stay connected and the server is up, each of my calls gets exactly one answer.
7. All work that has run is reported once: as useful, as wasted, or as part of an open journey.

## Other rules that a user would notice
- Work that has started runs to its end, even if it's late or its client has gone.
- A call that runs out of time in line is refused at the next 10 ms tick, without waiting for a worker.
- When over 10,000 calls are waiting, the threshold drops at once, to shed at least the worse half.
- A typical cost stops refusing calls 10 s after its kind last ran, so that a bad estimate can heal.
- Costs are kept for the 1,000 kinds that ran last.
- Past 1,000,000 quiet journeys, the quietest is abandoned early. That many take up to about 420 MB.
- A call for a journey that has ended opens a new one of that name, at the same rank.
- Using an id that's still unanswered on the same connection is a bad line. So is a line of over 512
  bytes, and a call that arrives when the server is nearly out of memory.
- Memory is nearly out at 70% of the limit (`STET_MEMORY`), less what's kept back for answering the
  calls that were taken: 8 KB for each that has a worker, and 3 KB for each in line. Commands other
  than `call` still work then.
- A client that closes its sending side still gets its answers. One that has gone is noticed when a
  write fails, and its waiting calls are then withdrawn.
- A connection with no unanswered call is closed after a minute of silence. Any connection is closed
  if its replies have backed up and it reads none for a minute.
- At SIGTERM, running calls get about 3 s to end. One that doesn't gets no answer, since it did start.
- Nothing is saved, so a restart forgets the costs and totals. With the same seed, ranks are the same.
