# Notes

## Open questions
- **Must a queue refuse another queue's ticket?** Today rule 6 only holds within one queue. Add one
  order to each of two queues, and either ticket cancels the other's order, whatever their sizes and
  seeds. README.md warns of it. To stop it, each queue needs an id that its tickets carry. Either
  callers must pass one, or the package draws one and so starts to use `Random`.
- **Must a queue be safe from planned collisions by default?** The seed defaults to 0, and README.md
  says when to pass a random one. Without that, rule 7 fails for items that were chosen to collide:
  100,000 took 27 s to add and serve, against 9 ms with another seed. Making `seed` required, or
  drawing it from `Random`, would close that.
- **Must a program that says `must not panic` or `must terminate` be releasable too?** Those lines
  ask for proofs of the queue's guards and loops, which Stet doesn't find in a user's project, and
  the count of tickets really can overflow. Here they aren't supported, and README.md says so.

## Rules that must always hold
1. Every portion that I ordered is served once, canceled or still waiting.
2. My order never shares a batch with a different dish, variation or dietary note.
3. No batch holds more portions than its capacity.
4. Joining a batch never moves it backward. Batches are served in the order they were started.
5. If the open batch for my item has room for my order, my order joins it.
6. My ticket cancels my order and nobody else's, and does nothing once that order has left.
7. Adding, canceling and taking a batch take expected constant time, and never allocate.
8. If my program uses the package as README.md describes, I can prove and release it, with any
   calls, size and serving code. I needn't write a claim, edit the package or take an extra step.
