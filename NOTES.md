# Notes

## Open questions
None.

## Rules that must always hold
1. Every portion that I ordered is served once, canceled or still waiting.
2. My order never shares a batch with a different dish, variation or dietary note.
3. No batch holds more portions than its capacity.
4. Joining a batch never moves it backward. Batches are served in the order they were started.
5. If the open batch for my item has room for my order, my order joins it.
6. If my queues have different ids, my ticket cancels my order and nobody else's, whichever queue
   it's offered to. It does nothing once that order has left.
7. Adding, canceling and taking a batch never allocate. They take expected constant time, for items
   that weren't chosen against the queue's seed.
8. If my program uses the package as README.md describes, I can prove and release it, with any
   calls, size and serving code. I needn't write a claim, edit the package, grant it any permission
   or take an extra step. That needn't hold if I say `must not panic` or `must terminate`, so long
   as README.md says so.
9. A queue has the id that I gave it, and its tickets show that id. Nobody can alter either. My
   program doesn't build unless it gives one, and a capacity or a seed is never taken for one.
