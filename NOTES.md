# Notes

## Open questions
- **Should a large order be split?** SPEC.md adds an order to "an open batch" or starts another, so
  an order stays whole here. One that's larger than a batch is refused, and the caller can split it.
- **Does each dish have its own capacity?** SPEC.md doesn't say. Here a queue has one capacity, in
  portions, for all of its batches.
- **May an order fill a gap in an older batch?** That could save a trip, but it would overtake
  earlier orders for the same item. Here only an item's newest waiting batch is open.

## Rules that must always hold
1. Every portion that I ordered is served once, canceled or still waiting.
2. My order never shares a batch with a different dish, variation or dietary note.
3. No batch holds more portions than its capacity.
4. Joining a batch never moves it backward. Batches are served in the order they were started.
5. If the open batch for my item has room for my order, my order joins it.
6. My ticket cancels my order and nobody else's, and does nothing once that order has left.
7. Adding, canceling and taking a batch take expected constant time, and never allocate.
