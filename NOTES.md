# Notes

## Rules that must always hold
1. My order is accepted entirely or not at all. Every portion of it is served once, canceled or
   still waiting, so those three always add up to what I ordered. A part is served once it's handed
   to the serving code.
2. My order never shares a batch with a different dish, variation or dietary note.
3. No batch holds more portions than its capacity.
4. Batches are served in the order they were started, and joining, splitting and cutting never move
   one backward. A cut comes off the end of my order, and what's left keeps its ticket and its
   position. Neither splitting nor cutting touches anyone else's order.
5. If the newest batch for my item has room for my order, my order joins it. If I let my order be
   split, it fills whatever room that batch has, and the rest starts batches at the back. Otherwise
   it stays whole.
6. If my queues have different ids, my ticket cancels or cuts my order and nobody else's, whichever
   queue it's offered to. It does nothing once that order's last part has left, even if a later
   service uses its number again. Each of my parts is served with a ticket that equals mine, and no
   other order's ticket does.
7. No call on a queue allocates. A call takes expected constant time for each part that it adds,
   serves or removes, however many more the order has, and so do asking and refusing. That's for
   items that weren't chosen against the queue's seed. Asking for a new service takes constant time
   whatever the queue's size.
8. If my program uses the package as README.md describes, I can prove and release it, with any
   calls and size, and any serving code that can't fail. I needn't write a claim, edit the package,
   grant it any permission or take an extra step. That needn't hold if I say `must not panic` or
   `must terminate`, so long as README.md says so. Serving code that can fail doesn't build.
9. A queue has the id that I gave it, and its tickets show that id. Nobody can alter either. My
   program doesn't build unless it gives one, and a capacity or a seed is never taken for one.
10. A queue can have as many as 7,000,000 places.
11. Within a service, tickets are numbered 1, 2, 3 and so on, with none skipped or repeated. My
    program can rely on any ticket's number being at least 1, with no claim or check of mine.
12. A new service starts exactly when I ask for one and nothing is waiting. Asking never loses,
    changes or moves a waiting order.
13. If I serve as README.md shows, in Stet or from another language, a failure in my own work loses
    no part, repeats none, and leaves the other batches waiting. A callback that throws inside
    `serve` loses the whole queue, and README.md says so.
14. A queue uses the seed that I give it, however it's made.
15. Tasks that share a queue as README.md shows don't copy it. README.md says what a panic costs
    there, and that each change in `shared_state` copies the whole queue.
