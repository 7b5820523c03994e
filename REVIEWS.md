# Reviews

## 2027-01-08, at 140135a, after services were added
**No bug was found.** Everything was tried from new projects that added the package.

### What was tried
- 8 million random steps against a new plain model, using every call, `each_batch` included. Sizes
  were 1, 2, 3, 7, 33, 4,097, 8,192 and 8,194, and capacities 1 to 2^32 - 1. The steps had extreme
  portions and cuts, old tickets, and about 197,000 new services. Every answer matched.
- The largest order, 7,000,000 parts of 2^32 - 1 portions: adding it, copying its queue and cutting
  it, in a release and in a development build.
- Releasing a program that has a claim and makes every call, at 12 other sizes from 2 to 7,000,000.
  Each took 15 to 31 seconds. Programs also released with claims that rely on the queue's, nested
  serving code, tickets as a Map's keys, queues in records and lists, and a queue that six tasks share.
- Times for 176 regularly numbered menus, with three seeds, at 8,192 and 100,000 places. The slowest
  took 1.4 times the median. A million rounds of refusing, cutting and asking about an order of
  almost 7 million parts took 10 ms.
- Eight runs of the proofs at 64 places in a scratch copy, one unchanged and seven with a slip. They
  didn't pass with an order that nobody placed at capacity 77, an altered customer, a wrong `to_come`,
  an earlier service's ticket honored, or an empty queue refusing a service. They did pass with
  `QueueId(77)` making id 1, and with `new` and `boxed` ignoring the seed. The 54 tests also pass with
  the seed ignored; the scripts weren't run. The committed code gets both right.

### Known gaps, for the owner to decide
README.md or NOTES.md already names the first three.
1. **Two queues with one id honor each other's tickets.** Add customer 4's order, replace the queue
   with a new one of the same id, and add customer 9's. Customer 4's ticket then cancels customer 9's
   order, with no warning. The same happens with two such queues side by side.
2. **The default seed lets strangers plan collisions.** Adding and serving 100,000 dishes that were
   chosen against seed 0 took 35 s, against 9 ms with another seed. No proof or test would notice if
   passing a seed stopped curing that.
3. **A program that says `must terminate` can't be released,** even if it only adds one order.
4. **Serving code can't pass on a failure.** `take_next((_, order) => io.save(…))` doesn't build
   until the closure catches it, and by then the part counts as served. Rule 9 says "any serving
   code", and README.md doesn't mention this.
5. **Under `must only panic explicitly`, a user's `ticket.number - 1` in `serve` stops their
   release,** as a guard that isn't proved. It's their own guard, but a number is never below 1.

README.md also warns that a panic in `serve` loses the rest of the batch. I found no way to use the
queue afterward in a native program, since an isolated task can't edit its caller's queue. A web page
wasn't tried.
