# Reviews

## 2027-01-08, at 140135a, after services were added
**No bug was found.** Everything was tried from new projects that added the package.

### What was tried
- 8 million random steps against a new plain model, using every call, `each_batch` included. Sizes
  were 1, 2, 3, 7, 33, 4,097, 8,192 and 8,194, and capacities 1 to 2^32 - 1. The steps had extreme
  portions and cuts, old tickets, and about 197,000 new services. Every answer matched.
- The largest order, 7,000,000 parts of 2^32 - 1 portions: adding it, copying its queue and cutting
  it, in a release and in a development build.
- Releasing a program that has a claim and makes every call, at 12 other sizes from 2 to 7,000,000.
  Each took 15 to 31 seconds. Programs also released with claims that rely on the queue's, nested
  serving code, tickets as a Map's keys, queues in records and lists, and a queue that six tasks share.
- Times for 176 regularly numbered menus, with three seeds, at 8,192 and 100,000 places. The slowest
  took 1.4 times the median. A million rounds of refusing, cutting and asking about an order of
  almost 7 million parts took 10 ms.
- Eight runs of the proofs at 64 places in a scratch copy, one unchanged and seven with a slip. They
  didn't pass with an order that nobody placed at capacity 77, an altered customer, a wrong `to_come`,
  an earlier service's ticket honored, or an empty queue refusing a service. They did pass with
  `QueueId(77)` making id 1, and with `new` and `boxed` ignoring the seed. The 54 tests also pass with
  the seed ignored; the scripts weren't run. The committed code gets both right.

### Known gaps, for the owner to decide
README.md or NOTES.md already names the first three.
1. **Two queues with one id honor each other's tickets.** Add customer 4's order, replace the queue
   with a new one of the same id, and add customer 9's. Customer 4's ticket then cancels customer 9's
   order, with no warning. The same happens with two such queues side by side.
2. **The default seed lets strangers plan collisions.** Adding and serving 100,000 dishes that were
   chosen against seed 0 took 35 s, against 9 ms with another seed. No proof or test would notice if
   passing a seed stopped curing that.
3. **A program that says `must terminate` can't be released,** even if it only adds one order.
4. **Serving code can't pass on a failure.** `take_next((_, order) => io.save(…))` doesn't build
   until the closure catches it, and by then the part counts as served. Rule 9 says "any serving
   code", and README.md doesn't mention this.
5. **Under `must only panic explicitly`, a user's `ticket.number - 1` in `serve` stops their
   release,** as a guard that isn't proved. It's their own guard, but a number is never below 1.

README.md also warns that a panic in `serve` loses the rest of the batch. I found no way to use the
queue afterward in a native program, since an isolated task can't edit its caller's queue. A web page
wasn't tried.

## 2027-01-08, at 0ed728a, looking where the review above didn't
**No bug was found.** The code hasn't changed since that review, and its five gaps still stand.

### What was tried
- **Other targets.** 600,000 random steps against a new plain model, in each of four builds:
  JavaScript, development JavaScript, Wasm and a library for Python. Sizes were 1, 9, 64 and 8,193,
  with numbers around 2^31, 2^32, 2^53 and 2^63, and seeds up to 2^64 - 1. Every answer matched.
- **Other kinds of program.** A web page, a package that depends on this one, and a program that uses
  that package all released. So did a library for JavaScript, Wasm, Python, C, Rust and Go, though
  only the first two of those releases were run.
- **A `serve` that doesn't finish.** After a panic at a batch's second part, a page undid the take,
  and the next take served the whole batch. A task whose deadline passed during a batch still served
  all of it. A JavaScript callback that throws is gap 6.
- **A server,** on four cores, with its queue in `shared_state`. Eight callers made 16,000 requests,
  and 190 of them panicked partway through a batch. All 6,406 accepted orders got exactly their portions.
- **Using the queue from inside `serve`,** through a page's vars, functions and live values, a shared
  type and a port. None builds. From a JavaScript callback, the inner call is refused.
- **Forging a ticket,** by giving it a JSON form or having a test generate one. Both are refused.
- **README.md's ways to prove.** `stet prove deps` passed in 6 minutes, and proved.stet with a line
  added for 200 places passed in 4. A program whose claims rely on all seven calls that change a queue
  released at 14 sizes from 2 to 7,000,000, in 14 to 32 seconds each. So did programs that say
  `claim never allocates`, `claim terminates` (of `add`) or `must only panic explicitly`.
- **Sizes.** `new` worked at 8,192 places in a task, and at 4,096 in Wasm and JavaScript. Filling and
  emptying 7,000,000 places took 8 s in Wasm, and 92 s and 4.3 GB in JavaScript, on a busy machine.
  Sizes of 0 and 7,100,000, and `new` at 1,000,000, fail to build or stop at once.
- **Unlucky seeds.** With seeds 0 to 4,999 and six regularly numbered menus, in a full queue of 10,000
  places, the slowest took 1.5 times its menu's median when it was timed again.

Not tried: a real browser (the page ran in the simulated one), and `stet verify`. This machine has the
tools for neither.

### More gaps, for the owner to decide
Both come from rules that Stet documents, and README.md mentions neither.

6. **If a JavaScript callback throws in `serve`, every waiting order is lost,** and not just the rest of
   that batch. I exported a type that holds a queue, added six orders in three batches, and threw while
   serving the first. The handle was then closed, and using it gave an error, in JavaScript and in
   Wasm. README.md only warns of a panic.
7. **In `shared_state`, each change copies the whole queue.** That's what saved the batches in the
   server above, and it's where Stet's guide says to keep a server's orders. But a change that adds one
   order took 4.4 ms at 200,000 places, against 4 µs at 1,000. Stet logged a warning at the larger size.
