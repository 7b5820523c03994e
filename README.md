# orderqueue
A Stet package for a queue that merges waiting orders for the same item into batches, so that six
tables asking for one dumpling become one trip to the steamer. It lives in fixed arrays. Adding,
canceling and taking the next batch take expected constant time, and never allocate.

Add it to your program with `stet add PATH/TO/THIS/FOLDER kitchen/orderqueue`, and then:

```stet
import kitchen/orderqueue { Item, Order, OrderQueue, QueueId }

fn main() {
  // Up to 64 waiting orders, and 6 portions in a batch. Give each queue an id of its own.
  var queue = OrderQueue<64>.new(QueueId(1), 6)
  har_gow = Item { dish: 1 }
  _ = queue.add(Order { item: har_gow, portions: 2, customer: 4 })
  ticket = queue.add(Order { item: har_gow, customer: 5 })
  _ = queue.add(Order { item: Item { ..har_gow, notes: 1 }, customer: 6 })  // A batch of its own.
  _ = queue.add(Order { item: har_gow, customer: 7 })  // This joins table 4's batch.
  _ = queue.cancel(ticket)

  while queue.take_next((_, order) => Console.print("table {order.customer}")) is some(batch) {
    Console.print("steam {batch.portions} of dish {batch.item.dish}")
  }
}
```

That prints tables 4 and 7 with a batch of 3, and then table 6 with a batch of 1. demo/main.stet is a
longer example, which `stet build demo/main.stet -o tmp/demo && tmp/demo` builds and runs.

| Call | What it does |
|-|-|
| `OrderQueue<n>.new(id, capacity)` | Makes a queue for `n` waiting orders, whose batches hold up to `capacity` portions. It must have room for at least one order, so `n` can't be 0. |
| `OrderQueue<n>.boxed(id, capacity)` | The same on the heap. Use it for more than a few thousand orders. |
| `add(order)` | Returns a ticket, or fails with `:no_portions`, `:larger_than_batch` or `:queue_full`. |
| `cancel(ticket)` | Removes the order and returns it, or returns none if it has already left or the ticket is another queue's. |
| `take_next(serve)` | Removes the oldest batch and returns it, or none. Calls `serve(ticket, order)` for each of its orders, which is one more step apiece. |
| `peek()`, `each_batch(visit)` | Show the next batch, or all of them in order. |
| `is_waiting(ticket)` | Says whether the ticket is this queue's, and its order has yet to be served or canceled. |
| `order_count`, `portion_count`, `batch_count()` | Count what's waiting. |
| `id`, `ticket.queue_id` | Show the queue's id, and that of the queue that gave a ticket. You can't change either. |

- An `Item` is three numbers of your choice: `dish`, `variation` and dietary `notes`. Orders merge
  only if all three are equal.
- An order joins its item's newest batch if it fits there whole. Otherwise it starts a batch at the
  back. So orders for one item are served in the order they came.
- An order is never split, and a queue has one capacity for all of its dishes.
- A batch keeps its place until it's taken, or all of its orders are canceled.
- Every queue needs an id. Write `QueueId(number)`, with any number from 0 to 2^63 - 1, and read
  that back as `id.number`. In a queue with a different id, a ticket is never waiting and cancels
  nothing.
- **Keeping ids different is your job,** even when one queue replaces another. Two queues with the
  same id can't be told apart, so one's ticket can cancel someone else's order in the other. A copy
  of a queue has its original's id.
- If strangers choose the items' numbers, pass `seed:` a random number when you make the queue, so
  that they can't plan collisions and make each call take linear time. The hash isn't cryptographic.
- A queue takes 144 bytes for each of its `n` orders, falling to 132 in a large one. Stet limits a
  value to 1 GiB, which is a little over 8.1 million.

## Proving and releasing your program
Run `stet prove` and `stet release` as usual. You needn't write any claims, or edit the package.
- If your program has no claims, they prove none of the package's, whatever your size and your
  serving code are.
- If it has any, they also prove, at your size, that the table's links and the queue's records stay
  consistent. The first time, that takes 10 to 40 seconds for one size. They only prove what each
  call returns if one of your claims relies on that.
- `stet add` reports 6 unproved guards and 3 loops that may not end, since it doesn't use the
  package's claims. Your `stet prove` may count some of them too. None stops a release, which
  keeps the guards as checks at run time. The proofs below cover them all, apart from the count of
  tickets, and `stet prove deps` repeats those proofs in your project.
- Your program can say `must only panic explicitly`. But `must not panic` and `must terminate` reach
  into packages, and Stet refuses those guards and loops under them.

## How it works
Batches are stored in the slots of a linear-probing hash table, and linked into a line by slot number.
A deletion shifts later entries back and repairs their links. Only an item's newest batch is hashed,
and its older ones are parked beside the table, so a popular dish slows nothing down. See
batch_table.stet.

A queue for up to 8,192 orders fits in the processor's cache, so `add` takes the same steps whether an
order joins a batch or starts one, and avoids a branch that can't be predicted. A larger queue mostly
waits for memory, so it fetches the batches that are near the front before they're taken. See
lookahead.stet.

The proofs describe the batches in line.stet and the orders in ledger.stet, with no slots or hashing.
proofs/ ties the arrays to those two. `stet doc orderqueue.stet --code` prints the code without them.

## Speed
These were measured on one core of a shared Xeon, where times vary a lot from run to run.

bench/service.stet mixes adds, cancels and takes, for a few popular items and a long tail. Its times
are for an order's whole life, and include about 13 ns of the benchmark's own work.

| Queue | Dishes | Orders | ns an order, best | Median | Queue's size |
|-:|-:|-:|-:|-:|-:|
| 1,000 | 150 | 100 million | 42 | 50 | 144 KB |
| 200,000 | 20,000 | 30 million | 77 | 116 | 26.5 MB |

bench/main.stet times each call by itself. These are the best of five runs, in nanoseconds a call.

| Waiting orders | Dishes | `add` | `cancel` | `take_next` |
|-:|-|-:|-:|-:|
| 1,000 | 100 | 17 | 15 | 26 |
| 1,000 | all different | 25 | 38 | 24 |
| 1,000,000 | 100 | 25 | 48 | 46 |
| 1,000,000 | all different | 124 | 305 | 104 |

## What's proved, and what's tested
**Proved,** for any orders, id, capacity and seed, at the sizes that are listed below:
- Every portion is served once, canceled or still waiting. An order that has left never comes back.
- Orders for different dishes, variations or dietary notes never share a batch.
- No batch holds more portions than its capacity.
- No call changes the place of an order that's still waiting, so joining never moves a batch
  backward. An order is never in a later batch than one that came after it for the same item.
- `add` succeeds exactly when the order has from 1 to `capacity` portions and `order_count` is below
  `n`. The order joins its item's newest batch if it fits, and otherwise goes behind every other.
  Its ticket has the next number, from 1. A refusal changes nothing, and gives the true reason. It's
  `:queue_full` only if nothing else is wrong with the order.
- `cancel` returns the order that was added, exactly when `is_waiting` was true of its ticket, and
  removes no other. If it returns none, it changes nothing.
- A queue keeps the id that it was given, and its tickets show that id. A ticket with another id is
  never waiting there, and canceling it returns none and changes nothing. Tickets with different ids
  are never equal.
- `take_next` removes the batch at the front, and returns what `peek` showed: its item, and the
  total of its orders. It gives `serve` each of those orders once, as it was added, oldest first,
  and no others. Each comes with a ticket that's `==` to the one that `add` returned. It returns
  none only if nothing is waiting.
- `order_count`, `portion_count` and `batch_count()` count what's waiting.
- After a deletion's shifts, every link leads to the right batch, and a search still finds each
  item's newest batch.
- Every call on a queue ends, and none panics until the tickets' numbers run out, after 2^63 - 1
  orders.

The claims are on the calls in orderqueue.stet, in rules.stet, which also defines their words, and
in proved.stet. The compiler also checks that `new` and the calls on a queue never allocate, unless
a closure that you pass does. That check doesn't cover a JavaScript build.

**Sizes.** Stet proves generic code one size at a time. All of the above is proved for an `n` of 1,
64, 8,192, 8,193 and 8,000,000, though the largest is only made by `boxed`. To prove all of it for
your own size, add a line to proved.stet in this folder, and run `stet prove proved.stet`.

**Where the proofs stop.**
- They suppose that your closures return. If your `serve` panics, the rest of that batch isn't
  served, so don't use that queue again.
- The claims on `take_next` are proved with this project's closures. Yours can't reach the queue
  during the call, but Stet counts it as new code.
- A ticket from another queue with the same id may match one of this queue's orders.

**Only tested,** against a plain list (tests/model.tests) and a record of what's owed
(tests/harm.tests), on small queues and on large ones that are nearly full:
- What `each_batch` shows.
- That the seed never changes an answer, and that the id changes none for a queue's own tickets.

Those tests cover the proved rules too, and tests/several_queues.tests offers tickets to the wrong
queue. test/service.stet compares the benchmark's service with a plain queue, call by call, at sizes
of 1,000, 8,192, 8,193 and 200,000. Expected constant time is only tested, by counting probes and by
running eight million orders through one queue. Nothing is proved about whether a large queue's
guesses at what to fetch are good ones, since no answer depends on them.

That your program can be released is tested too. test/importers.stet adds the package to a new
project, and there proves, releases and runs the example above, and many mixes of calls, sizes and
serving code. It also checks that a program doesn't build if it leaves out an id, or changes one.
