# orderqueue
A Stet package for a queue that merges waiting orders for the same item into batches, so that six
tables asking for one dumpling become one trip to the steamer. It lives in fixed arrays. Adding,
canceling and taking the next batch take expected constant time, and never allocate.

Add it to your program with `stet add PATH/TO/THIS/FOLDER kitchen/orderqueue`, and then:

```stet
import kitchen/orderqueue { Item, Order, OrderQueue }

fn main() {
  var queue = OrderQueue<64>.new(6)  // Up to 64 waiting orders, and 6 portions in a batch.
  har_gow = Item { dish: 1 }
  _ = queue.add(Order { item: har_gow, portions: 2, customer: 4 })
  ticket = queue.add(Order { item: har_gow, customer: 5 })
  _ = queue.add(Order { item: Item { ..har_gow, notes: 1 }, customer: 6 })  // A batch of its own.
  _ = queue.add(Order { item: har_gow, customer: 7 })  // This joins table 4's batch.
  _ = queue.cancel(ticket)

  while queue.take_next((_, order) => Console.print("table {order.customer}")) is some(batch) {
    Console.print("steam {batch.portions} of dish {batch.item.dish}")
  }
}
```

That prints tables 4 and 7 with a batch of 3, and then table 6 with a batch of 1. demo/main.stet is a
longer example, which `stet build demo/main.stet -o tmp/demo && tmp/demo` builds and runs.

| Call | What it does |
|-|-|
| `OrderQueue<n>.new(capacity)` | Makes a queue for `n` waiting orders, whose batches hold up to `capacity` portions. |
| `OrderQueue<n>.boxed(capacity)` | The same on the heap. Use it for more than a few thousand orders. |
| `add(order)` | Returns a ticket, or fails with `:no_portions`, `:larger_than_batch` or `:queue_full`. |
| `cancel(ticket)` | Removes the order and returns it, or returns none if it has already left. |
| `take_next(serve)` | Removes the oldest batch and returns it, or none. Calls `serve(ticket, order)` for each of its orders, which is one more step apiece. |
| `peek()`, `each_batch(visit)` | Show the next batch, or all of them in order. |
| `is_waiting(ticket)` | Says whether the order has yet to be served or canceled. |
| `order_count`, `portion_count`, `batch_count()` | Count what's waiting. |

- An `Item` is three numbers of your choice: `dish`, `variation` and dietary `notes`. Orders merge
  only if all three are equal.
- An order joins its item's newest batch if it fits there whole. Otherwise it starts a batch at the
  back. So orders for one item are served in the order they came.
- A batch keeps its place until it's taken, or all of its orders are canceled.
- A ticket is only for the queue that gave it. In another, it could match someone else's order.
- If strangers choose the items' numbers, pass `seed:` a random number when you make the queue, so
  that they can't plan collisions. The hash isn't cryptographic.
- A queue takes 144 bytes for each of its `n` orders, falling to 132 in a large one. Stet limits a
  value to 1 GiB, which is a little over 8.1 million.

## How it works
Batches are stored in the slots of a linear-probing hash table, and linked into a line by slot number.
A deletion shifts later entries back and repairs their links. Only an item's newest batch is hashed,
and its older ones are parked beside the table, so a popular dish slows nothing down. See
batch_table.stet.

A queue for up to 8,192 orders fits in the processor's cache, so `add` takes the same steps whether an
order joins a batch or starts one, and avoids a branch that can't be predicted. A larger queue mostly
waits for memory, so it fetches the batches that are near the front before they're taken. See
lookahead.stet.

## Speed
These were measured on one core of a shared Xeon, where times vary a lot from run to run.

bench/service.stet mixes adds, cancels and takes, for a few popular items and a long tail. Its times
are for an order's whole life, and include about 13 ns of the benchmark's own work.

| Queue | Dishes | Orders | ns an order, best | Median | Queue's size |
|-:|-:|-:|-:|-:|-:|
| 1,000 | 150 | 100 million | 42 | 50 | 144 KB |
| 200,000 | 20,000 | 30 million | 77 | 116 | 26.5 MB |

bench/main.stet times each call by itself. These are the best of five runs, in nanoseconds a call.

| Waiting orders | Dishes | `add` | `cancel` | `take_next` |
|-:|-|-:|-:|-:|
| 1,000 | 100 | 17 | 15 | 26 |
| 1,000 | all different | 25 | 38 | 24 |
| 1,000,000 | 100 | 25 | 48 | 46 |
| 1,000,000 | all different | 124 | 305 | 104 |

## What's proved, and what's tested
**Proved,** for calls that return, at the sizes of queue that this project's programs use:
- `add` succeeds exactly when the order has from 1 to `capacity` portions and `order_count` is below
  `n`. A refusal changes nothing.
- `cancel` returns an order exactly when `is_waiting` was true of its ticket, and that's false
  afterward. If it returns none, it changes nothing.

The compiler also checks that `new`, `add`, `cancel`, `take_next`, `peek`, `each_batch` and
`is_waiting` never allocate, unless a closure that you pass does.

**Only tested,** against a plain list (tests/model.tests) and a ledger of what's owed
(tests/harm.tests):
- Every portion is served once, canceled or still waiting, and a ticket only cancels its own order.
- Different items or dietary notes never share a batch, and no batch exceeds its capacity.
- An order joins the open batch if it fits, and joining never moves a batch backward.

The benchmark's service is compared with a plain queue, call by call, at both sizes (test/service.stet).
Link repair is tested on every layout of four items in an eight-slot table. Constant time is tested by
counting probes, and by running eight million orders through one queue. Indexes and sums that aren't
proved are checked at run time.
