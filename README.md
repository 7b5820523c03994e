# orderqueue
A Stet package for a queue that merges waiting orders for the same item into batches, so that six
tables asking for one dumpling become one trip to the steamer. It lives in fixed arrays. No call
allocates, and each takes expected constant time for each part of an order that it adds, serves or
removes.

## Adding and serving orders
Add it to your program with `stet add PATH/TO/THIS/FOLDER kitchen/orderqueue`, and then:

```stet
import kitchen/orderqueue { Item, Order, OrderQueue, QueueId }

fn main() {
  // Up to 64 waiting orders, and 6 portions in a batch. Give each queue an id of its own.
  var queue = OrderQueue<64>.new(QueueId(1), 6)
  har_gow = Item { dish: 1 }
  _ = queue.add(Order { item: har_gow, portions: 2, customer: 4 })
  ticket = queue.add(Order { item: har_gow, customer: 5 })
  _ = queue.add(Order { item: Item { ..har_gow, notes: 1 }, customer: 6 })  // A batch of its own.
  _ = queue.add(Order { item: har_gow, customer: 7 })  // This joins table 4's batch.
  _ = queue.cancel(ticket)

  while queue.take_next((_, order) => Console.print("table {order.customer}")) is some(batch) {
    Console.print("steam {batch.portions} of dish {batch.item.dish}")
  }
}
```

That prints tables 4 and 7 with a batch of 3, and then table 6 with a batch of 1. demo/main.stet is a
longer example, which `stet build demo/main.stet -o tmp/demo && tmp/demo` builds and runs.

## Splitting and cutting an order
A party's order can be split across batches, and cut down while it waits:

```stet
import kitchen/orderqueue { Item, Order, OrderQueue, QueueId }

fn main() {
  var queue = OrderQueue<64>.new(QueueId(1), 6)
  har_gow = Item { dish: 1 }
  _ = queue.add(Order { item: har_gow, portions: 4, customer: 1 })
  party = queue.add_in_parts(Order { item: har_gow, portions: 15, customer: 3 })  // 2, 6, 6 and 1.
  _ = queue.cut(party, 3)  // Now 2, 6 and 4.
  Console.print("{queue.portions_waiting(party)} portions for the party")

  while queue.take_next_parts((_, part, to_come) => {
    Console.print("{part.portions} for table {part.customer}, with {to_come} to come")
  }) is not none {}
}
```

The party has 12 portions waiting. It gets 2 along with table 1's 4, then 6, and then 4, with 10, 4
and 0 to come.

| Call | What it does |
|-|-|
| `OrderQueue<n>.new(id, capacity)` | Makes a queue with `n` places, whose batches hold up to `capacity` portions. It must have at least one place, so `n` can't be 0. |
| `OrderQueue<n>.boxed(id, capacity)` | The same on the heap. Use it for more than a few thousand places. |
| `add(order)` | Adds a whole order. Returns a ticket, or fails with `:no_portions`, `:larger_than_batch` or `:queue_full`. |
| `add_in_parts(order)` | Adds an order of any size that may be split. Returns one ticket, or fails with `:no_portions` or `:queue_full`. |
| `cancel(ticket)` | Removes the order, and returns it with just the portions that were waiting. Returns none if it has already left or the ticket is another queue's. |
| `cut(ticket, portions)` | Cancels up to that many of the order's portions, and returns how many that was. It's 0 if `portions` is below 1, or the ticket isn't waiting. |
| `take_next(serve)` | Removes the oldest batch and returns it, or none. Calls `serve(ticket, order)` for each of its parts, with an order for just that part's portions. `serve` [can't fail](#work-that-can-fail), and [mustn't throw](#calling-from-another-language). |
| `take_next_parts(serve)` | The same, but calls `serve(ticket, order, to_come)`. `to_come` is how many of that order's portions still wait, so it's 0 for the last part. |
| `start_service()` | If nothing is waiting, starts a new service, whose tickets are numbered from 1, and returns true. Otherwise it changes nothing, and returns false. |
| `peek()`, `each_batch(visit)` | Show the next batch, or all of them in order. |
| `portions_waiting(ticket)` | Says how many of the order's portions are waiting. It's 0 if the order has left or the ticket is another queue's. |
| `is_waiting(ticket)` | Says whether that's above 0. |
| `order_count`, `portion_count`, `batch_count()` | Count what's waiting. A split order counts once, until its last part leaves. |
| `part_count` | Counts the places in use. |
| `id`, `ticket.queue_id` | Show the queue's id, and that of the queue that gave a ticket. You can't change either. |

- An `Item` is three numbers of your choice: `dish`, `variation` and dietary `notes`. Orders merge
  only if all three are equal.
- An order's portions in one batch are a part, and each waiting part uses one of the queue's `n`
  places. A whole order is one part.
- A whole order joins its item's newest batch if it fits there. Otherwise it starts a batch at the
  back. So orders for one item are served in the order they came.
- An order that may be split first fills whatever room its item's newest batch has. The rest starts
  batches at the back, all full but perhaps the last. If there aren't places for all its parts, it's
  refused, even if it would have fitted whole.
- A cut comes off an order's last part first. What's left keeps its ticket and its position.
- Nothing moves up to fill a gap, and only room in an item's newest batch is used again.
- A batch keeps its position until it's taken, or all of its parts are canceled.
- `ticket.number` counts 1, 2, 3 and so on within a service. A queue that merely runs empty carries
  on counting.
- A ticket from an earlier service is never waiting, and cancels or cuts nothing. It isn't `==` to a
  later ticket that has the same number.
- A queue has one capacity for all of its dishes.
- Every queue needs an id. Write `QueueId(number)`, with any number from 0 to 2^63 - 1, and read
  that back as `id.number`. In a queue with a different id, a ticket is never waiting, and cancels
  or cuts nothing.
- **Keeping ids different is your job,** even when one queue replaces another. Two queues with the
  same id can't be told apart, so one's ticket can cancel someone else's order in the other. A copy
  of a queue has its original's id.
- If strangers choose the items' numbers, pass `seed:` a random number when you make the queue, so
  that they can't plan collisions and make each call take linear time. The hash isn't cryptographic.
- A queue takes 164 bytes for each of its `n` places, falling to 152 in a large one. Stet limits a
  value to 1 GiB, which is a little over 7 million.

## Work that can fail
**A part is served once it's handed to `serve`,** whatever your code then does with it. So `serve`
can't fail, and code that would pass on a failure doesn't build. If you catch one there, that part
has still left the queue.

For work that can fail, such as printing, have `serve` put the parts on a tray of your own, and do
the work from there:

```stet
import kitchen/orderqueue { Item, Order, OrderQueue, QueueId }

data Slip { ticket: orderqueue.Ticket, part: Order, to_come: Int }

// A batch that has left the queue, and the slips that it's still owed.
type Tray { batch: orderqueue.Batch? = none, slips: Deque<Slip> = Deque() }

// Does `work` for each part of the next batch, and returns the batch. If `work` fails, so does
// this. Call it again with the same tray, and it carries on from the slip that failed.
fn serve_batch<n, E>(
  edit queue: OrderQueue<n>,
  edit tray: Tray,
  work: fn(Slip) fails E,
) -> orderqueue.Batch? fails E {
  if tray.batch is none {
    tray.batch = queue.take_next_parts((ticket, part, to_come) => {
      tray.slips.push_back(Slip { ticket, part, to_come })
    })
  }

  while tray.slips.first() is some(slip) {
    work(slip)
    _ = tray.slips.pop_front()  // Only once its work has succeeded.
  }

  tray.batch.take()
}

// A printer that jams once, on its second slip.
type Printer { tries: Int = 0 }
type Jammed {}

fn Printer.print(edit self, slip: Slip) {
  @tries += 1
  if @tries == 2 { fail Jammed {} }
  Console.print("{slip.part.portions} for table {slip.part.customer}, with {slip.to_come} to come")
}

fn main() {
  var queue = OrderQueue<64>.new(QueueId(1), 6), tray = Tray {}, printer = Printer {}
  for customer in [4, 5, 6] { _ = queue.add(Order { item: Item { dish: 1 }, customer }) }
  _ = queue.add(Order { item: Item { dish: 2 }, customer: 7 })

  for attempt in 1..=2 {
    served = serve_batch(edit queue, edit tray, slip => printer.print(slip)) catch Jammed(_) {
      Console.print("attempt {attempt} jammed")
      continue
    }

    if served is some(batch) {
      Console.print("steam {batch.portions} of dish {batch.item.dish}")
    }
  }

  queue.each_batch(batch => Console.print("{batch.portions} of dish {batch.item.dish} waiting"))
}
```

The first attempt prints table 4's slip, and jams on table 5's. The second prints the slips for 5 and
6, and returns the batch, which is 3 portions of dish 1. Table 7's order is still waiting.

- Keep the tray for as long as the queue, since it has the only record of its parts. They're no
  longer waiting, so `cancel` and `cut` don't reach them, and they don't hold up `start_service`.
- A retry gives `work` the slip that failed again. If your work can fail after it has taken effect,
  have it find that out before it repeats anything.

## Calling from another language
**Don't run that language's code inside `serve`.** If a callback throws there, Stet closes the object
that holds the queue. You lose the rest of that batch, and every other waiting order too.

Have your wrapper return the batch's parts as data, and work on them after the call. Put this in
till.stet, and `stet release --lib python till.stet -o dist` makes a wheel of it:

```stet
import kitchen/orderqueue { Item, Order, OrderQueue, QueueId }

pub type Till { queue: OrderQueue<64> }
pub data Slip { number: Int, customer: Int, portions: Int, to_come: Int }
pub data Tray { dish: u32, portions: Int, slips: List<Slip> }

export fn Till.new(id: orderqueue.IdNumber) -> Till {
  Till { queue: OrderQueue<64>.new(QueueId(id), 6) }
}

export fn Till.add(edit self, dish: u32, customer: Int) -> Int fails orderqueue.Refusal {
  @queue.add(Order { item: Item { dish }, customer }).number
}

export fn Till.order_count(self) -> Int { @queue.order_count }

// This takes no callback, so none of the caller's code runs while the queue is changing.
export fn Till.take_next(edit self) -> Tray? {
  var slips = List<Slip>()
  batch = try @queue.take_next_parts((ticket, part, to_come) => {
    Order { customer, portions, .. } = part
    slips.push(Slip { number: ticket.number, customer, portions, to_come })
  })

  Tray { dish: batch.item.dish, portions: batch.portions, slips }
}
```

Remove each slip from the tray once its work has succeeded. After an error, keep the tray, and finish
it before you take another. Do the same in JavaScript or any other language.

```python
from stet_till import Till

def finish(tray, work):
    while tray.slips:
        work(tray.slips[0])
        del tray.slips[0]

def jam(slip):
    raise OSError("the printer jammed")

with Till(1) as till:
    for dish, customer in [(1, 1), (1, 2), (2, 3), (2, 4), (3, 5), (3, 6)]:
        till.add(dish, customer)

    tray = till.take_next()
    try:
        finish(tray, jam)
    except OSError:
        print(f"jammed with {len(tray.slips)} slips to print, and {till.order_count()} orders waiting")

    while tray is not None:
        finish(tray, lambda slip: print(f"table {slip.customer}"))
        print(f"steam {tray.portions} of dish {tray.dish}")
        tray = till.take_next()
```

After the jam, the tray still has the slips for tables 1 and 2, and four orders are waiting. All six
slips are then printed, in three batches.

## Sharing a queue between tasks
**In `shared_state`, each change copies the whole queue,** since it works on a draft. So an add takes
about 6 microseconds with 1,000 places, and 3 milliseconds with 200,000, however few are in use. In
return, a panic there only drops the draft.

To share a large queue without copying it, keep it behind a locked port:

```stet
import kitchen/orderqueue { Item, Order, OrderQueue, QueueId }
import tasks

type Kitchen { queue: Box<OrderQueue<200_000>> }

// Each call holds the lock from start to finish, and changes the queue in place.
locked port Orders = Kitchen { add, batch_count }

fn Kitchen.add(edit self, order: Order) -> orderqueue.Ticket fails orderqueue.Refusal {
  @queue.add(order)
}

fn Kitchen.batch_count(self) -> Int { @queue.batch_count() }

fn main() {
  with Orders = Kitchen { queue: OrderQueue<200_000>.boxed(QueueId(1), 6) } {
    tasks.map_index(4, customer => {
      for _ in 0..25_000 { _ = Orders.add(Order { item: Item { dish: 1 }, customer }) }
    })

    Console.print("{Orders.batch_count()} batches are waiting")
  }
}
```

That adds 100,000 orders in a fraction of a second, and prints that 16,667 batches are waiting. If
your server calls `cores.each`, put the `with` around that call, so that all its cores have one queue.

**A panic in a method that changes the queue ends the whole process,** and not just that task or
request, so every waiting order is lost. That includes a panic in `serve`. So keep your own work out
of those methods. To serve, add one that returns the batch's parts, as `Till.take_next` does above,
and work on them after it has returned.

## Proving and releasing your program
Run `stet prove` and `stet release` as usual. You needn't write any claims, or edit the package.
That holds for any serving code that can't fail.
- If your program has no claims, they prove none of the package's, whatever your size and your
  serving code are.
- If it has any, they also prove, at your size, that the table's links and the queue's records stay
  consistent. The first time, that takes 10 to 40 seconds for one size. They only prove what each
  call returns if one of your claims relies on that.
- A claim of yours about any queue has to allow for split orders. For example, `add` needs
  `part_count` to be below `n`, and not just `order_count`. It has to allow for earlier services
  too: `tickets_issued()` counts this service's tickets, and `tickets_ever_issued()` counts them all.
- `stet add` reports a call of `panic`, 20 unproved guards and 3 loops that may not end, since it
  doesn't use the package's claims. Your `stet prove` may count some of them too. None stops a
  release, which keeps the guards as checks at run time. The proofs below cover them all, apart from
  the `panic` for when the tickets' numbers run out, and `stet prove deps` repeats those proofs in
  your project.
- Your program can say `must only panic explicitly`. But `must not panic` and `must terminate` reach
  into packages, and Stet refuses those guards and loops under them.
- Stet knows that every ticket's number is at least 1. So a sum such as `(ticket.number - 1) % 99 + 1`
  needs no claim or check of yours, even in `serve`.

## How it works
Batches are stored in the slots of a linear-probing hash table, and linked into a line by slot number.
A deletion shifts later entries back and repairs their links. Only an item's newest batch is hashed,
and its older ones are parked beside the table, so a popular dish slows nothing down. See
batch_table.stet.

A split order has an entry of its own, with its last part and its waiting portions, so no call has
to walk its other parts. A queue doesn't read those entries while none is in use. See splits.stet.

A queue with up to 8,192 places fits in the processor's cache, so `add` takes the same steps whether
an order joins a batch or starts one, and avoids a branch that can't be predicted. A larger queue
mostly waits for memory, so it fetches the batches that are near the front before they're taken. See
lookahead.stet.

The proofs describe the batches in line.stet, their parts in ledger.stet and the orders in book.stet,
with no slots or hashing. proofs/ ties the arrays to those. `stet doc orderqueue.stet --code` prints
the code without them.

## Speed
These were measured on one core of a shared Xeon, where times vary a lot from run to run.

bench/service.stet mixes adds, cancels and takes, for a few popular items and a long tail. Its times
are for an order's whole life, and include about 13 ns of the benchmark's own work.

| Queue | Dishes | Orders | ns an order, best | Median | Queue's size |
|-:|-:|-:|-:|-:|-:|
| 1,000 | 150 | 100 million | 42 | 50 | 164 KB |
| 200,000 | 20,000 | 30 million | 77 | 116 | 30.5 MB |

bench/main.stet times each call by itself. These are the best of five runs, in nanoseconds a call.

| Waiting orders | Dishes | `add` | `cancel` | `take_next` |
|-:|-|-:|-:|-:|
| 1,000 | 100 | 17 | 15 | 26 |
| 1,000 | all different | 25 | 38 | 24 |
| 1,000,000 | 100 | 25 | 48 | 46 |
| 1,000,000 | all different | 124 | 305 | 104 |

## What's proved, and what's tested
**Proved,** for any orders, id, capacity and seed, at the sizes that are listed below:
- Every portion is served once, canceled or still waiting. An order's waiting portions start as what
  was ordered, and fall by just what's served or canceled of it. A part that has left never comes
  back.
- Orders for different dishes, variations or dietary notes never share a batch.
- No batch holds more portions than its capacity.
- No call changes the position of a part that's still waiting, so joining, splitting and cutting
  never move a batch backward.
- Orders for the same item are served in the order they came.
- `add` succeeds exactly when the order has from 1 to `capacity` portions and `part_count` is below
  `n`. The order joins its item's newest batch if it fits, and otherwise goes behind every other.
- `add_in_parts` succeeds exactly when the order has a portion, and there are places for all its
  parts. It fills the room in its item's newest batch, and then batches behind every other, all full
  but perhaps the last.
- When an order is accepted, all of it waits, and no other order changes. Its ticket has the next
  number, counting from 1.
- When an order is refused, nothing changes, and you get the true reason. That's `:queue_full` only
  if nothing else is wrong with the order.
- `cancel` returns the order with its waiting portions, exactly when `is_waiting` was true of its
  ticket. It removes all its parts, and no others. If it returns none, it changes nothing.
- `cut` cancels as many portions as it's asked to, or all that wait if that's fewer, and returns that
  number. They come off the last part first, and no other order changes. If it returns 0, it changes
  nothing.
- `portions_waiting` is the total of a ticket's waiting parts. It's above 0 exactly when `is_waiting`
  is true.
- A queue keeps the id that it was given, and its tickets show that id. A ticket with another id is
  never waiting there, and canceling or cutting it changes nothing. Tickets with different ids are
  never equal.
- A queue's hash is made from the seed that you give to `new` or `boxed`, and no call changes it.
- `take_next` and `take_next_parts` remove the batch at the front, and return what `peek` showed: its
  item, and the total of its parts. They give `serve` each of those parts once, oldest first, and no
  others. Each has its order's item and customer, and a ticket that's `==` to the one that was given.
  `to_come` is what's left of its order. They return none only if nothing is waiting.
- `start_service` succeeds exactly when nothing is waiting, and the next ticket then has number 1. No
  other call makes the numbers begin again. It never loses, changes or moves an order, and keeps the
  queue's id, capacity and seed. If it's refused, it changes nothing.
- A queue never gives the same ticket twice. Once its order has left, a ticket is never waiting
  again, and cancels or cuts nothing, in that service or a later one.
- `order_count`, `part_count`, `portion_count` and `batch_count()` count what's waiting.
- After a deletion's shifts, every link leads to the right batch, and a search still finds each
  item's newest batch.
- Every call on a queue ends, and none panics until the tickets' numbers run out, after 2^63 - 1
  orders over all its services.

The claims are on the calls in orderqueue.stet, in rules.stet, which also defines their words, and
in proved.stet. The compiler also checks that `new` and the calls on a queue never allocate, unless
a closure that you pass does. That check doesn't cover a JavaScript build.

**Sizes.** Stet proves generic code one size at a time. All of the above is proved for an `n` of 1,
64, 8,192, 8,193 and 7,000,000, though the largest is only made by `boxed`. To prove all of it for
your own size, add a line to proved.stet in this folder, and run `stet prove proved.stet`.

**Where the proofs stop.**
- They suppose that your closures return. If your `serve` panics, the rest of that batch isn't
  served, so don't use that queue again.
- Taking a batch is proved with this project's own `serve` closures, and not with yours. But yours
  can't read or change the queue during the call, since Stet won't build a program that tries.
- A ticket from another queue with the same id may match one of this queue's orders. That includes a
  copy of this queue, and one that it replaced.
- That items which collide under one seed are spread out under another is only tested, by counting
  probes in queues from both `new` and `boxed`.
- The rules about ids start from a `QueueId`. That `QueueId(number)` holds your number is only tested.

**Only tested,** against a plain list (tests/model.tests) and a record of what's owed
(tests/harm.tests), on small queues and on large ones that are nearly full:
- What `each_batch` shows.
- That the seed never changes an answer, and that the id changes none for a queue's own tickets.

Those tests cover the proved rules too, and tests/several_queues.tests offers tickets to the wrong
queue. test/service.stet compares the benchmark's service with a plain queue, call by call, at sizes
of 1,000, 8,192, 8,193 and 200,000. Expected constant time is only tested, by counting probes, by
running seven million orders through one queue, by cutting and serving one order of seven million
parts, and by starting a million services in a queue of that size. Nothing is proved about whether a
large queue's guesses at what to fetch are good ones, since no answer depends on them.

That your program can be released is tested too. test/importers.stet and test/provers.stet add the
package to a new project, and there prove, release and run the examples above, and many mixes of
calls, sizes and serving code. The first also checks that a program doesn't build if it leaves out
an id, changes one, or has serving code that can fail.

The ways of retrying work, calling from another language and sharing a queue are only tested, on the
code in this file. test/importers.stet runs the tray with random orders and failures, and the shared
queue with four callers, on one core and on several. test/from_python.stet runs the till with random
errors, and needs `python3`. No other language is tested.
