# orderqueue
This Stet package is a queue that merges waiting orders for the same item into batches, so that six
tables asking for one dumpling become one trip to the steamer. You add orders as they arrive, cancel
any that are no longer wanted, and take the next batch when you're ready to make it. The queue lives
in fixed arrays, so using it never allocates.

## Adding and serving orders
Add the package to your project with `stet add PATH/TO/THIS/FOLDER kitchen/orderqueue`. Then put this
in src/main.stet, and run it with `stet run src/main.stet`:

```stet
import kitchen/orderqueue { Item, Order, OrderQueue, QueueId }

fn main() {
  // Up to 64 waiting orders, and 6 portions in a batch. Give each queue an id of its own.
  var queue = OrderQueue<64>.new(QueueId(1), 6)
  har_gow = Item { dish: 1 }
  _ = queue.add(Order { item: har_gow, portions: 2, customer: 4 })
  ticket = queue.add(Order { item: har_gow, customer: 5 })
  _ = queue.add(Order { item: Item { ..har_gow, notes: 1 }, customer: 6 })  // A batch of its own.
  _ = queue.add(Order { item: har_gow, customer: 7 })  // This joins table 4's batch.
  _ = queue.cancel(ticket)

  while queue.take_next((_, order) => Console.print("table {order.customer}")) is some(batch) {
    Console.print("steam {batch.portions} of dish {batch.item.dish}")
  }
}
```

That prints tables 4 and 7 with a batch of 3, and then table 6 with a batch of 1. demo/main.stet is a
longer example.

An **item** is three numbers of your choice: a `dish`, a `variation` and dietary `notes`. An **order**
asks for some portions of one item, and its `customer` is any number that helps you to deliver it. A
**batch** is the orders that will be made together, and the queue's **capacity** is the most portions
that a batch can hold, whatever its dish. Adding an order gives you a **ticket**, which you need to
cancel that order or ask about it.

Each ticket has a `number` that you can call out. A **service** is one run of those numbers, such as
lunch or dinner, and `start_service` begins the next.

## Splitting and cutting an order
`add` keeps an order whole, in one batch. For a party's order that may be split across batches, use
`add_in_parts`. An order's portions in one batch are a **part**, so a whole order has just one. Each
waiting part uses one of the queue's **places**, of which an `OrderQueue<64>` has 64. You can also
**cut** any order while it waits, which cancels only some of its portions.

```stet
import kitchen/orderqueue { Item, Order, OrderQueue, QueueId }

fn main() {
  var queue = OrderQueue<64>.new(QueueId(1), 6)
  har_gow = Item { dish: 1 }
  _ = queue.add(Order { item: har_gow, portions: 4, customer: 1 })
  party = queue.add_in_parts(Order { item: har_gow, portions: 15, customer: 3 })  // 2, 6, 6 and 1.
  _ = queue.cut(party, 3)  // Now 2, 6 and 4.
  Console.print("{queue.portions_waiting(party)} portions for the party")

  while queue.take_next_parts((_, part, to_come) => {
    Console.print("{part.portions} for table {part.customer}, with {to_come} to come")
  }) is not none {}
}
```

The party has 12 portions waiting. It gets 2 along with table 1's 4, then 6, and then 4, with 10, 4
and 0 to come.

## The calls
| Call | What it does |
|-|-|
| `OrderQueue<n>.new(id, capacity, seed)` | Makes an empty queue with `n` places. `n` must be at least 1, and the seed is optional. |
| `OrderQueue<n>.boxed(id, capacity, seed)` | Makes one on the heap. Use it for more than a few thousand places. |
| `add(order)` | Adds a whole order, and returns its ticket. It fails with `:no_portions` or `:larger_than_batch` unless the order has from 1 to `capacity` portions, and otherwise with `:queue_full` if no place is free. |
| `add_in_parts(order)` | Adds an order of any size that may be split, and returns one ticket. It fails with `:no_portions`, or with `:queue_full` if there aren't places for all its parts, even if it would have fitted whole. |
| `cancel(ticket)` | Removes the order, and returns it with just the portions that were waiting. It returns none if the ticket isn't waiting. |
| `cut(ticket, portions)` | Cancels up to that many of the order's portions, from its last part first, and returns how many that was. That's 0 if `portions` is below 1, or the ticket isn't waiting. |
| `take_next(serve)` | Removes the front batch and returns it, or returns none if nothing is waiting. It calls `serve(ticket, order)` once for each of the batch's parts, oldest first, with an order for just that part's portions. `serve` [can't fail](#work-that-can-fail), and [mustn't throw](#calling-from-another-language). |
| `take_next_parts(serve)` | Does the same, but calls `serve(ticket, order, to_come)`. `to_come` is how many of that order's portions still wait, so it's 0 for the last part. |
| `start_service()` | Starts a new service if nothing is waiting, and returns whether it did. |
| `peek()`, `each_batch(visit)` | Show the front batch, or all of them in order. |
| `portions_waiting(ticket)`, `is_waiting(ticket)` | Say how many of the order's portions are waiting, and whether any is. |
| `order_count`, `part_count`, `portion_count`, `batch_count()` | Count what's waiting. A split order counts as one order until its last part leaves. |
| `id`, `ticket.queue_id` | Show the queue's id, and that of the queue that gave a ticket. |

**Keeping ids different is your job,** even when one queue replaces another. Write `QueueId(number)`,
with any number from 0 to 2^63 - 1, and read that back as `id.number`. Two queues with the same id
can't be told apart, so one's ticket can cancel someone else's order in the other. A copy of a queue
has its original's id.

**If strangers choose the items' numbers, pass a random `seed`.** Otherwise they can plan collisions
in the queue's hash table, and make each call take linear time. The hash isn't cryptographic.

**If your `serve` panics, don't use that queue again.** The rest of that batch isn't served.

## The rules
- An order is accepted entirely or not at all. Each of its portions is then served once, canceled or
  still waiting.
- Orders for different dishes, variations or dietary notes never share a batch, and no batch holds
  more than the capacity.
- A whole order joins its item's newest batch if it fits there, and otherwise starts a batch at the
  back.
- An order that may be split first fills whatever room its item's newest batch has. The rest starts
  batches at the back, all full but perhaps the last.
- A batch keeps its position until it's taken or all its parts are canceled, and a part never moves
  to fill a gap. Orders for one item are served in the order they came.
- Adding, canceling or cutting one order changes no other. A call that's refused, or that finds
  nothing to cancel or take, changes nothing at all.
- An order keeps its ticket when it's cut, and each of its parts is served with a ticket that's `==`
  to that one.
- Tickets are numbered 1, 2, 3 and so on within a service. A queue that merely runs empty carries on
  counting.
- Once its order has left, a ticket is never waiting again. It isn't `==` to a later service's ticket
  with the same number.
- A ticket is never waiting in a queue with a different id, and isn't `==` to any of that queue's.
- A queue uses the id, the capacity and the seed that you gave it, and no call changes them.
- Every call ends, and none panics until the tickets' numbers run out, after 2^63 - 1 orders over all
  of a queue's services.

## Work that can fail
**A part is served once it's handed to `serve`,** whatever your code then does with it. So `serve`
can't fail, and code that would pass on a failure doesn't build. If you catch one there, that part
has still left the queue.

For work that can fail, such as printing, have `serve` put the parts on a tray of your own, and do
the work from there:

```stet
import kitchen/orderqueue { Item, Order, OrderQueue, QueueId }

data Slip { ticket: orderqueue.Ticket, part: Order, to_come: Int }

// A batch that has left the queue, and the slips that it's still owed.
type Tray { batch: orderqueue.Batch? = none, slips: Deque<Slip> = Deque() }

// Does `work` for each part of the next batch, and returns the batch. If `work` fails, so does
// this. Call it again with the same tray, and it carries on from the slip that failed.
fn serve_batch<n, E>(
  edit queue: OrderQueue<n>,
  edit tray: Tray,
  work: fn(Slip) fails E,
) -> orderqueue.Batch? fails E {
  if tray.batch is none {
    tray.batch = queue.take_next_parts((ticket, part, to_come) => {
      tray.slips.push_back(Slip { ticket, part, to_come })
    })
  }

  while tray.slips.first() is some(slip) {
    work(slip)
    _ = tray.slips.pop_front()  // Only once its work has succeeded.
  }

  tray.batch.take()
}

// A printer that jams once, on its second slip.
type Printer { tries: Int = 0 }
type Jammed {}

fn Printer.print(edit self, slip: Slip) {
  @tries += 1
  if @tries == 2 { fail Jammed {} }
  Console.print("{slip.part.portions} for table {slip.part.customer}, with {slip.to_come} to come")
}

fn main() {
  var queue = OrderQueue<64>.new(QueueId(1), 6), tray = Tray {}, printer = Printer {}
  for customer in [4, 5, 6] { _ = queue.add(Order { item: Item { dish: 1 }, customer }) }
  _ = queue.add(Order { item: Item { dish: 2 }, customer: 7 })

  for attempt in 1..=2 {
    served = serve_batch(edit queue, edit tray, slip => printer.print(slip)) catch Jammed(_) {
      Console.print("attempt {attempt} jammed")
      continue
    }

    if served is some(batch) {
      Console.print("steam {batch.portions} of dish {batch.item.dish}")
    }
  }

  queue.each_batch(batch => Console.print("{batch.portions} of dish {batch.item.dish} waiting"))
}
```

The first attempt prints table 4's slip, and jams on table 5's. The second prints the slips for 5 and
6, and returns the batch, which is 3 portions of dish 1. Table 7's order is still waiting.

- Keep the tray for as long as the queue, since it has the only record of its parts. They're no
  longer waiting, so `cancel` and `cut` don't reach them, and they don't hold up `start_service`.
- A retry gives `work` the slip that failed again. If your work can fail after it has taken effect,
  have it find that out before it repeats anything.

## Calling from another language
**Don't run that language's code inside `serve`.** If a callback throws there, Stet closes the object
that holds the queue. You lose the rest of that batch, and every other waiting order too.

Have your wrapper return the batch's parts as data, and work on them after the call. Put this in
till.stet, and `stet release --lib python till.stet -o dist` makes a wheel of it:

```stet
import kitchen/orderqueue { Item, Order, OrderQueue, QueueId }

pub type Till { queue: OrderQueue<64> }
pub data Slip { number: Int, customer: Int, portions: Int, to_come: Int }
pub data Tray { dish: u32, portions: Int, slips: List<Slip> }

export fn Till.new(id: orderqueue.IdNumber) -> Till {
  Till { queue: OrderQueue<64>.new(QueueId(id), 6) }
}

export fn Till.add(edit self, dish: u32, customer: Int) -> Int fails orderqueue.Refusal {
  @queue.add(Order { item: Item { dish }, customer }).number
}

export fn Till.order_count(self) -> Int { @queue.order_count }

// This takes no callback, so none of the caller's code runs while the queue is changing.
export fn Till.take_next(edit self) -> Tray? {
  var slips = List<Slip>()
  batch = try @queue.take_next_parts((ticket, part, to_come) => {
    Order { customer, portions, .. } = part
    slips.push(Slip { number: ticket.number, customer, portions, to_come })
  })

  Tray { dish: batch.item.dish, portions: batch.portions, slips }
}
```

Remove each slip from the tray once its work has succeeded. After an error, keep the tray, and finish
it before you take another. Do the same in JavaScript or any other language.

```python
from stet_till import Till

def finish(tray, work):
    while tray.slips:
        work(tray.slips[0])
        del tray.slips[0]

def jam(slip):
    raise OSError("the printer jammed")

with Till(1) as till:
    for dish, customer in [(1, 1), (1, 2), (2, 3), (2, 4), (3, 5), (3, 6)]:
        till.add(dish, customer)

    tray = till.take_next()
    try:
        finish(tray, jam)
    except OSError:
        print(f"jammed with {len(tray.slips)} slips to print, and {till.order_count()} orders waiting")

    while tray is not None:
        finish(tray, lambda slip: print(f"table {slip.customer}"))
        print(f"steam {tray.portions} of dish {tray.dish}")
        tray = till.take_next()
```

After the jam, the tray still has the slips for tables 1 and 2, and four orders are waiting. All six
slips are then printed, in three batches.

## Sharing a queue between tasks
**In `shared_state`, each change copies the whole queue,** since it works on a draft. So an add takes
about 6 microseconds with 1,000 places, and 3 milliseconds with 200,000, however few are in use. In
return, a panic there only drops the draft.

To share a large queue without copying it, keep it behind a locked port:

```stet
import kitchen/orderqueue { Item, Order, OrderQueue, QueueId }
import tasks

type Kitchen { queue: Box<OrderQueue<200_000>> }

// Each call holds the lock from start to finish, and changes the queue in place.
locked port Orders = Kitchen { add, batch_count }

fn Kitchen.add(edit self, order: Order) -> orderqueue.Ticket fails orderqueue.Refusal {
  @queue.add(order)
}

fn Kitchen.batch_count(self) -> Int { @queue.batch_count() }

fn main() {
  with Orders = Kitchen { queue: OrderQueue<200_000>.boxed(QueueId(1), 6) } {
    tasks.map_index(4, customer => {
      for _ in 0..25_000 { _ = Orders.add(Order { item: Item { dish: 1 }, customer }) }
    })

    Console.print("{Orders.batch_count()} batches are waiting")
  }
}
```

That adds 100,000 orders in a fraction of a second, and prints that 16,667 batches are waiting. If
your server calls `cores.each`, put the `with` around that call, so that all its cores have one queue.

**A panic in a method that changes the queue ends the whole process,** and not just that task or
request, so every waiting order is lost. That includes a panic in `serve`. So keep your own work out
of those methods. To serve, add one that returns the batch's parts, as `Till.take_next` does above,
and work on them after it has returned.

## Proving and releasing your program
Run `stet prove` and `stet release` as usual. You needn't write any claims, or edit the package.
That holds for any serving code that can't fail. If you do write claims, rules.stet has the words
that they can use.
- If your program has no claims, they prove none of the package's, whatever your size and your
  serving code are.
- If it has any, they also prove, at your size, that the table's links and the queue's records stay
  consistent. The first time, that takes 10 to 40 seconds for one size. They only prove what each
  call returns if one of your claims relies on that.
- A claim of yours about any queue has to allow for split orders. For example, `add` needs
  `part_count` to be below `n`, and not just `order_count`. It has to allow for earlier services
  too: `tickets_issued()` counts this service's tickets, and `tickets_ever_issued()` counts them all.
- `stet add` reports a call of `panic`, 20 unproved guards and 3 loops that may not end, since it
  doesn't use the package's claims. Your `stet prove` may count some of them too. None stops a
  release, which keeps the guards as checks at run time. The proofs below cover them all, apart from
  the `panic` for when the tickets' numbers run out, and `stet prove deps` repeats those proofs in
  your project.
- Your program can say `must only panic explicitly`. But `must not panic` and `must terminate` reach
  into packages, and Stet refuses those guards and loops under them.
- Stet knows that every ticket's number is at least 1. So a sum such as `(ticket.number - 1) % 99 + 1`
  needs no claim or check of yours, even in `serve`.

## What's proved, and what's tested
**All [the rules](#the-rules) are proved,** for any orders, id, capacity and seed. So is what each of
[the calls](#the-calls) changes, returns and serves, apart from `each_batch`. It's also proved that
after a deletion shifts the hash table's entries, every link leads to the right batch, and a search
still finds each item's newest batch. The claims are in orderqueue.stet, rules.stet and proved.stet.

The compiler checks that `new` and the calls on a queue never allocate, unless a closure that you pass
does. That check doesn't cover a JavaScript build.

The proofs have three limits:
- Stet proves generic code one size at a time. This package is proved for an `n` of 1, 64, 8,192,
  8,193 and 7,000,000, though the largest is only made by `boxed`. To prove all of it for your own
  size, add a line to proved.stet in this folder, and run `stet prove proved.stet`.
- Taking a batch is proved with this project's own `serve` closures, which return, and not with yours.
  But yours can't read or change the queue during the call, since Stet won't build a program that
  tries.
- They can't tell a queue's own ticket from one that another queue with the same id gave.

**The rest is only tested:**
- What `each_batch` shows is compared with a plain list (tests/model.tests) and with a record of what
  each customer is owed (tests/harm.tests). Those tests also check that the seed never changes an
  answer, and that the id changes none for a queue's own tickets. They go over the proved rules too,
  as test/service.stet does with up to 200,000 places.
- One test checks that `QueueId(number)` holds your number.
- Expected constant time is tested by counting probes, by running seven million orders through one
  queue, by cutting and serving one order of seven million parts, and by starting a million services
  in a queue of that size. Counting probes also shows that items which collide under one seed are
  spread out under another.
- test/importers.stet and test/provers.stet check that your program can be released. They add the
  package to a new project, and there prove, release and run this file's examples, and many mixes of
  calls, sizes and serving code. A program mustn't build if it leaves out an id, changes one, or has
  serving code that can fail.
- The tray is run with random orders and failures, and the shared queue with four callers, on one core
  and on several. test/from_python.stet runs the till with random errors, and needs `python3`. No
  other language is tested.

## Speed
A call takes expected constant time for each part that it adds, serves or removes. A queue takes 164
bytes for each of its places, falling to 152 in a large one. Stet limits a value to 1 GiB, which is a
little over 7 million places.

These times were measured in January 2027 on one core of a shared Xeon, where they vary a lot from run
to run. bench/service.stet mixes adds, cancels and takes of whole orders, for a few popular items and
a long tail. Its times are for an order's whole life, and include the benchmark's own work.

| Places | Dishes | Orders | ns an order, best of 15 | Median |
|-:|-:|-:|-:|-:|
| 1,000 | 150 | 100 million | 36 | 64 |
| 200,000 | 20,000 | 30 million | 96 | 114 |

bench/main.stet times each call by itself. These are the best of five runs, in nanoseconds a call.

| Waiting orders | Dishes | `add` | `cancel` | `take_next` |
|-:|-|-:|-:|-:|
| 1,000 | 100 | 24 | 15 | 30 |
| 1,000 | all different | 33 | 48 | 29 |
| 1,000,000 | 100 | 27 | 57 | 49 |
| 1,000,000 | all different | 137 | 282 | 95 |

## How it works
Batches are stored in the slots of a linear-probing hash table, and linked into a line by slot number.
A deletion shifts later entries back and repairs their links. Only an item's newest batch is hashed,
and its older ones are parked beside the table, so a popular dish slows nothing down.

A queue with up to 8,192 places fits in the processor's cache, so `add` takes the same steps whether
an order joins a batch or starts one, and avoids a branch that can't be predicted. A larger queue
mostly waits for memory, so it guesses what it will need and fetches that early. Nothing is proved
about those guesses, since no answer depends on them.

| To read about | See |
|-|-|
| The public calls and their claims | orderqueue.stet |
| The steps that those calls take | parts.stet, dealing.stet, serving.stet and boxing.stet |
| How batches, parts and split orders are stored | batch_table.stet, records.stet, splits.stet and spares.stet |
| How a ticket leads to its order | tickets.stet and location.stet |
| Fetching early | prefetch.stet and lookahead.stet |
| Batches, parts and orders as the proofs see them | line.stet, ledger.stet and book.stet |
| Why the arrays match those | proofs/ |

`stet doc FILE --code` prints any of them without its proofs.
