// Times a long, busy service, with adds, cancels and takes mixed together. Its argument is
// `restaurant` or `central`, and with none it runs both. What it prints depends on every answer
// that the queue gave, so two builds can be compared. The times go to the log.

import orderqueue { Order, OrderQueue, QueueId, Ticket }
import random
import ./requests { draw_requests, request_count }

fn digest(checksum: u64, order: Order) -> u64 {
  item = u64(order.item.dish) + u64(order.item.variation) + u64(order.item.notes)
  checksum.rotate_left(1) +% item +% u64.wrap(order.portions) +% u64.wrap(order.customer)
}

fn run_service<n>(name: Str, orders: Int, dishes: Int) {
  var rng = random.new(1)
  requests = draw_requests(dishes, edit rng)
  start = Clock.monotonic()
  var queue = OrderQueue<n>.boxed(QueueId(1), 6), regretted = List<Ticket>()
  var added = 0, canceled = 0, too_late = 0, batches = 0, checksum: u64 = 0, add_percent = 0

  while added < orders {
    // Orders outpace the kitchen until the queue is nearly full, and then it catches up.
    if queue.order_count <= n / 4 { add_percent = 85 }
    if queue.order_count >= n - n / 20 { add_percent = 50 }

    if rng.below(100) >= add_percent {
      batch = queue.take_next((ticket, order) => {
        checksum = digest(checksum +% u64(ticket.number), order)
      }) else panic("the queue ran dry")

      checksum +%= u64(batch.portions)
      batches += 1
      continue
    }

    request = requests[added % request_count]
    ticket = queue.add(request.order_for(added))
    added += 1
    if not request.is_regretted { continue }

    // Each new regret takes the place of a random earlier one, whose order is now canceled.
    if regretted.size < n / 32 {
      regretted.push(ticket)
    } else if queue.cancel(replace(edit regretted[rng.below(n / 32)], ticket)) is some(order) {
      checksum = digest(checksum, order)
      canceled += 1
    } else {
      too_late += 1
    }
  }

  elapsed = Clock.monotonic() - start
  Console.print("{name}: {batches} batches, {canceled} canceled, {too_late} too late, {checksum}")
  Log.line("{elapsed}, or {(elapsed.float_seconds() * 1e10 / F64(orders)).round() / 10.0} ns each")
}

fn main() {
  names = Env.args()
  if names.is_empty() or names.any(name => name == "restaurant") {
    run_service<1000>("restaurant", 100_000_000, 150)
  }

  if names.is_empty() or names.any(name => name == "central") {
    run_service<200_000>("central", 30_000_000, 20_000)
  }
}
