// The orders of a busy service, for the benchmark and for test/service.stet.

import orderqueue { Item, Order }
import random

// An order that's drawn before the clock starts, and kept small so that it spares the cache.
pub data Request { dish: u16, variation: u8, notes: u8, portions: u8, is_regretted: Bool }

pub const request_count = 1 << 20

// The dish that's kth in popularity is ordered 1/k as often as the first.
pub fn draw_requests(dishes: Int, edit rng: random.Rng) -> List<Request> {
  var thresholds = List<F64>(), total = 0.0
  for rank in 1..=dishes {
    total += 1.0 / F64(rank)
    thresholds.push(total)
  }

  List.filled_by(request_count, _ => {
    point = rng.float() * total
    dish = thresholds.partition_point(threshold => threshold < point)
    Request {
      dish: u16(dish),
      variation: u8(rng.below(3 - dish % 3)),
      notes: if rng.chance(0.1) { u8(1) << rng.below(4) } else { 0 },
      portions: [u8(1), 1, 1, 1, 1, 2, 2, 2, 3, 4][rng.below(10)],
      is_regretted: rng.chance(0.1),
    }
  })
}

pub fn Request.order_for(self, customer: Int) -> Order {
  item = Item { dish: @dish, variation: @variation, notes: @notes }
  Order { item, portions: @portions, customer }
}
