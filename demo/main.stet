// A few minutes in a dim sum kitchen, whose steamer holds six baskets.

import orderqueue { Item, Order, OrderQueue, QueueId }

const menu: List<Text> = ["har gow", "siu mai"]
const no_pork: u32 = 1

const har_gow = Item { dish: 0 }
const siu_mai = Item { dish: 1 }

fn name_of(item: Item) -> Text {
  menu[item.dish] + if item.notes == no_pork { " (no pork)" } else { "" }
}

fn main() {
  // Up to 64 orders can wait, and a batch holds up to 6 portions.
  var queue = OrderQueue<64>.new(QueueId(1), 6)

  _ = queue.add(Order { item: har_gow, customer: 1 })
  _ = queue.add(Order { item: siu_mai, portions: 2, customer: 7 })
  ticket = queue.add(Order { item: siu_mai, customer: 8 })
  _ = queue.add(Order { item: Item { ..har_gow, notes: no_pork }, customer: 9 })
  for customer in 2..=7 { _ = queue.add(Order { item: har_gow, customer }) }

  if queue.cancel(ticket) is some(order) {
    Console.print("Table {order.customer} cancels its {name_of(order.item)}.")
  }

  _ = queue.add(Order { item: siu_mai, portions: 10, customer: 3 }) catch refusal {
    Console.print("Table 3 can't have 10 siu mai at once: {refusal}.")
  }

  Console.print("{queue.order_count} orders need {queue.batch_count()} trips to the steamer:")
  var tables = List<Text>()
  while queue.take_next((_, order) => tables.push("{order.customer}")) is some(batch) {
    Console.print("  {batch.portions} x {name_of(batch.item)}, to table {tables.join(", ")}")
    tables.clear()
  }
}
