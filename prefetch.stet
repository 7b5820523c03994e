// A large queue mostly waits for memory, so it starts to fetch what it will soon need. No answer
// depends on any of this.

part of orderqueue

// Spare records end up scattered, so each is fetched this many adds before it's used. One add is
// too quick to cover a wait for memory. Only speed depends on the number.
const adds_ahead = 8

inline fn OrderQueue.prefetch_for_adding<n>(self, item: Item) {
  @batches.slots.prefetch(@batches.home_of(item))
  @records.prefetch(spare_at(@spare_records, min(@part_count + adds_ahead, n - 1)))
}

inline fn OrderQueue.prefetch_for_canceling<n>(self, ticket: Ticket) {
  if ticket.location.unpack() is :whole(record, batch) and batch <= n {
    @records.prefetch(record)
    @batches.slots.prefetch(@batches.anchors[batch].slot)
  }
}

inline fn OrderQueue.prefetch_for_taking<n>(edit self, id: BatchId<n>) {
  @lookahead.note_take(id, ids => {
    if @part_count > cached_parts { prefetch_batches(ids, @batches, @records) }
  })
}

// Starts to fetch the batches that will be taken soon. Each one passes through four stages as it
// nears the front, and each stage follows the links that the one before fetched. That reaches up to
// five of its parts, and the record after them, which a take unlinks.
inline fn prefetch_batches<n>(
  ids: [BatchId<n>],
  batches: TableFor<n>,
  records: [Record<n>; n + 1],
) {
  batches.anchors.prefetch(ids[reach])

  far = batches.anchors[ids[reach * 3 / 4]]
  batches.slots.prefetch(far.slot)
  batches.slots.prefetch(far.slot + 1)  // A removal looks there for an entry to shift back.
  records.prefetch(far.first_part)

  middle = batches.anchors[ids[reach / 2]]
  records.prefetch(records[middle.first_part].next)
  records.prefetch(batches.slots[middle.slot].last_part)

  near = batches.anchors[ids[reach / 4]]
  second = records[near.first_part].next
  last = batches.slots[near.slot].last_part
  records.prefetch(records[second].next)
  records.prefetch(records[last].previous)
  records.prefetch(records[last].next)
}
