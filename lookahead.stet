// Guesses which batches will be taken soon, so that a large queue can fetch them from memory early.
//
// Following the line's links would mean waiting for each batch in turn. So this logs each batch's
// id as it starts, and keeps a cursor in step with the front of the line. A canceled batch stays in
// the log, and many of them can put the cursor out of step for a while. That only costs time, since
// no answer depends on a guess.

import ./batch_table { BatchId }

// This many parts fit in a core's own cache, where a mispredicted branch costs more than a few
// needless writes. A queue for more is large. It mostly waits for memory, so it looks ahead.
pub const cached_parts = 8192

// The furthest that one can look past the cursor.
pub const reach = 16

// The most entries that the cursor passes for one batch, which keeps a take to constant time.
const max_steps = 4

type Position<n> = u32 where it <= n

// The log is a ring of n + 1 entries, and takes no space unless the queue is large. Looking past
// its end finds only zeros, which is cheaper than wrapping around.
pub data Lookahead<n> {
  log: [BatchId<n>; min(n / (cached_parts + 1), 1) * (n + 1 + reach)],
  end: Position<n>,
  cursor: Position<n>,
}

pub inline fn Lookahead.new<n>() -> Lookahead<n> {
  Lookahead { end: 0, cursor: 0, log: [0; min(n / (cached_parts + 1), 1) * (n + 1 + reach)] }
}

pub inline fn Lookahead.note_start<n>(edit self, id: BatchId<n>) {
  require n > cached_parts

  @log[@end] = id
  @end = if @end < n { @end + 1 } else { 0 }
}

// Moves the cursor past the batch that's being taken. At each step, it calls `look` with the log
// from that entry on.
pub inline fn Lookahead.note_take<n>(edit self, id: BatchId<n>, look: fn([BatchId<n>])) {
  require n > cached_parts

  for _ in 0..max_steps {
    at = @cursor
    @cursor = if at < n { at + 1 } else { 0 }
    look(@log[at..=at + reach])
    if @log[at] == id { return }
  }
}
