// Guesses which batches will be taken soon, so that a large queue can fetch them from memory early.
//
// Following the line's links would mean waiting for each batch in turn. So this logs each batch's
// id as it starts, and keeps a cursor in step with the front of the line. A canceled batch stays in
// the log, and many of them can put the cursor out of step for a while. That only costs time, since
// no answer depends on a guess.

import ./batch_table { BatchId }

// This many parts fit in a core's own cache, where a mispredicted branch costs more than a few
// needless writes. A queue for more is large. It mostly waits for memory, so it looks ahead.
pub const cached_parts = 8192

// The furthest that one can look past the cursor.
pub const reach = 16

// The most entries that the cursor passes for one batch, which keeps a take to constant time.
const max_steps = 4

type Position<n> = u32 where it <= n

// The log is a ring of n + 1 entries, followed by `reach` zeros. Looking past the ring's end finds
// those, which is cheaper than wrapping around.
//
// Only a large queue has a log. A size can't use `if`, so it's multiplied by 1 if n is more than
// `cached_parts`, and by 0 if it isn't.
pub type LookaheadFor<n> = Lookahead<n, (n + 1 + reach) * min(max(n - cached_parts, 0), 1)>

pub data Lookahead<n, log_size> {
  log: [BatchId<n>; log_size] = [0; log_size],
  end: Position<n> = 0,
  cursor: Position<n> = 0,
}

pub inline fn Lookahead.note_start<n, log_size>(edit self, id: BatchId<n>) {
  require n > cached_parts

  @log[@end] = id
  @end = if @end < n { @end + 1 } else { 0 }
}

// Moves the cursor past the batch that's being taken. At each step, it calls `look` with the log
// from that entry on.
pub inline fn Lookahead.note_take<n, log_size>(edit self, id: BatchId<n>, look: fn([BatchId<n>])) {
  require n > cached_parts

  for _ in 0..max_steps {
    at = @cursor
    @cursor = if at < n { at + 1 } else { 0 }
    look(@log[at..=at + reach])
    if @log[at] == id { return }
  }
}
