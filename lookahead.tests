const size = cached_parts + 1

fn started(ids: [Int]) -> LookaheadFor<size> {
  var lookahead = LookaheadFor<size> {}
  for id in ids { lookahead.note_start(u32(id)) }
  lookahead
}

// Takes a batch, and returns the guess at the next one from each step of the cursor.
fn Lookahead.guesses<n, log_size>(edit self, id: Int) -> List<Int> {
  var guesses = List<Int>()
  @note_take(u32(id), ids => guesses.push(ids[1]))
  guesses
}

test "each take sees the batches behind it, even past a canceled one" {
  var lookahead = started([5, 3, 8, 2, 9])
  expect lookahead.guesses(5) == [3]
  expect lookahead.guesses(8) == [8, 2]
  expect lookahead.guesses(2) == [9]
}

test "the cursor takes a few steps at a time, and catches up after many cancels" {
  var lookahead = started(List.filled_by(20, at => at + 1))
  expect [10, 11, 12, 13].map(id => lookahead.guesses(id).size) == [4, 4, 4, 1]
}

test "the cursor stays in step as the log wraps around" {
  var lookahead = started([1])
  for count in 1..2 * size + 9 {
    lookahead.note_start(u32(count % 7 + 1))
    expect lookahead.guesses((count - 1) % 7 + 1).size == 1
  }
}
