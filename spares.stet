// The numbers from 1 to n that aren't in use, on a stack that grows toward position 0. Its owner
// knows where the top is, since that's how many numbers are in use.
//
// A 0 stands for its own position plus 1. So a blank stack has every number, with no setting up.

pub type Spare<n> = u32 where it <= n
pub type Count<n> = Int where 0 <= it <= n

// Returns the number at a position.
pub inline fn spare_at<n>(stack: [Spare<n>; n], at: Int) -> Spare<n> {
  require 0 <= at < n

  if stack[at] == 0 { u32(at + 1) } else { stack[at] }
}

// Puts a number that's no longer in use on top of the stack. If this were `pub`, every user's
// release would have to prove its `proved require`.
internal fn put_back<n>(edit stack: [Spare<n>; n], edit top: Count<n>, number: Spare<n>) {
  proved require top > 0
  claim top == old top - 1 and stack == (old stack).with_item_at(top, number)

  top -= 1
  stack[top] = number
}

pub spec fn number_at<n>(stack: [Spare<n>; n], at: Int) -> Int {
  require 0 <= at < n

  if stack[at] == 0 { at + 1 } else { stack[at] }
}

pub spec fn has_no_repeats<n>(stack: [Spare<n>; n], top: Int) -> Bool {
  require top >= 0

  every j in top..n {
    every i in top..j { number_at(stack, i) != number_at(stack, j) }
  }
}
