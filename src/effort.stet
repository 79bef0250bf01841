// A limit on how much work a search may do. It counts steps and not time, so that a search stops at
// the same point on any machine. The prices keep a step to a few nanoseconds, whichever kind of
// work a request is mostly made of. bench/ times each kind.

// The steps that are left, or none if there's no limit.
pub data Effort { steps_left: Size? }

pub data OutOfEffort {}

// What it takes to keep a word or a leftover, apart from its symbols.
pub const steps_per_record = 20

// What it takes to follow a symbol through a prefix tree.
pub const steps_per_lookup = 3

// What it takes to add a node to a prefix tree that's too large for the processor's cache.
pub const steps_per_node = 60

// What it takes to put a word in a prefix tree that's small, or has most of its nodes already.
pub fn steps_per_word(size: Size) -> Int { steps_per_record + steps_per_lookup * size }

// What it takes to give a prefix code a new word. There may be millions of them to copy, and to
// check together at the end.
pub fn steps_per_new_word(size: Size) -> Int { 5 * steps_per_word(size) }

// Whether this is what's left of an earlier effort, after any number of steps.
pub spec fn Effort.is_left_of(self, earlier: Effort) -> Bool {
  (@steps_left is none) == (earlier.steps_left is none)
    and (@steps_left else 0) <= (earlier.steps_left else 0)
}

pub fn Effort.spend(edit self, steps: Int) fails OutOfEffort {
  require steps >= 0
  claim @is_left_of(old self)
  claim if @steps_left is some(left) {
    fails or left == (old @steps_left else 0) - steps
  } else {
    succeeds
  }

  left = @steps_left else return
  if steps > left { fail OutOfEffort {} }
  @steps_left = left - steps
}
