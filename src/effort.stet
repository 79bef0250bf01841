// A limit on how much work a search may do. It counts steps and not time, so that a search stops at
// the same point on any machine. The prices keep a step to a few nanoseconds, whichever kind of
// work a request is mostly made of. bench/ times each kind.

pub type Effort { pub readonly steps_left: Size }
  claim every method { @steps_left <= old @steps_left }

pub data OutOfEffort {}

// What it takes to keep a word or a leftover, apart from its symbols.
pub const steps_per_record = 20

// What it takes to follow a symbol through a prefix tree.
pub const steps_per_lookup = 3

// What it takes to add a node to a prefix tree that's too large for the processor's cache.
const steps_per_node = 60

// What it takes to put a word in a prefix tree that's small, or has most of its nodes already.
pub fn steps_per_word(size: Size) -> Int { steps_per_record + steps_per_lookup * size }

// What it takes to give each of a word's symbols a node of its own. A new word may need that, and a
// long beginning can make it far longer than any in the table.
pub fn steps_per_branch(size: Size) -> Int { steps_per_node * size }

// What it takes to give a prefix code a new word. There may be millions of them to copy, and to
// check together at the end.
pub fn steps_per_new_word(size: Size) -> Int { 5 * steps_per_word(size) }

pub fn Effort.new(steps: Size) -> Effort {
  claim result.steps_left == steps

  Effort { steps_left: steps }
}

pub fn Effort.spend(edit self, steps: Int) fails OutOfEffort {
  require steps >= 0
  claim fails == (steps > old @steps_left)
  claim @steps_left == old @steps_left - if succeeds { steps } else { 0 }

  if steps > @steps_left { fail OutOfEffort {} }
  @steps_left -= steps
}
