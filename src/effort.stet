// A limit on how much work a search may do. It counts steps and not time, so that a search stops at
// the same point on any machine. A step is about as much work as following one symbol through a
// prefix tree.

// The steps that are left, or none if there's no limit.
pub data Effort { steps_left: Size? }

pub data OutOfEffort {}

// What it takes to keep a word or a leftover, apart from its symbols.
pub const steps_per_record = 20

pub fn Effort.spend(edit self, steps: Int) fails OutOfEffort {
  require steps >= 0
  claim if old @steps_left is none { succeeds and @steps_left is none }

  left = @steps_left else return
  if steps > left { fail OutOfEffort {} }
  @steps_left = left - steps
}

// Pays for copying a word, putting it in a prefix tree and looking it up there.
pub fn Effort.spend_on_word(edit self, size: Size) fails OutOfEffort {
  @spend(steps_per_record + 3 * size)
}
