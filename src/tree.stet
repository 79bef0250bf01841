// Keeps the words of a decoder's rival readings, until all of them agree on one.
//
// The readings form a tree, whose nodes are boundaries: the positions where some reading's word
// ends. A sound code has at most one way to reach a position, so readings never merge. The root is
// the end of the last word that was released, and the next word is released once every reading goes
// through it.

// `word` leads here from the boundary at `start`. A branch is a reading that starts here, or a word
// that leads on to a boundary with branches of its own. `ends` is the XOR of the positions where
// those words end. So if a boundary has one branch, `ends` is where it leads, or 0 if it's a
// reading.
type Boundary { word: Size = 0, start: Int = 0, branches: Size = 0, ends: Int = 0 }

// `position` is the number of symbols so far.
pub type Tree {
  pub readonly position: Int = 0,

  // There's one for each position from the root up to `position`. Where no reading has a word end,
  // it has no branches.
  boundaries: Deque<Boundary> = Deque.of([Boundary { branches: 1 }]),
}

// Returns a tree with one reading, which has no words yet.
pub fn Tree.new() -> Tree { Tree {} }

// Returns the number of symbols since the root.
pub fn Tree.held_symbols(self) -> Size { @boundaries.size - 1 }

// Returns whether a reading starts at the current position.
pub fn Tree.is_at_boundary(self) -> Bool { @boundaries[@held_symbols()].branches > 0 }

// Moves past one more symbol.
pub fn Tree.advance(edit self) {
  @position += 1
  @boundaries.push_back(Boundary {})
}

// Adds a word that ends at the current position, and a reading that starts there.
pub fn Tree.end_word(edit self, word: Size, start: Int) {
  root = @root()
  @boundaries[@position - root] = Boundary { word, start, branches: 1 }
  edit before = @boundaries[start - root]
  before.branches += 1
  before.ends ^= @position
}

// Removes a reading, along with the words that no other reading has.
pub fn Tree.drop_reading(edit self, start: Int) {
  root = @root()
  var at = start, branch_end = 0
  loop {
    edit boundary = @boundaries[at - root]
    boundary.branches -= 1
    boundary.ends ^= branch_end

    // Some reading always survives, so this stops at the root or before it.
    if boundary.branches > 0 { return }
    (at, branch_end) = (boundary.start, at)
  }
}

// Moves the root forward for as long as its only branch is a whole word.
pub fn Tree.release_settled_words(edit self, edit released: List<Size>) {
  while @boundaries[0].branches == 1 and @boundaries[0].ends != 0 {
    word_size = @boundaries[0].ends - @root()
    for _ in 0..word_size { @boundaries.pop_front() }
    released.push(@boundaries[0].word)
  }
}

// Returns the root's position in the message.
fn Tree.root(self) -> Int { @position - @held_symbols() }
