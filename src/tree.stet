// Keeps the words of a decoder's rival readings, until all of them agree on one.
//
// The readings form a tree, whose nodes are boundaries: the positions where some reading's word
// ends. A sound code has at most one way to reach a position, so readings never merge. The root is
// the end of the last word that was released, and the next word is released once every reading goes
// through it.

import ./limits { too_many_symbols }
import ./proofs/spellings { spelling_after_push }
import ./terms/codes { spelling, spells }

part proofs/tree

// A number of symbols from the start of the message.
pub type Position = Int where it >= 0

// `word` leads here from the boundary at `start`. A branch is a reading that starts here, or a word
// that leads on to a boundary with branches of its own. `ends` is the XOR of the positions where
// those words end. So if a boundary has one branch, `ends` is where it leads, or 0 if it's a
// reading.
type Boundary { word: Size = 0, start: Position = 0, branches: Size = 0, ends: Position = 0 }

// The table, and the symbols so far. See `Contents` in trie.stet for why these are in a record.
pub spec data Stream<T: Key + Copy + Owned> { words: List<List<T>>, input: List<T> = [] }

// `position` is the number of symbols so far.
pub type Tree<T: Key + Copy + Owned> {
  pub readonly position: Position = 0,

  // There's one for each position from the root up to `position`. Where no reading has a word end,
  // it has no branches.
  boundaries: Deque<Boundary> = Deque.of([Boundary { branches: 1 }]),

  stream: ProofOnly<Stream<T>>,

  // For each position in the message: whether a reading starts there, the words that lead there,
  // and the boundary before it in the tree.
  pub readonly has_reading: ProofOnly<List<Bool>> = proof_only([true]),
  pub readonly histories: ProofOnly<List<List<Size>>> = proof_only([[]]),
  parents: ProofOnly<List<Int>> = proof_only([no_parent]),
} where 0 < boundaries.size <= position + 1
  claim @has_shape()
  claim @has_true_words()
  claim @counts_branches(no_parent, 0)

pub spec fn Tree.words(self) -> [List<T>] { @stream.words }
pub spec fn Tree.input(self) -> [T] { @stream.input }

// The root's position in the message.
pub spec fn Tree.root(self) -> Int { @position + 1 - @boundaries.size }

// The words that lead to the root.
pub spec fn Tree.settled(self) -> [Size] { @histories[@root()] }

// Whether the readings don't all go on from the root with one word.
pub spec fn Tree.is_undecided(self) -> Bool {
  @has_reading[@root()] or @parents.count_of(@root()) > 1
}

// Returns a tree with one reading, which has no words yet.
internal fn Tree.new(stream: ProofOnly<Stream<T>>) -> Tree<T> {
  proved require stream.input.size == 0
  claim result.words() == stream.words, result.position == 0, result.has_reading == [true]
  claim result.settled().size == 0, result.is_undecided()

  Tree { stream }
}

// Returns the number of symbols since the root.
pub fn Tree.held_symbols(self) -> Size {
  claim result == @position - @root()

  @boundaries.size - 1
}

// Returns whether a reading starts at the current position.
pub fn Tree.is_at_boundary(self) -> Bool {
  claim result == @has_reading[@position]

  @boundaries[@held_symbols()].branches > 0
}

// Moves past one more symbol.
pub fn Tree.advance(edit self, symbol: T) {
  claim @words() == (old self).words(),
    @input() == (old self).input() + [symbol],
    @root() == (old self).root()
  claim @has_reading == old @has_reading + [false], @histories == old @histories + [[]]

  proof xor_after_push(@parents)
  @position = @position.checked_add(1) else too_many_symbols()
  @boundaries.push_back(Boundary {})
  @stream = proof_only(Stream { ..@stream, input: @stream.input + [symbol] })
  @has_reading = proof_only(@has_reading + [false])
  @histories = proof_only(@histories + [[]])
  @parents = proof_only(@parents + [no_parent])
}

// Adds a word that ends at the current position, and a reading that starts there.
internal fn Tree.end_word(edit self, word: Size, start: Position) {
  proved require 0 <= start < @position, @has_reading[start], not @has_reading[@position]
  proved require word < @words().size, @words()[word] == @input()[start..]
  claim @words() == (old self).words(), @input() == (old self).input(), @root() == (old self).root()
  claim @has_reading == (old @has_reading).with_item_at(@position, true)
  claim @histories == (old @histories).with_item_at(@position, (old @histories)[start] + [word])

  proof reading_is_true(self, start)
  proof spelling_after_push(@words(), @histories[start], word)
  proof after_new_parent(@parents, @position, start)
  proof few_children(@parents, start)
  root = @position - @held_symbols()
  @boundaries[@position - root] = Boundary { word, start, branches: 1 }
  edit before = @boundaries[start - root]
  before.branches += 1
  before.ends ^= @position
  @has_reading = proof_only(@has_reading.with_item_at(@position, true))
  @histories = proof_only(@histories.with_item_at(@position, @histories[start] + [word]))
  @parents = proof_only(@parents.with_item_at(@position, start))
}

// Removes a reading, along with the words that no other reading has.
internal fn Tree.drop_reading(edit self, start: Position) {
  proved require 0 <= start <= @position, @has_reading[start]
  proved require any other in 0..@has_reading.size { other != start and @has_reading[other] }
  claim @words() == (old self).words(), @input() == (old self).input(), @root() == (old self).root()
  claim @has_reading == (old @has_reading).with_item_at(start, false), @histories == old @histories

  root = @position - @held_symbols()
  @has_reading = proof_only(@has_reading.with_item_at(start, false))
  var at: Position = start, branch_end: Position = 0
  loop {
    invariant @has_shape() and @root() == root and root <= at <= @position
    invariant @has_true_words()
    invariant @counts_branches(at, branch_end)
    decreases at

    // Some reading always survives, so this stops at the root or before it.
    proof root_has_branch(@parents, @has_reading, root)
    edit boundary = @boundaries[at - root]
    boundary.branches -= 1
    boundary.ends ^= branch_end
    if boundary.branches > 0 { return }
    (at, branch_end) = (boundary.start, at)
    proof after_new_parent(@parents, branch_end, no_parent)
    @parents = proof_only(@parents.with_item_at(branch_end, no_parent))
  }
}

// Moves the root forward for as long as its only branch is a whole word.
pub fn Tree.release_settled_words(edit self, edit released: List<Size>) {
  claim @words() == (old self).words(), @input() == (old self).input()
  claim @has_reading == old @has_reading, @histories == old @histories
  claim @is_undecided()
  claim (old released).is_prefix_of(released)
    and @settled() == (old self).settled() + released[old released.size..]

  while @boundaries[0].branches == 1 and @boundaries[0].ends != 0 {
    invariant @has_shape() and @has_true_words() and @counts_branches(no_parent, 0)
    invariant (old released).is_prefix_of(released)
      and @settled() == (old self).settled() + released[old released.size..]
    decreases @boundaries.size

    root = @position - @held_symbols()
    next_root = @boundaries[0].ends
    proof xor_of_few(@parents, root)
    proof only_child(@parents, @has_reading, root, next_root)
    proof after_new_parent(@parents, next_root, no_parent)
    spec before = @boundaries.items()
    for count in 0..next_root - root {
      invariant @boundaries.items() == before[count..]

      @boundaries.pop_front()
    }

    @parents = proof_only(@parents.with_item_at(next_root, no_parent))
    released.push(@boundaries[0].word)
  }

  proof xor_of_few(@parents, @root())
}
