// The parts of a tree's invariant, and what it says about the readings.
part of tree

// The parent of the root, and of each position that isn't in the tree.
const no_parent = -1

spec fn Tree.has_shape(self) -> Bool {
  0 < @boundaries.size <= @position + 1
    and @input().size == @position
    and @has_reading.size == @position + 1
    and @histories.size == @position + 1
    and @parents.size == @position + 1
}

// Each boundary's history is its parent's and one more word, and spells the input up to there.
spec fn Tree.has_true_words(self) -> Bool {
  require @has_shape()

  spells(@words(), @histories[@root()], @input()[..@root()]) and every at, parent in @parents {
    if parent != no_parent {
      @root() <= parent < at
        and @boundaries.items()[at - @root()].start == parent
        and @histories[at] == @histories[parent] + [@boundaries.items()[at - @root()].word]
        and spells(@words(), @histories[at], @input()[..at])
    }
  }
}

// Each boundary describes its branches, and is in the tree if it has any. The one at `stale` also
// still counts a branch that led to `stale_end`.
spec fn Tree.counts_branches(self, stale: Int, stale_end: Int) -> Bool {
  require @has_shape()

  (every at in 0..@root() { not @has_reading[at] }) and every at in @root()..@position + 1 {
    boundary = @boundaries.items()[at - @root()]
    ends = if at == stale { boundary.ends ^ stale_end } else { boundary.ends }
    boundary.branches == @parents.count_of(at) + Int(@has_reading[at]) + Int(at == stale)
      and ends == xor_of_children(@parents, at)
      and (boundary.branches > 0) == (at == @root() or @parents[at] != no_parent)
  }
}

spec fn xor_of_children(parents: [Int], parent: Int) -> Int {
  if parents.size == 0 { return 0 }
  last = parents.size - 1
  earlier = xor_of_children(parents[..last], parent)
  if parents[last] == parent { earlier ^ last } else { earlier }
}

proof fn xor_after_push(parents: [Int]) {
  require parents.size <= Int.max_value() + 1
  claim every at in 0..parents.size + 1 {
    xor_of_children(parents + [no_parent], at) == xor_of_children(parents, at)
  }

  claim if not parents.has(parents.size) { xor_of_children(parents, parents.size) == 0 }
}

proof fn xor_of_few(parents: [Int], parent: Int) {
  require parents.size <= Int.max_value() + 1

  spec ends = xor_of_children(parents, parent)

  claim if parents.count_of(parent) == 0 { ends == 0 }
  claim if parents.count_of(parent) == 1 { 0 <= ends < parents.size and parents[ends] == parent }

  if parents.size == 0 { return }
  earlier = parents[..parents.size - 1]
  xor_of_few(earlier, parent)
}

proof fn xor_after_change(parents: [Int], child: Int, parent: Int, at: Int) {
  require 0 <= child < parents.size <= Int.max_value() + 1

  spec ends = xor_of_children(parents, at)

  claim 0 <= ends <= Int.max_value()
  claim xor_of_children(parents.with_item_at(child, parent), at)
    == if (parents[child] == at) != (parent == at) { ends ^ child } else { ends }

  last = parents.size - 1
  xor_fits(parents[..last], at)
  xor_laws(xor_of_children(parents[..last], at), last, child)
  if child < last { xor_after_change(parents[..last], child, parent, at) }
}

proof fn xor_laws(a: Int, b: Int, c: Int) {
  require 0 <= a <= Int.max_value(), 0 <= b <= Int.max_value(), 0 <= c <= Int.max_value()
  claim (a ^ b) ^ b == a, (a ^ b) ^ c == (a ^ c) ^ b
}

proof fn xor_fits(parents: [Int], parent: Int) {
  require parents.size <= Int.max_value() + 1
  claim 0 <= xor_of_children(parents, parent) <= Int.max_value()
}

// How each boundary's children change when one position gets another parent.
proof fn after_new_parent(parents: [Int], child: Int, parent: Int) {
  require 0 <= child < parents.size <= Int.max_value() + 1

  spec changed = parents.with_item_at(child, parent)

  claim every at in 0..parents.size {
    changed.count_of(at) == parents.count_of(at) - Int(parents[child] == at) + Int(parent == at)
  }

  claim every at in 0..parents.size {
    ends = xor_of_children(parents, at)
    xor_of_children(changed, at)
      == if (parents[child] == at) != (parent == at) { ends ^ child } else { ends }
  } by {
    xor_after_change(parents, child, parent, at)
  }
}

// A boundary's children come after it, which limits how many it can have.
proof fn few_children(parents: [Int], parent: Int) {
  require 0 <= parent < parents.size, every at in 0..parent { parents[at] != parent }
  claim parents.count_of(parent) <= parents.size - parent
}

// Following parents from a reading leads back to the root.
spec fn is_rooted(parents: [Int], has_reading: [Bool], root: Int) -> Bool {
  0 <= root < parents.size
    and has_reading.size == parents.size
    and (every at, parent in parents { parent == no_parent or root <= parent < at })
    and every at in 0..parents.size {
      if has_reading[at] or parents.count_of(at) > 0 { at == root or parents[at] != no_parent }
    }
}

// The root's child that this boundary descends from.
spec fn first_step(parents: [Int], has_reading: [Bool], root: Int, at: Int) -> Int {
  require is_rooted(parents, has_reading, root), 0 <= at < parents.size, parents[at] != no_parent
  decreases at
  claim root < result <= at and parents[result] == root

  prove parents.count_of(parents[at]) > 0

  if parents[at] == root { at } else { first_step(parents, has_reading, root, parents[at]) }
}

proof fn root_has_branch(parents: [Int], has_reading: [Bool], root: Int) {
  require is_rooted(parents, has_reading, root), has_reading.has(true)
  claim has_reading[root] or parents.count_of(root) > 0

  if has_reading.find(true) is some(at) and at != root {
    prove parents[first_step(parents, has_reading, root, at)] == root
  }
}

// If the root's one branch is a word, the rest of the tree comes after that word.
proof fn only_child(parents: [Int], has_reading: [Bool], root: Int, child: Int) {
  require is_rooted(parents, has_reading, root), not has_reading[root], 0 <= child < parents.size
  require parents[child] == root, parents.count_of(root) == 1
  claim every at in 0..child { not has_reading[at] }
  claim every at, parent in parents { at == child or parent == no_parent or parent >= child }

  prove every at in 0..child { parents[at] == no_parent } by {
    prove first_step(parents, has_reading, root, at) == child
  }

  prove every at, parent in parents { at == child or parent == no_parent or parent >= child } by {
    prove parents.count_of(parent) > 0
  }
}

// Each reading spells the input up to its start, and begins with the settled words.
pub proof fn reading_is_true<T: Key + Copy + Owned>(tree: Tree<T>, start: Int) {
  require 0 <= start <= tree.position, tree.has_reading[start]
  claim tree.root() <= start, spells(tree.words(), tree.histories[start], tree.input()[..start])
  claim tree.settled().is_prefix_of(tree.histories[start])

  descends_from_root(tree, start)
}

proof fn descends_from_root<T: Key + Copy + Owned>(tree: Tree<T>, at: Int) {
  require 0 <= at <= tree.position, at == tree.root() or tree.parents[at] != no_parent
  decreases at
  claim tree.settled().is_prefix_of(tree.histories[at])

  if at != tree.root() { descends_from_root(tree, tree.parents[at]) }
}

// The start of some reading that goes through this boundary.
spec fn Tree.reading_through(self, at: Int) -> Int {
  require 0 <= at <= @position, @parents[at] != no_parent
  decreases @position - at
  claim at <= result <= @position
    and @has_reading[result]
    and @histories[at].is_prefix_of(@histories[result])

  if @has_reading[at] { at } else { @reading_through(@parents.find(at) else never) }
}

// The start of a reading that doesn't have this word next after the settled ones.
pub spec fn Tree.rival_of(self, word: Size) -> Int {
  opaque

  require @is_undecided()
  claim 0 <= result <= @position
    and @has_reading[result]
    and not (@settled() + [word]).is_prefix_of(@histories[result])

  if @has_reading[@root()] { return @root() }
  first = @parents.find(@root()) else never
  others = @parents.with_item_at(first, no_parent)
  prove others.count_of(@root()) > 0
  second = others.find(@root()) else never
  prove @parents[second] == @root() and @histories[first] != @histories[second]
  @reading_through(if @histories[first] == @settled() + [word] { second } else { first })
}
