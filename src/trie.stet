// A prefix tree of a table's words. The search for ambiguity uses it to find the words that overlap
// a leftover ending, and the decoder uses it to follow a word one symbol at a time.

import ./terms/codes { begins_word, is_partial_word, is_word }

part proofs/trie

// The node for the empty prefix.
pub const root: Size = 0

// A node stands for a prefix of some word. It lists, by their positions in the table, the words
// that are exactly that prefix, and those that go on from it.
type Node { ending: List<Size> = [], continuing: List<Size> = [] }

// What proofs know of a tree. Symbols have to be kept in a record like this, and not straight in a
// ProofOnly, or proofs fail for those that hold a text or a list.
spec data Contents<T: Key + Copy + Owned> {
  words: List<List<T>> = [],
  prefixes: List<List<T>> = [[]],  // What each node stands for.
  paths: List<List<Size>> = [],    // The nodes that each word goes through.
}

pub type Trie<T: Key + Copy + Owned> {
  nodes: List<Node>,
  edges: Map<(Size, T), Size>,
  contents: ProofOnly<Contents<T>> = proof_only(Contents<T> {}),
}
  claim @is_valid(), @words().size <= Size.largest()

// Whether two strings agree until one of them runs out.
pub spec fn overlap<T: Key + Copy + Owned>(a: [T], b: [T]) -> Bool {
  a.is_prefix_of(b) or b.is_prefix_of(a)
}

// Whether the tree has all of its words, and nothing else.
spec fn Trie.is_valid(self) -> Bool {
  opaque

  @has_true_edges()
    and @lists_only(@words())
    and @layout().has_paths(@contents.words, @contents.paths)
    and @is_used_except(root)
}

// Whether this is a node, and each word that begins with its prefix goes through it.
pub spec fn Trie.has_node(self, node: Size) -> Bool {
  opaque

  claim if result { node < @nodes.size }
  claim if node == root { result }

  node < @nodes.size and every word, symbols in @words() {
    if @prefix(node).is_prefix_of(symbols) { @contents.paths[word][@prefix(node).size] == node }
  }
}

pub spec fn Trie.words(self) -> [List<T>] { @contents.words }

// What a node stands for.
pub spec fn Trie.prefix(self, node: Size) -> [T] {
  claim if node == root { result.size == 0 }

  if node < @contents.prefixes.size { @contents.prefixes[node] } else { [] }
}

pub fn Trie.new(words: [List<T>]) -> Trie<T> {
  claim result.words() == words

  var trie = Trie<T> { nodes: [Node {}], edges: Map() }
  for word, symbols in words { trie.insert(word, symbols) }
  trie
}

fn Trie.insert(edit self, word: Size, symbols: [T]) {
  proved require word == @words().size, word < Size.largest()
  claim @words() == (old self).words() + [symbols]

  var node = root
  spec var path: List<Size> = [root]
  for at, symbol in symbols {
    invariant @has_true_edges()
      and @lists_only(@contents.words + [symbols])
      and @layout().extends((old self).layout())
    invariant path.size == at + 1
      and path[at] == node
      and @layout().leads_along(word, symbols, path)
    invariant node < @nodes.size and @contents.prefixes[node] == symbols[..at]
    invariant @is_used_except(node)
    invariant @contents.words == (old self).words() and @contents.paths == old @contents.paths

    spec before = @layout()
    @nodes[node].continuing.push(word)
    node = @edges.get_or_insert((node, symbol), @nodes.size)
    if node == @nodes.size {
      @nodes.push(Node {})
      @contents =
        proof_only(Contents { ..@contents, prefixes: @contents.prefixes + [symbols[..at + 1]] })
    }

    proof keeps_path(before, @layout(), word, symbols, path)
    spec path = path + [node]
  }

  spec walked = @layout()
  @nodes[node].ending.push(word)
  proof keeps_path(walked, @layout(), word, symbols, path)
  proof adds_path((old self).layout(), @layout(), @contents.words, @contents.paths, symbols, path)

  @contents = proof_only(
    Contents { ..@contents, words: @contents.words + [symbols], paths: @contents.paths + [path] }
  )
}

// Returns the node for a prefix that's one symbol longer, if some word begins that way.
internal fn Trie.child(self, node: Size, symbol: T) -> Size? {
  spec longer = @prefix(node) + [symbol]

  proved require @has_node(node)
  claim (result is not none) == begins_word(@words(), longer)
  claim if result is some(next) { @has_node(next) and @prefix(next) == longer }

  @edges.get((node, symbol))
}

// Returns the first word that's exactly this node's prefix.
internal fn Trie.word_at(self, node: Size) -> Size? {
  proved require @has_node(node)
  claim if result is some(word) { word < @words().size and @words()[word] == @prefix(node) }
  claim if result is none { not is_word(@words(), @prefix(node)) }

  @nodes[node].ending.first()
}

// Returns whether a longer word begins with this node's prefix.
internal fn Trie.can_continue(self, node: Size) -> Bool {
  proved require @has_node(node)
  claim result == is_partial_word(@words(), @prefix(node))

  not @nodes[node].continuing.is_empty()
}

// Returns the words that agree with these symbols until one of the two runs out.
pub fn Trie.overlapping_words(self, symbols: [T]) -> List<Size> {
  claim every word in result { word < @words().size and overlap(@words()[word], symbols) }
  claim every word in 0..@words().size {
    if overlap(@words()[word], symbols) { result.has(word) }
  }

  var found = List<Size>(), node = root
  for at, symbol in symbols {
    invariant node < @nodes.size and @contents.prefixes[node] == symbols[..at] and @has_node(node)
    invariant every word in 0..@words().size {
      if overlap(@words()[word], symbols) {
        if @words()[word].size < at { found.has(word) } else { @contents.paths[word][at] == node }
      }
    }

    found.extend(@nodes[node].ending)
    node = @child(node, symbol) else return found
  }

  found.extend(@nodes[node].ending)
  found.extend(@nodes[node].continuing)
  found
}

// Returns the size of the longest prefix that these symbols share with a word.
pub fn Trie.matching_size(self, symbols: [T]) -> Size {
  claim result <= symbols.size
  claim result == 0 or begins_word(@words(), symbols[..result])
  claim result == symbols.size or not begins_word(@words(), symbols[..result + 1])

  var node = root
  for at, symbol in symbols {
    invariant @has_node(node) and @prefix(node) == symbols[..at]

    node = @child(node, symbol) else return at
  }

  symbols.size
}
