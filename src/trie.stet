// A prefix tree of a table's words. The search for ambiguity uses it to find the words that overlap
// a leftover ending, and the decoder uses it to follow a word one symbol at a time.

// The node for the empty prefix.
pub const root: Size = 0

// A node stands for a prefix of some word. It lists, by their positions in the table, the words
// that are exactly that prefix, and those that go on from it.
type Node { ending: List<Size> = [], continuing: List<Size> = [] }

pub type Trie<T: Key + Copy + Owned> { nodes: List<Node>, edges: Map<(Size, T), Size> }

pub fn Trie.new(words: [List<T>]) -> Trie<T> {
  var trie = Trie<T> { nodes: [Node {}], edges: Map() }
  for word, symbols in words { trie.insert(word, symbols) }
  trie
}

fn Trie.insert(edit self, word: Size, symbols: [T]) {
  var node = root
  for symbol in symbols {
    @nodes[node].continuing.push(word)
    node = @edges.get_or_insert((node, symbol), @nodes.size)
    if node == @nodes.size { @nodes.push(Node {}) }
  }

  @nodes[node].ending.push(word)
}

// Returns the node for a prefix that's one symbol longer, if some word begins that way.
pub fn Trie.child(self, node: Size, symbol: T) -> Size? { @edges.get((node, symbol)) }

// Returns the first word that's exactly this node's prefix.
pub fn Trie.word_at(self, node: Size) -> Size? { @nodes[node].ending.first() }

// Returns whether a longer word begins with this node's prefix.
pub fn Trie.can_continue(self, node: Size) -> Bool { not @nodes[node].continuing.is_empty() }

// Returns the words that agree with these symbols until one of the two runs out.
pub fn Trie.overlapping_words(self, symbols: [T]) -> List<Size> {
  var found = List<Size>(), node = root
  for symbol in symbols {
    found.extend(@nodes[node].ending)
    node = @child(node, symbol) else return found
  }

  found.extend(@nodes[node].ending)
  found.extend(@nodes[node].continuing)
  found
}

// Returns the size of the longest prefix that these symbols share with a word.
pub fn Trie.matching_size(self, symbols: [T]) -> Size {
  var node = root
  for at, symbol in symbols { node = @child(node, symbol) else return at }
  symbols.size
}
