// The parts of a prefix tree's invariant.
part of trie

// Each edge adds its symbol to a node's prefix.
spec fn Trie.has_true_edges(self) -> Bool {
  @contents.prefixes.size == @nodes.size
    and @nodes.size > 0
    and @contents.prefixes[root].size == 0
    and every edge, child in @edges {
      edge.0 < @nodes.size
        and child < @nodes.size
        and @contents.prefixes[child] == @contents.prefixes[edge.0] + [edge.1]
    }
}

// Each node lists only words that begin with its prefix.
spec fn Trie.lists_only(self, words: [List<T>]) -> Bool {
  @contents.prefixes.size == @nodes.size and every id, node in @nodes {
    (every word in node.ending { word < words.size and @contents.prefixes[id] == words[word] })
      and every word in node.continuing {
        word < words.size
          and @contents.prefixes[id].is_prefix_of(words[word])
          and @contents.prefixes[id].size < words[word].size
      }
  }
}

// Apart from the root and this one, each node lists a word.
spec fn Trie.is_used_except(self, newest: Size) -> Bool {
  every id, node in @nodes {
    id == root or id == newest or node.ending.size > 0 or node.continuing.size > 0
  }
}

// The parts of a tree that a word's path depends on.
spec data Layout<T: Key + Copy + Owned> { nodes: List<Node>, edges: Map<(Size, T), Size> }

spec fn Trie.layout(self) -> Layout<T> { Layout { nodes: @nodes, edges: @edges } }

// Each word can be followed from the root to a node where it ends.
spec fn Layout.has_paths(self, words: [List<T>], paths: [List<Size>]) -> Bool {
  paths.size == words.size and every word, path in paths {
    path.size == words[word].size + 1
      and @leads_along(word, words[word], path)
      and lists(@nodes[path[path.size - 1]].ending, word)
  }
}

// The path follows the start of a word from the root, and each node that it leaves lists that word.
spec fn Layout.leads_along(self, word: Int, symbols: [T], path: [Size]) -> Bool {
  0 < path.size <= symbols.size + 1
    and path[0] == root
    and (every node in path { node < @nodes.size })
    and every at in 0..path.size - 1 {
      @has_edge(path[at], symbols[at], path[at + 1]) and lists(@nodes[path[at]].continuing, word)
    }
}

spec fn Layout.has_edge(self, parent: Size, symbol: T, child: Size) -> Bool {
  @edges.get((parent, symbol)) == child
}

// Nothing has been removed from an earlier tree.
spec fn Layout.extends(self, earlier: Layout<T>) -> Bool {
  @nodes.size >= earlier.nodes.size
    and (every edge, child in earlier.edges { @edges.has(edge) and @edges[edge] == child })
    and every id, node in earlier.nodes {
      (every word in node.ending { lists(@nodes[id].ending, word) })
        and every word in node.continuing { lists(@nodes[id].continuing, word) }
    }
}

proof fn keeps_path<T: Key + Copy + Owned>(
  earlier: Layout<T>,
  later: Layout<T>,
  word: Int,
  symbols: [T],
  path: [Size],
) {
  require later.extends(earlier), earlier.leads_along(word, symbols, path)
  claim later.leads_along(word, symbols, path)
}

proof fn adds_path<T: Key + Copy + Owned>(
  earlier: Layout<T>,
  later: Layout<T>,
  words: [List<T>],
  paths: [List<Size>],
  symbols: [T],
  path: [Size],
) {
  require later.extends(earlier), earlier.has_paths(words, paths)
  require path.size == symbols.size + 1, later.leads_along(words.size, symbols, path)
  require lists(later.nodes[path[symbols.size]].ending, words.size)
  claim later.has_paths(words + [symbols], paths + [path])

  prove every word in 0..words.size { later.leads_along(word, words[word], paths[word]) } by {
    keeps_path(earlier, later, word, words[word], paths[word])
  }
}

// Unlike `has`, this takes a number of any size.
spec fn lists(words: [Size], word: Int) -> Bool {
  any listed in words { listed == word }
}
