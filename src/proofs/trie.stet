// The parts of a prefix tree's invariant.
part of trie

// Each edge adds its symbol to a node's prefix.
spec fn Trie.has_true_edges(self) -> Bool {
  @prefixes.size == @nodes.size
    and @nodes.size > 0
    and @prefixes[root].size == 0
    and every edge, child in @edges {
      edge.0 < @nodes.size
        and child < @nodes.size
        and @prefixes[child] == @prefixes[edge.0] + [edge.1]
    }
}

// Each node lists only words that begin with its prefix.
spec fn Trie.lists_only(self, words: [List<T>]) -> Bool {
  @prefixes.size == @nodes.size and every id, node in @nodes {
    (every word in node.ending { word < words.size and @prefixes[id] == words[word] })
      and every word in node.continuing {
        word < words.size
          and @prefixes[id].is_prefix_of(words[word])
          and @prefixes[id].size < words[word].size
      }
  }
}

// Apart from the root and this one, each node lists a word.
spec fn Trie.is_used_except(self, newest: Size) -> Bool {
  every id, node in @nodes {
    id == root or id == newest or node.ending.size > 0 or node.continuing.size > 0
  }
}

// Each word can be followed from the root to a node where it ends.
spec fn Trie.has_paths(self) -> Bool {
  @paths.size == @words.size and every word, path in @paths {
    path.size == @words[word].size + 1
      and @leads_along(word, @words[word], path)
      and lists(@nodes[path[path.size - 1]].ending, word)
  }
}

// The path follows the start of a word from the root, and each node that it leaves lists that word.
spec fn Trie.leads_along(self, word: Int, symbols: [T], path: [Size]) -> Bool {
  0 < path.size <= symbols.size + 1
    and path[0] == root
    and (every node in path { node < @nodes.size })
    and every at in 0..path.size - 1 {
      @edges.get((path[at], symbols[at])) == path[at + 1]
        and lists(@nodes[path[at]].continuing, word)
    }
}

// Nothing has been removed from an earlier tree.
spec fn Trie.extends(self, earlier: Trie<T>) -> Bool {
  @nodes.size >= earlier.nodes.size
    and (every edge, child in earlier.edges { @edges.get(edge) == child })
    and every id, node in earlier.nodes {
      @nodes[id].ending == node.ending
        and every word in node.continuing { @nodes[id].continuing.has(word) }
    }
}

// Unlike `has`, this takes a number of any size.
spec fn lists(words: [Size], word: Int) -> Bool {
  any listed in words { listed == word }
}
