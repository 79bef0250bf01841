// Why adding up the words a length at a time gives the whole sum.
part of kraft

// If no word's length is in `below..next`, then going on to `next` adds just the words of that
// length.
proof fn next_length<T: Key + Copy + Owned>(
  words: [List<T>],
  radix: Int,
  below: Int,
  depth: Int,
  next: Int,
) {
  require 0 <= depth <= next, below <= depth + 1, below <= next
  require every word in words { not below <= word.size < next }
  claim taken_below(words, radix, next + 1, next)
    == taken_below(words, radix, below, depth) * radix.power(next - depth)
      + count_of_size(words, next)

  if words.size == 0 { return }
  size = words[words.size - 1].size
  next_length(words[..words.size - 1], radix, below, depth, next)
  if size < below { power_of_sum(radix, depth - size, next - depth) }
}

// How many of radix^depth equal parts are taken by the words that are shorter than `below`.
spec fn taken_below<T: Key + Copy + Owned>(
  words: [List<T>],
  radix: Int,
  below: Int,
  depth: Int,
) -> Int {
  claim if every word in words { word.size < below } { result == parts_taken(words, radix, depth) }

  if words.size == 0 { return 0 }
  size = words[words.size - 1].size
  taken_below(words[..words.size - 1], radix, below, depth)
    + if size < below { radix.power(depth - size) } else { 0 }
}

spec fn count_of_size<T: Key + Copy + Owned>(words: [List<T>], size: Int) -> Int {
  words.count(word => word.size == size)
}

proof fn same_power(base: Int, exponent: Int) {
  claim big.power(base, exponent) == base.power(exponent)
}

proof fn same_fraction(numerator: Int, denominator: Int, factor: Int, free: Int, whole: Int) {
  require numerator * factor == free, denominator * factor == whole
  claim numerator * whole == denominator * free
}
