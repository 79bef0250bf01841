// Goes through the strings of one length that have a given beginning, in dictionary order.

import ./terms/codes { is_over, is_without_repeats }

part proofs/dictionary

// `choices` has the place in the alphabet of each symbol after the beginning. It stops at the one
// that changed last, since the rest are the alphabet's first symbol. So a skip takes no time for
// the symbols that it leaves alone, however long the string is.
pub type Cursor<T: Key + Copy + Owned> {
  pub readonly string: List<T>,
  pub readonly alphabet: [T],
  pub readonly beginning: [T],
  choices: List<Size> = [],
}
  claim @alphabet.size > 0, is_without_repeats(@alphabet), @beginning.is_prefix_of(@string)
  claim are_chosen(@alphabet, @beginning.size, @choices, @string)

// Starts at the first string.
internal fn Cursor.new(alphabet: [T], beginning: [T], length: Size) -> Cursor<T> {
  proved require alphabet.size > 0, is_without_repeats(alphabet), beginning.size <= length
  claim result.alphabet == alphabet, result.beginning == beginning, result.string.size == length
  claim every other: List<T> { result.is_ahead(other) == result.is_listed(other) }

  var string = copy beginning
  string.grow_to(length, alphabet[0])
  Cursor { string, alphabet, beginning }
}

// Moves to the next string that differs from this one within its first `size` symbols. Returns
// where they first differ, or none if there's no such string.
internal fn Cursor.skip(edit self, size: Size) -> Size? {
  proved require size <= @string.size
  claim @alphabet == old @alphabet, @beginning == old @beginning, @string.size == old @string.size
  claim if result is some(at) {
    precedes(@alphabet, old @string, @string) and at < size and @string[..at] == (old @string)[..at]
  }

  // It passes only the strings that share those symbols.
  claim every other: List<T> {
    if (old self).is_ahead(other) and other[..size] != (old @string)[..size] {
      result is not none and @is_ahead(other)
    }
  }

  start = @beginning.size
  if size <= start { return none }
  @choices.grow_to(size - start, 0)
  while @choices.pop() is some(choice) {
    invariant are_chosen(@alphabet, start, @choices, @string) and @string.size == old @string.size
    invariant every at in 0..start + @choices.size { @string[at] == (old @string)[at] }
    invariant every at in start + @choices.size..size {
      (old @string)[at] == @alphabet[@alphabet.size - 1]
    }

    at = start + @choices.size
    if at < size and choice + 1 < @alphabet.size {
      @choices.push(choice + 1)
      @string[at] = @alphabet[choice + 1]
      prove precedes_at(@alphabet, old @string, @string, at)
      prove every other: List<T> {
        if (old self).is_ahead(other) and other[..size] != (old @string)[..size] {
          @is_ahead(other)
        }
      } by {
        none_between(@alphabet, old @string, other, @string, at, size)
      }

      return at
    }

    @string[at] = @alphabet[0]
  }

  prove every other: List<T> {
    if (old self).is_ahead(other) { other[..size] == (old @string)[..size] }
  } by {
    none_after(@alphabet, old @string, other, start, size)
  }

  none
}

// Whether this is one of the strings that it goes through.
pub spec fn Cursor.is_listed(self, other: [T]) -> Bool {
  other.size == @string.size and @beginning.is_prefix_of(other) and is_over(@alphabet, other)
}

// Whether this is its present string, or one that's yet to come.
pub spec fn Cursor.is_ahead(self, other: [T]) -> Bool {
  @is_listed(other) and not precedes(@alphabet, other, @string)
}

// A symbol's position in the alphabet.
spec fn place<T: Key + Copy + Owned>(alphabet: [T], symbol: T) -> Int {
  alphabet.find(symbol) else alphabet.size
}

// Whether one string comes before another of its length.
pub spec fn precedes<T: Key + Copy + Owned>(alphabet: [T], a: [T], b: [T]) -> Bool {
  any at in 0..a.size { precedes_at(alphabet, a, b, at) }
}
