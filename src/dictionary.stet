// Goes through the strings of one length that have a given beginning, in dictionary order.

// `choices` has the place in the alphabet of each symbol after the beginning. It stops at the one
// that changed last, since the rest are the alphabet's first symbol. So a skip takes no time for
// the symbols that it leaves alone, however long the string is.
pub type Cursor<T: Key + Copy + Owned> {
  pub readonly string: List<T>,
  alphabet: [T],
  beginning_size: Size,
  choices: List<Size> = [],
}

// Starts at the first string.
internal fn Cursor.new(alphabet: [T], beginning: [T], length: Size) -> Cursor<T> {
  require alphabet.size > 0, beginning.size <= length

  var string = copy beginning
  string.grow_to(length, alphabet[0])
  Cursor { string, alphabet, beginning_size: beginning.size }
}

// Moves to the next string that differs from this one within its first `size` symbols. Returns
// false if there's none.
internal fn Cursor.skip(edit self, size: Size) -> Bool {
  require size <= @string.size

  if size <= @beginning_size { return false }
  @choices.grow_to(size - @beginning_size, 0)
  while @choices.pop() is some(choice) {
    at = @beginning_size + @choices.size
    if at < size and choice + 1 < @alphabet.size {
      @choices.push(choice + 1)
      @string[at] = @alphabet[choice + 1]
      return true
    }

    @string[at] = @alphabet[0]
  }

  false
}
