// What it means for a room to be exact, and for words to fit in it.
part of kraft

// If the room is cut into radix^depth equal parts, how many of those the words take.
pub spec fn parts_taken<T: Key + Copy + Owned>(words: [List<T>], radix: Int, depth: Int) -> Int {
  words.sum(word => radix.power(depth - word.size))
}

// Whether this is the share that the words leave, in parts that are small enough for all of them.
pub spec fn Room.is_exact_for<T: Key + Copy + Owned>(self, words: [List<T>]) -> Bool {
  any depth: Size { @is_exact_at(words, depth) }
}

pub spec fn Room.is_exact_at<T: Key + Copy + Owned>(self, words: [List<T>], depth: Size) -> Bool {
  parts = @alphabet_size.power(depth)
  (every word in words { word.size <= depth })
    and @numerator.value() * parts
      == @denominator.value() * (parts - parts_taken(words, @alphabet_size, depth))
}

// Whether this many words of one length take no more than this share.
pub spec fn Room.fits(self, count: Int, length: Size) -> Bool {
  count * @denominator.value() <= @numerator.value() * @alphabet_size.power(length)
}
