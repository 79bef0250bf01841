// Measures the room that a table leaves, by the Kraft-McMillan inequality.
//
// With an alphabet of k symbols, a word of n symbols takes 1 / k^n of the room, and the words of a
// sound code never take more than all of it. The sum is exact, since a float would call a code with
// long words full when it isn't.

import big { Integer, Nat }

part terms/kraft, proofs/kraft

// The share of the room that's left, as a fraction in lowest terms. It's 1 for an empty table, and
// negative for one that's overfull.
pub type Room {
  pub readonly numerator: Integer,
  pub readonly denominator: Nat,
  pub readonly alphabet_size: Int,
} where alphabet_size >= 1
  claim @denominator.value() > 0

Room is Equal

Room is Shown {
  fn text(self) -> Text {
    if @denominator.to_u64() == 1 { "{@numerator}" } else { "{@numerator}/{@denominator}" }
  }
}

// An alphabet needs at least one symbol, and at least as many as the table uses.
pub data AlphabetTooSmall { alphabet_size: Int, needed: Size }

AlphabetTooSmall is Shown {
  fn text(self) -> LogLine {
    "the alphabet's size is {@alphabet_size}, but the table needs at least {@needed}"
  }
}

pub fn measure<T: Key + Copy + Owned>(words: [List<T>], alphabet_size: Int) -> Room
    fails AlphabetTooSmall {
  claim if succeeds {
    result.alphabet_size == alphabet_size and result.is_exact_for(words)
  }

  var symbols = Set<T>()
  for word in words { symbols.extend(word) }
  needed = max(symbols.size, 1)
  if alphabet_size < needed { fail AlphabetTooSmall { alphabet_size, needed } }
  room_left(words, alphabet_size)
}

// Measures the room for an alphabet that's known to have the table's symbols.
internal fn room_left<T: Key + Copy + Owned>(words: [List<T>], alphabet_size: Int) -> Room {
  require alphabet_size >= 1
  claim result.alphabet_size == alphabet_size, result.is_exact_for(words)

  radix = Integer.from_int(alphabet_size)
  (free, longest) = free_parts(words, radix)
  whole = radix.magnitude.pow(longest)
  proof same_power(alphabet_size, longest)
  common = whole.gcd(free.magnitude)
  room = Room {
    numerator: Integer.from_sign_and_magnitude(
      free.negative,
      exact_quotient(free.magnitude, common),
    ),
    denominator: exact_quotient(whole, common),
    alphabet_size,
  }

  proof same_fraction(
    room.numerator.value(),
    room.denominator.value(),
    common.value(),
    free.value(),
    whole.value(),
  )
  room
}

// Returns `free` and `longest`, where the room that the words leave is `free / radix^longest`.
fn free_parts<T: Key + Copy + Owned>(words: [List<T>], radix: Integer) -> (Integer, Size) {
  claim every word in words { word.size <= result.1 }
  claim result.0.value()
    == radix.value().power(result.1) - parts_taken(words, radix.value(), result.1)

  counts = count_by_length(words)
  lengths = counts.keys().sorted()

  prove every word in words { lengths.has(word.size) }
  var free = Integer.from_int(1), longest: Size = 0
  spec var below = 0
  for at, length in lengths {
    invariant if at == 0 {
      below == 0 and longest == 0
    } else {
      longest == lengths[at - 1] and below == longest + 1
    }

    invariant free.value()
      == radix.value().power(longest) - taken_below(words, radix.value(), below, longest)

    proof next_length(words, radix.value(), below, longest, length)
    proof power_of_sum(radix.value(), longest, length - longest)
    proof same_power(radix.value(), length - longest)
    free = free.mul(radix.pow(length - longest)).sub_int(counts[length])
    longest = length
    spec below = length + 1
  }

  (free, longest)
}

fn count_by_length<T: Key + Copy + Owned>(words: [List<T>]) -> Map<Size, Int> {
  claim every word in words { result.has(word.size) }
  claim every length: Size { (result.get(length) else 0) == count_of_size(words, length) }

  var counts = Map<Size, Int>()
  for at, word in words {
    invariant every length: Size {
      (counts.get(length) else 0) == count_of_size(words[..at], length)
    }

    counts.increment(word.size)
  }

  counts
}

// Returns whether the words take exactly all of the room, so that adding any word makes the table
// ambiguous.
pub fn Room.is_full(self) -> Bool {
  claim result == (@numerator.value() == 0)

  @numerator.is_zero()
}

// Returns whether the words take more room than there is, so that no words of these lengths are
// sound.
pub fn Room.is_overfull(self) -> Bool {
  claim result == (@numerator.value() < 0)

  // A user's program needs this step, if it proves the package again.
  prove @numerator.magnitude.is_zero() == (@numerator.magnitude.value() == 0)
  @numerator.sign() < 0
}

// Returns how many more words of this length fit in the room. Adding more than that always makes
// the table ambiguous. Adding fewer may too, depending on how they're spelled, so check the new
// table. If there's room, the answer's size grows with `length`, so limit one that comes from
// outside.
pub fn Room.max_new_words(self, length: Size) -> Nat {
  // That many words fit, and one more wouldn't.
  claim if length > 0 and result.value() > 0 { @fits(result.value(), length) }
  claim if length > 0 { not @fits(result.value() + 1, length) } else { result.value() == 0 }

  proof same_power(@alphabet_size, length)

  // The empty word is ambiguous in any table.
  if @is_full() or @is_overfull() or length == 0 { return Nat.zero() }
  scaled = @numerator.magnitude.mul(Nat.from_u64(u64(@alphabet_size)).pow(length))
  division = scaled.div_rem(@denominator) else never
  division.quotient
}

// Returns the least length at which this many words fit, unless that's more than `longest`. Unlike
// `max_new_words`, it counts the empty string, which can be what follows a word's beginning.
internal fn Room.shortest_fit(self, count: Size, longest: Size) -> Size? {
  require count > 0
  claim if result is some(length) { length <= longest and @fits(count, length) }
  claim every length in 0..(result else longest + 1) { not @fits(count, length) }

  if @is_full() or @is_overfull() { return none }
  radix = Nat.from_u64(u64(@alphabet_size))
  needed = @denominator.mul(Nat.from_u64(u64(count)))
  var offered = @numerator.magnitude
  for length in 0..longest + 1 {
    invariant offered.value() == @numerator.value() * @alphabet_size.power(length)

    if offered.compare(needed) >= 0 { return length }

    // With one symbol, longer words are no more plentiful.
    if @alphabet_size == 1 { return none }
    offered = offered.mul(radix)
  }

  none
}

// `gcd` isn't proved, so this checks that its answer really is a factor.
fn exact_quotient(dividend: Nat, factor: Nat) -> Nat {
  claim factor.value() > 0, result.value() * factor.value() == dividend.value()

  if dividend.div_rem(factor) is some(division) and division.remainder.is_zero() {
    return division.quotient
  }

  panic("a greatest common divisor is a factor")
}
