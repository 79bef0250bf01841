// Measures the room that a table leaves, by the Kraft-McMillan inequality.
//
// With an alphabet of k symbols, a word of n symbols takes 1 / k^n of the room, and the words of a
// sound code never take more than all of it. The sum is exact, since a float would call a code with
// long words full when it isn't.

import big { Integer, Nat }

// The share of the room that's left, as a fraction in lowest terms. It's 1 for an empty table, and
// negative for one that's overfull.
pub type Room {
  pub readonly numerator: Integer,
  pub readonly denominator: Nat,
  pub readonly alphabet_size: Int,
} where alphabet_size >= 1

Room is Equal

Room is Shown {
  fn text(self) -> Text {
    if @denominator.to_u64() == 1 { "{@numerator}" } else { "{@numerator}/{@denominator}" }
  }
}

// An alphabet needs at least one symbol, and at least as many as the table uses.
pub data AlphabetTooSmall { alphabet_size: Int, needed: Size }

AlphabetTooSmall is Shown {
  fn text(self) -> LogLine {
    "the alphabet's size is {@alphabet_size}, but the table needs at least {@needed}"
  }
}

pub fn measure<T: Key + Copy + Owned>(words: [List<T>], alphabet_size: Int) -> Room
    fails AlphabetTooSmall {
  var symbols = Set<T>(), counts_by_length = Map<Size, Int>()
  for word in words {
    symbols.extend(word)
    counts_by_length.increment(word.size)
  }

  needed = max(symbols.size, 1)
  if alphabet_size < needed { fail AlphabetTooSmall { alphabet_size, needed } }

  // The room that the words so far leave is `free / radix^longest`.
  radix = Integer.from_int(alphabet_size)
  var free = Integer.from_int(1), longest: Size = 0
  for length in counts_by_length.keys().sorted() {
    free = free.mul(radix.pow(length - longest)).sub_int(counts_by_length[length])
    longest = length
  }

  whole = radix.magnitude.pow(longest)
  common = whole.gcd(free.magnitude)
  Room {
    numerator: Integer.from_sign_and_magnitude(free.negative, quotient(free.magnitude, common)),
    denominator: quotient(whole, common),
    alphabet_size,
  }
}

// Returns whether the words take exactly all of the room, so that adding any word makes the table
// ambiguous.
pub fn Room.is_full(self) -> Bool { @numerator.is_zero() }

// Returns whether the words take more room than there is, so that no words of these lengths are
// sound.
pub fn Room.is_overfull(self) -> Bool { @numerator.negative }

// Returns how many more words of this length fit in the room. Adding more than that always makes
// the table ambiguous. Adding fewer may too, depending on how they're spelled, so check the new
// table.
pub fn Room.max_new_words(self, length: Size) -> Nat {
  // The empty word is ambiguous in any table.
  if @is_overfull() or length == 0 { return Nat.zero() }
  quotient(@numerator.magnitude.mul(Nat.from_u64(u64(@alphabet_size)).pow(length)), @denominator)
}

fn quotient(dividend: Nat, divisor: Nat) -> Nat {
  division = dividend.div_rem(divisor) else panic("a factor of the radix's power isn't 0")
  division.quotient
}
