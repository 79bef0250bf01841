// A cursor's invariant, and the facts about dictionary order that it needs.
part of dictionary

// Whether the symbols from `start` on are those that the choices name.
spec fn are_chosen<T: Key + Copy + Owned>(
  alphabet: [T],
  start: Size,
  choices: [Size],
  string: [T],
) -> Bool {
  alphabet.size > 0
    and start + choices.size <= string.size
    and (every choice in choices { choice < alphabet.size })
    and every at in start..string.size { string[at] == alphabet[choices.get(at - start) else 0] }
}

// Whether two strings first differ here, where a's symbol is the earlier.
spec fn precedes_at<T: Key + Copy + Owned>(alphabet: [T], a: [T], b: [T], at: Int) -> Bool {
  0 <= at < a.size
    and a.size == b.size
    and (every before in 0..at { a[before] == b[before] })
    and place(alphabet, a[at]) < place(alphabet, b[at])
}

pub proof fn precedes_in_turn<T: Key + Copy + Owned>(alphabet: [T], a: [T], b: [T], c: [T]) {
  require precedes(alphabet, a, b), precedes(alphabet, b, c)
  claim precedes(alphabet, a, c)
}

// If a string has the alphabet's last symbol from `start` to `size`, another that's the same up to
// there can only differ in that part by coming before it.
proof fn none_after<T: Key + Copy + Owned>(
  alphabet: [T],
  string: [T],
  other: [T],
  start: Int,
  size: Int,
) {
  require is_without_repeats(alphabet), alphabet.size > 0, is_over(alphabet, other)
  require 0 <= start <= size <= string.size,
    other.size == string.size,
    other[..start] == string[..start]
  require every at in start..size { string[at] == alphabet[alphabet.size - 1] }
  decreases size - start
  claim precedes(alphabet, other, string) or other[..size] == string[..size]

  if start == size { return }
  if other[start] == string[start] { none_after(alphabet, string, other, start + 1, size) }
}

// Moving one symbol on, and starting the later ones again, passes no string that differs within
// `size`, if those up to there were all the alphabet's last.
proof fn none_between<T: Key + Copy + Owned>(
  alphabet: [T],
  string: [T],
  other: [T],
  next: [T],
  moved: Int,
  size: Int,
) {
  require is_without_repeats(alphabet),
    alphabet.size > 0,
    is_over(alphabet, other),
    is_over(alphabet, string)
  require moved < size <= string.size, precedes_at(alphabet, string, next, moved)
  require place(alphabet, next[moved]) == place(alphabet, string[moved]) + 1
  require every at in moved + 1..size { string[at] == alphabet[alphabet.size - 1] }
  require every at in moved + 1..next.size { next[at] == alphabet[0] }
  claim if precedes(alphabet, other, next) {
    precedes(alphabet, other, string) or other[..size] == string[..size]
  }

  prove every at in 0..other.size {
    if precedes_at(alphabet, other, next, at) {
      precedes(alphabet, other, string) or other[..size] == string[..size]
    }
  } by {
    prove at <= moved
    if other[..moved + 1] == string[..moved + 1] {
      none_after(alphabet, string, other, moved + 1, size)
    } else {
      prove precedes_at(alphabet, other, string, at)
    }
  }
}

// A number that falls from each string to the next, which is why going through them ends.
pub spec fn distance_to_end<T: Key + Copy + Owned>(alphabet: [T], string: [T]) -> Int {
  claim result >= 0

  last = string.last() else return 0
  distance_to_end(alphabet, string[..string.size - 1]) * (alphabet.size + 1)
    + alphabet.size
    - place(alphabet, last)
}

pub proof fn later_is_nearer_end<T: Key + Copy + Owned>(alphabet: [T], a: [T], b: [T]) {
  require precedes(alphabet, a, b)
  decreases a.size
  claim distance_to_end(alphabet, b) < distance_to_end(alphabet, a)

  last = a.size - 1
  if not precedes_at(alphabet, a, b, last) { later_is_nearer_end(alphabet, a[..last], b[..last]) }
}
