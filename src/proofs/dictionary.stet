// A cursor's invariant, and the facts about dictionary order that it needs.
part of dictionary

// Whether the symbols from `start` on are those that the choices name.
spec fn are_chosen<T: Key + Copy + Owned>(
  alphabet: [T],
  start: Size,
  choices: [Size],
  string: [T],
) -> Bool {
  alphabet.size > 0
    and start + choices.size <= string.size
    and (every choice in choices { choice < alphabet.size })
    and every at in start..string.size { string[at] == alphabet[choices.get(at - start) else 0] }
}

// Whether two strings first differ here, where a's symbol is the earlier.
spec fn precedes_at<T: Key + Copy + Owned>(alphabet: [T], a: [T], b: [T], at: Int) -> Bool {
  0 <= at < a.size
    and a.size == b.size
    and (every before in 0..at { a[before] == b[before] })
    and place(alphabet, a[at]) < place(alphabet, b[at])
}

pub proof fn precedes_in_turn<T: Key + Copy + Owned>(alphabet: [T], a: [T], b: [T], c: [T]) {
  require precedes(alphabet, a, b), precedes(alphabet, b, c)
  claim precedes(alphabet, a, c)

  prove every i in 0..a.size {
    every j in 0..a.size {
      if precedes_at(alphabet, a, b, i) and precedes_at(alphabet, b, c, j) {
        precedes_at(alphabet, a, c, min(i, j))
      }
    }
  }
}
