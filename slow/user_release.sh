#!/bin/sh
# Adds the package to a new project, and releases a program that uses many kinds of symbol. Its
# claim has the package's proved again for each kind, which takes minutes. Run it from the project's
# folder.
. test/helpers.sh
enter_user_project

cat > src/main.stet <<'END'
import local/codewords

type Signal = dot | dash | pause(u8)
type Term = leaf | node(List<Term>)
type Axis = x | y
data Note { name: Text, octave: Int }

// A user can rely on the package's claims by making one of their own.
fn is_sound<T: Key + Copy + Owned>(words: [List<T>]) -> Bool {
  claim terminates

  codewords.check(words) is :sound(_)
}

// Returns the size of a new word, and whether an alphabet with a repeat is refused.
fn grow<T: Key + Copy + Owned>(code: codewords.Code<T>, alphabet: [T]) -> Text {
  request = codewords.Request<T> { alphabet, count: 1, longest: 8 }
  size = codewords.suggest(code, request).words[0].size catch _ { 0 }
  _ = codewords.suggest(code, codewords.Request<T> { ..request, alphabet: alphabet + alphabet }) catch error {
    return "{size} {error is :repeated_symbol(_)}"
  }

  "{size} false"
}

// Returns a message after it has been padded and decoded again.
fn round_trip<T: Key + Copy + Owned>(code: codewords.Code<T>, fill: T) -> List<Size> {
  padding = codewords.Padding<T> { block_size: 2, fill }
  codewords.decode_padded(code, codewords.encode_padded(code, [0, 0], padding), padding)
}

fn is_safe<T: Key + Copy + Owned>(code: codewords.Code<T>, fill: T) -> Bool {
  codewords.is_safe_padding(code, codewords.Padding<T> { block_size: 2, fill })
}

fn show<T: Key + Copy + Owned>(a: T, b: T) {
  words: List<List<T>> = [[a], [a, b]]
  :sound(code) = codewords.check(words) else return
  Console.print("{code.lookahead} {code.decode([a, a, b])} {codewords.room(words, 2)} {is_sound(words)} {grow(code, [a, b])} {round_trip(code, b)} {is_safe(code, b)}")
}

// With only one symbol, a sound code has only one word.
fn show_tallies() {
  words: List<List<()>> = [[(), ()]]
  :sound(code) = codewords.check(words) else return
  Console.print("{code.lookahead} {code.decode(words[0])} {codewords.room(words, 1)} {is_sound(words)} {grow(code, [()])} {round_trip(code, ())} {is_safe(code, ())}")
}

fn main() {
  show<Text>("a", "b")
  show(Signal.dot, Signal.pause(1))
  show(true, false)
  show<Char>('a', 'b')
  show<u64>(1, 2)
  show<i128>(1, 2)
  show<List<u8>>([1], [2])
  show<(Int, Text?)>((1, none), (2, "a"))
  show<[u8; 2]>([1, 2], [2, 1])
  show(Term.leaf, Term.node([:leaf]))
  show(Axis.x, Axis.y)
  show(Note { name: "a", octave: 1 }, Note { name: "a", octave: 2 })
  show_tallies()
}
END

stet release
stet run src/main.stet > printed
test "$(uniq printed)" = "1 symbol [0, 1] 1/4 true 3 true [0, 0] false
0 symbols [0] 0 true 0 true [0, 0] true"
echo "user_release: passed"
