import codewords { Code, DecodeError, Padding, decode_padded, encode_padded, is_safe_padding }
import random
import ./model { Symbol }
import ./tables

// Whether this is one of the two kinds of fill that README.md says are safe with any block size.
// Others can be safe too.
fn is_fill_promised_safe(code: Code<Symbol>, fill: Symbol) -> Bool {
  if code.words.all(word => word.last() != fill) { return true }
  code.lookahead == :bounded(0) and code.words.all(word => word.any(symbol => symbol != fill))
}

// Decodes a string, and encodes each message that would be padded to it.
fn compare_with_model(code: Code<Symbol>, string: [Symbol], padding: Padding<Symbol>) {
  if string.size % padding.block_size != 0 {
    expect decode_padded(code, string, padding) fails :partial_block(length)
      and length == string.size
    return
  }

  messages = model.messages_padded_to(code.words, string, padding.block_size, padding.fill)
  match messages {
    [] => {
      expect code.decode(string) fails plain
        and decode_padded(code, string, padding) fails DecodeError(error)
        and error == plain
    }
    [message] => {
      expect decode_padded(code, string, padding) == message
      expect encode_padded(code, message, padding) == string
    }
    else => {
      expect not is_fill_promised_safe(code, padding.fill) and not is_safe_padding(code, padding)
      ends = messages[..2].map(message => message.sum(word => code.words[word].size))
      expect decode_padded(code, string, padding) fails :ambiguous_fill(first, second)
        and ends == [first, second]
      for message in messages {
        expect encode_padded(code, message, padding) fails :ambiguous_fill(one, other)
          and ends == [one, other]
      }
    }
  }
}

test "every small sound code pads and unpads as the model does, up to 6 symbols" {
  set_time_limit(120s)
  padding = Padding<Symbol> { block_size: each(1, 2, 3, 6), fill: each(0, 1) }
  strings = [0, 1, 2, 3, 4, 6].flat_map(length => model.strings([0, 1], length))
  for words in tables.small_tables() {
    :sound(code) = codewords.check(words) else continue
    for string in strings { compare_with_model(code, string, padding) }
  }
}

test "padded messages follow the model, whole or damaged" (seed: u64) {
  var rng = random.new(seed)
  for _ in 0..10 {
    code = tables.random_code(edit rng)

    // Most tables lack the symbol 2.
    padding = Padding { block_size: 1 + rng.below(24), fill: rng.below(3) }
    message = List.filled_by(rng.below(12), _ => Size(rng.below(code.words.size)))
    var string = model.padded(code.words, message, padding.block_size, padding.fill)
    compare_with_model(code, string, padding)
    compare_with_model(code, string + List.filled(padding.block_size, padding.fill), padding)
    if string.is_empty() { continue }
    string[rng.below(string.size)] = rng.below(3)
    compare_with_model(code, string, padding)
  }
}

fn compare_safety_with_model(code: Code<Symbol>, padding: Padding<Symbol>) {
  expected = model.is_safe_padding(code.words, padding.block_size, padding.fill)
  expect is_safe_padding(code, padding) == expected
  expect expected or not is_fill_promised_safe(code, padding.fill)
}

test "every small sound code's padding is safe exactly if the model's is" {
  set_time_limit(120s)
  padding = Padding<Symbol> { block_size: each(1..7), fill: each(0, 1) }
  for words in tables.small_tables() {
    if codewords.check(words) is :sound(code) { compare_safety_with_model(code, padding) }
  }
}

test "a random code's padding is safe exactly if the model's is" (seed: u64) {
  var rng = random.new(seed)
  for _ in 0..10 {
    code = tables.random_code(edit rng)
    compare_safety_with_model(code, Padding { block_size: 1 + rng.below(9), fill: rng.below(2) })
  }
}
